// Agreeing or promising again.
import tasks
import server/scenarios { power_loss, start }
import ./harness {
  ask, join, join_at_once, kellers, news_in, propose_close_wall, receive, report_seen_by,
  reports_in, send, with_agreed_house, with_server,
}
import ./requests { agree, promise, reshape_house, take_trial, try_edits, try_third_floor }

with scenarios

test "a repeated promise or agreement is accepted, and doesn't keep the trial from being taken" {
  with_agreed_house(() => {
    _ = ask("ada", try_edits([reshape_house("roof", 50)], seen: 3))
    expect ask("keller", promise(1)) == "trial 2"
    _ = receive("otto")

    expect send("keller", promise(1)) == `{"type":"accepted","trial":2}`
    expect send("keller", agree(3)) == `{"type":"accepted","revision":3}`
    expect receive("otto") == ""

    expect ask("ada", take_trial(2)) == "revision 4"
    expect report_seen_by("otto").findings().agreements == [kellers(4, none)]
  })
}

test "a repeat is refused just as a first one would be" {
  with_agreed_house(() => {
    _ = ask("ada", try_third_floor)
    _ = ask("keller", promise(1))
    for number in [0, 3] { expect ask("keller", promise(number)) == "stale" }
    expect ask("keller", agree(1)) == "stale"
    expect ask("keller", agree(4)) == "no_such_revision"

    expect ask("ada", take_trial(2)) == "revision 4"
    expect ask("keller", promise(2)) == "stale"
    expect ask("keller", agree(3)) == "stale"
    expect ask("keller", agree(4)) == "revision 4"
  })
}

test "agreeing to a wall that has moved back is no repeat, and holds the team to that" {
  with_agreed_house(() => {
    expect ask("ada", reshape_house("x", 300, seen: 3)) == "revision 4"
    expect report_seen_by("otto").findings().agreements == [kellers(3, none)]

    expect ask("keller", agree(3)) == "stale"
    for _ in 0..2 { expect ask("keller", agree(4)) == "revision 5" }

    expect ask("ada", reshape_house("x", 200, seen: 3)) == "revision 6"
    expect report_seen_by("otto").findings().agreements == [kellers(5, 6)]
  })
}

// ## Races and failures

test "repeats that cross with a take never make it stale" {
  with_agreed_house(() => {
    simulate(only: [], () => {
      _ = ask("ada", try_third_floor)
      _ = ask("keller", promise(1))
      replies =
        tasks.all(() => ask("keller", "{promise(1)}\n{agree(3)}"), () => ask("ada", take_trial(2)))
      expect replies.1 == "revision 4"
      expect news_in(receive("otto")) == ["trial 1 on 3", "trial 2 on 3", "report 4"]
    })
  })
}

test "whatever fails, a repeat is only accepted once what it repeats is on disk" {
  with_server(() => {
    propose_close_wall()
    _ = join_at_once("keller", "again", 1)
    heard =
      simulate(() => tasks.map(["keller", "again-0"], name => send(name, agree(3))).join("\n"))

    power_loss()
    start([])
    kept = reports_in(join("otto"))[0]
    expect kept.revision is 3 | 4
    if heard.contains("accepted") { expect kept.findings().agreements == [kellers(4, none)] }
  })
}
