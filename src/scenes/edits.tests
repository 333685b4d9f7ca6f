// Changing the building, and the report that everyone then gets.
import tasks
import server/scenarios { close, power_loss, start }
import ../report { Report }
import ./harness {
  ask, join, join_all, propose_close_wall, receive, rejoin, report_seen_by, reports_in, send,
  with_agreed_house, with_server,
}
import ./requests {
  add, add_house, agree, move_house, raise_house, remove, reshape_house, take_trial,
  try_third_floor, undo,
}

with scenarios

test "only the team can remove a block, and its breach goes with it" {
  with_server(() => {
    propose_close_wall()
    expect send("keller", remove("house", seen: 3)).contains(`"reason":"not_allowed"`)
    expect send("ada", remove("house", seen: 4)).contains(`"reason":"no_such_revision"`)

    latest = reports_in(send("ada", remove("house", seen: 3)))[0]
    expect latest.revision == 4
      and latest.findings().blocks.is_empty()
      and latest.findings().breaches == 0
  })
}

test "a reshape that alters nothing is a change all the same" {
  with_agreed_house(() => {
    third = reports_in(rejoin("otto"))[0]
    _ = ask("ada", try_third_floor)
    expect ask("otto", `{"type":"reshape","seen":3,"name":"house","to":{}}`) == "revision 4"
    expect report_seen_by("ada") == Report { ..third, revision: 4 }

    expect ask("ada", take_trial(1)) == "stale"
    expect ask("ada", raise_house) == "stale"
    expect ask("keller", agree(3)) == "stale"
    expect ask("keller", agree(4)) == "revision 4"

    expect ask("ada", undo(4)) == "revision 5"
    expect report_seen_by("otto") == Report { ..third, revision: 5 }
  })
}

// ## Races and failures

test "when two people move a block at once, one of them is told that it has changed" {
  with_server(() => {
    simulate(only: [], () => {
      join_all(["ada", "otto"])
      _ = send("ada", add_house)
      replies = tasks.map(["ada", "otto"], person => send(person, move_house))
      expect replies.count(reply => reply.contains(`{"type":"accepted","revision":3}`)) == 1
      expect replies.count(reply => reply.contains(`"reason":"stale"`)) == 1
    })
  })
}

test "everyone is sent each revision once, in order, with what was measured on it" {
  with_server(() => {
    simulate(only: [], () => {
      for person in ["ada", "otto", "keller"] {
        expect reports_in(join(person)).map(it => it.revision) == [1]
      }

      moves = [600, 700].map(y => reshape_house("y", y, seen: 2)).join("\n")
      (to_ada, to_otto) = tasks.all(
        () => send("ada", "{add_house}\n{moves}"),
        () => send("otto", add("barn", 500, 500, 1000, 800, 2)),
      )
      reports = reports_in(receive("keller"))
      expect reports.map(it => it.revision) == [2, 3, 4, 5]
      for it in reports {
        expect it.findings().heights.map(height => height.measured)
          == it.findings().blocks.map(block => 700 - block.y / 10)
      }

      for (person, lines) in [("ada", to_ada), ("otto", to_otto)] {
        expect reports_in("{lines}\n{receive(person)}".trim()).map(it => it.findings().heights)
          == reports.map(it => it.findings().heights)
      }
    })
  })
}

test "a confirmed block survives a power failure" {
  with_server(() => {
    _ = join("ada")
    expect send("ada", add_house).starts_with(`{"type":"accepted","revision":2}`)
    power_loss()
    close("ada")
    start([])
    _ = join("ada")
    expect send("ada", add_house).contains(`"reason":"name_taken"`)
  })
}

test "whatever fails, a revision that anyone has heard of is kept" {
  with_server(() => {
    join_all(["ada", "keller"])
    heard = simulate(() => send("ada", add_house) + receive("keller"))

    start([])
    kept = reports_in(join("otto"))[0]
    expect (kept.revision, kept.findings().blocks.size) is (1, 0) | (2, 1)
    if heard.contains(`"revision":2`) { expect kept.revision == 2 }
    if heard.contains("unavailable") { expect kept.revision == 1 }
  })
}
