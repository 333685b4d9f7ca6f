// Agreeing to a close wall. review.tests has the rules on lapsing.
import tasks
import server/scenarios { power_loss, start, write_file }
import ../report { AgreementStatus }
import ../samples
import ./harness {
  ask, breached_sides, join, kellers, propose_close_wall, receive, reports_in, send, tokens_for,
  with_agreed_house, with_server,
}
import ./requests { add_shed, agree, raise_house, withdraw }

with scenarios

test "an agreement lifts a breach for everyone, outlasts a restart, and lapses with a taller wall" {
  with_server(() => {
    propose_close_wall()
    _ = send("keller", agree(3))
    expect reports_in(receive("ada"))[0].findings().breaches == 0

    power_loss()
    start([])
    expect reports_in(join("rossi"))[0].findings().distances[3].verdict is :agreed
    _ = join("otto")
    _ = send("otto", raise_house)
    lines = receive("rossi")
    expect lines.contains(`{"neighbor":"keller","stands":false,"agreed_at":4,"lapsed_at":5}`)
    expect reports_in(lines)[0].findings().distances[3].verdict is :breach
  })
}

test "an agreement lapses when the plot changes hands, and the new neighbor makes their own" {
  with_agreed_house(() => {
    write_file("site.json", samples.site_file.replace("keller", "huber"))
    start([tokens_for(["ada", "otto", "huber", "meier", "rossi"])])
    fourth = reports_in(join("huber"))[0]
    expect fourth.revision == 4 and fourth.findings().agreements == [kellers(3, 4)]
    expect breached_sides(fourth.findings().distances) == [3]

    expect ask("huber", agree(3)) == "stale"
    fifth = reports_in(send("huber", agree(4)))[0]
    hubers = AgreementStatus { neighbor: "huber", stands: true, agreed_at: 5, lapsed_at: none }
    expect fifth.revision == 5 and fifth.findings().breaches == 0
    expect fifth.findings().agreements == [kellers(3, 4), hubers]
  })
}

test "a neighbor can withdraw, but can't flood the meeting" {
  with_server(() => {
    propose_close_wall()
    _ = send("keller", agree(3))
    expect reports_in(send("keller", withdraw))[0].findings().distances[3].verdict is :breach
    expect send("keller", "{agree(3)}\n".repeat(70).trim_end()).contains("try_later")
    expect send("ada", raise_house).contains("accepted")
  })
}

// ## Races and failures

test "an agreement that crosses with a taller wall never covers it" {
  with_server(() => {
    simulate(only: [], () => {
      propose_close_wall()
      _ = tasks.all(() => send("keller", agree(3)), () => send("ada", raise_house))
      latest = reports_in(join("otto"))[0].findings()
      expect latest.blocks[0].roof == 10 and latest.distances[3].verdict is :breach
    })
  })
}

test "an agreement that crosses with a shed in the garden never stands" {
  with_server(() => {
    simulate(only: [], () => {
      propose_close_wall()
      _ = tasks.all(() => send("keller", agree(3)), () => send("ada", add_shed))
      latest = reports_in(join("otto"))[0]
      expect latest.findings().outside_plot == ["shed"]
        and latest.findings().distances[3].verdict is :breach
      expect send("keller", agree(latest.revision)).contains(`"reason":"outside_plot"`)
    })
  })
}
