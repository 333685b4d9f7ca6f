// Undoing changes.
import tasks
import server/scenarios { kill, start, write_file }
import ../report { Report }
import ./harness {
  ask, breached_sides, join, join_all, kellers, news_in, propose_close_wall, receive, rejoin,
  report_seen_by, reports_in, send, site_file_where, with_agreed_house, with_kellers_shadows,
  with_server,
}
import ./requests {
  add, add_house, agree, drop_trial, promise, raise_house, remove, reshape_house, take_trial,
  try_edits, try_third_floor, undo,
}

with scenarios

// Ends at revision 3, and passes on its report. Everyone has read all that they've been sent.
fn with_house_and_wing(scenario: fn(Report)) {
  with_server(() => {
    join_all(["ada", "otto", "keller"])
    add_wing = add("wing", 1400, 500, 600, 400, 1)
    expect ask("ada", "{add_house}\n{add_wing}") == "revision 2, revision 3"
    _ = receive("keller")
    scenario(report_seen_by("otto"))
  })
}

fn names_in(report: Report) -> List<Text> { report.findings().blocks.map(it => it.name) }

test "an undo gives everyone the report from before the change, and sent twice it undoes once" {
  with_house_and_wing(third => {
    expect third.findings().heights[0].measured == 650
      and third.findings().floor_area.measured == 1_800_000
    expect third.findings().breaches == 0
    _ = ask("ada", reshape_house("floors", 4, seen: 3))
    slip = report_seen_by("otto")
    expect slip.revision == 4 and slip.findings().heights[0].measured == 1250
    expect slip.findings().floor_area.measured == 3_400_000 and slip.findings().breaches == 2

    to_otto = send("otto", undo(4))
    expect to_otto.starts_with(`{"type":"accepted","revision":5}`)
    fifth = Report { ..third, revision: 5 }
    expect reports_in(to_otto) == [fifth] and report_seen_by("ada") == fifth
    expect report_seen_by("keller")
      == Report { ..fifth, flat: with_kellers_shadows(third.findings()) }
    expect ask("otto", undo(4)) == "stale"
  })
}

test "each undo goes one change further back, until there's none left" {
  with_house_and_wing(_ => {
    _ = ask("ada", remove("house", seen: 3))
    for seen in 4..=6 { expect ask("ada", undo(seen)) == "revision {seen + 1}" }
    reports = reports_in(receive("otto"))
    expect reports.map(it => names_in(it)) == [["wing"], ["house", "wing"], ["house"], []]
    expect reports[2].revision == 6 and reports[2].findings().floor_area.measured == 1_600_000

    expect ask("ada", undo(7)) == "nothing_to_undo"
    expect ask("ada", undo(6)) == "stale"
  })
}

test "a take is undone whole, which ends an open trial without a word" {
  with_house_and_wing(third => {
    _ = ask("ada", try_edits([reshape_house("x", 600), remove("wing")], seen: 3))
    expect ask("ada", take_trial(1)) == "revision 4"
    expect ask("ada", try_edits([reshape_house("floors", 3)], seen: 4)) == "trial 2"
    _ = receive("keller")

    expect ask("otto", undo(4)) == "revision 5"
    lines = receive("keller")
    expect news_in(lines) == ["report 5"]
      and reports_in(lines)[0].findings().blocks == third.findings().blocks
    expect ask("ada", take_trial(2)) == "stale"
  })
}

test "a refused undo changes nothing, and a trial that's dropped is no change" {
  with_house_and_wing(_ => {
    _ = ask("ada", try_third_floor)
    expect ask("keller", undo(9)) == "not_allowed"
    for seen in [0, 4, 9] { expect ask("ada", undo(seen)) == "no_such_revision" }
    expect ask("ada", undo(2)) == "stale"
    expect ask("ada", `{"type":"undo"}`) == "bad_request"
    expect news_in(rejoin("otto")) == ["report 3", "trial 1 on 3"]

    expect ask("ada", drop_trial(1)) == "trial 1"
    expect ask("ada", undo(3)) == "revision 4"
    expect names_in(report_seen_by("otto")) == ["house"]
  })
}

test "20 changes are remembered, and one more forgets the oldest" {
  with_house_and_wing(_ => {
    for i in 1..=22 {
      expect ask("ada", reshape_house("roof", 10 * i, seen: 3)) == "revision {3 + i}"
    }

    for seen in 25..45 { expect ask("ada", undo(seen)) == "revision {seen + 1}" }
    last = reports_in(rejoin("otto"))[0]
    expect last.revision == 45
      and last.findings().blocks[0].roof == 20
      and last.findings().heights[0].measured == 670
    expect ask("ada", undo(45)) == "nothing_to_undo"

    // They stay forgotten once there's room again.
    expect ask("ada", "{raise_house}\n{undo(46)}\n{undo(47)}")
      == "revision 46, revision 47, nothing_to_undo"
  })
}

test "a promise that became an agreement outlasts the undoing of its trial" {
  with_agreed_house(() => {
    _ = ask("ada", try_third_floor)
    _ = ask("keller", promise(1))
    _ = ask("ada", take_trial(2))
    expect ask("ada", undo(4)) == "revision 5"
    undone = report_seen_by("otto").findings()
    expect undone.blocks[0].floors == 2 and undone.agreements == [kellers(4, none)]
  })
}

test "an undo ends an agreement if a new storey height makes the old blocks taller" {
  with_agreed_house(() => {
    _ = ask("ada", reshape_house("floors", 1, seen: 3))
    write_file("site.json", site_file_where(it => it.storey_height = 320))
    start([])
    fifth = reports_in(rejoin("ada"))[0]
    expect fifth.revision == 5 and fifth.findings().agreements == [kellers(3, none)]

    sixth = reports_in(send("ada", undo(4)))[0]
    expect sixth.revision == 6 and sixth.findings().heights[0].measured == 690
    expect sixth.findings().agreements == [kellers(3, 6)]
      and breached_sides(sixth.findings().distances) == [3]
  })
}

// ## Races and failures

test "a crash and a changed site file forget no change, and an undo keeps the new site" {
  with_house_and_wing(third => {
    requests = [reshape_house("roof", 50, seen: 3), undo(4), reshape_house("depth", 700, seen: 3)]
    expect ask("ada", requests.join("\n")) == "revision 4, revision 5, revision 6"

    kill()
    write_file("site.json", site_file_where(it => it.limits.height = 600))
    start([])
    for person in ["ada", "otto"] { expect news_in(rejoin(person)) == ["report 7"] }
    expect ask("otto", undo(6)) == "revision 8"
    eighth = report_seen_by("ada").findings()
    expect eighth.blocks == third.findings().blocks and eighth.heights[0].limit == 600
    expect eighth.breaches == 1 and eighth.heights[0].verdict is :breach

    expect ask("otto", undo(8)) == "revision 9"
    expect names_in(report_seen_by("ada")) == ["house"]
  })
}

test "when two people undo the same slip at once, only that is undone" {
  with_house_and_wing(third => {
    simulate(only: [], () => {
      _ = ask("ada", raise_house)
      replies = tasks.map(["ada", "otto"], person => ask(person, undo(4)))
      expect replies.sorted() == ["revision 5", "stale"]
      expect report_seen_by("keller").findings().blocks == third.findings().blocks
    })
  })
}

test "an undo that crosses with a new change never takes that back" {
  with_house_and_wing(_ => {
    simulate(only: [], () => {
      replies = tasks.all(() => ask("otto", undo(3)), () => ask("ada", raise_house))
      latest = report_seen_by("keller")
      expect latest.findings().blocks[0].roof == 10
      if replies.0 == "stale" {
        expect replies.1 == "revision 4" and names_in(latest) == ["house", "wing"]
      } else {
        expect replies.0 == "revision 4" and replies.1 == "revision 5"
        expect names_in(latest) == ["house"]
      }
    })
  })
}

test "an agreement that crosses with an undo never covers the wall that comes back" {
  with_server(() => {
    simulate(only: [], () => {
      propose_close_wall()
      _ = ask("ada", reshape_house("x", 300, seen: 3))
      _ = tasks.all(() => ask("keller", agree(4)), () => ask("ada", undo(4)))
      latest = reports_in(join("otto"))[0].findings()
      expect latest.blocks[0].x == 200 and latest.distances[3].verdict is :breach
    })
  })
}

test "whatever fails, a change that's kept can be undone, and a lost one isn't remembered" {
  with_house_and_wing(third => {
    _ = simulate(() => send("ada", raise_house))

    start([])
    kept = reports_in(rejoin("otto"))[0]
    undone = reports_in(send("otto", undo(kept.revision)))[0].findings()
    expect undone.blocks
      == if kept.revision == 4 { third.findings().blocks } else { third.findings().blocks[..1] }
  })
}

test "whatever fails, an undo that's sent again afterward has undone just one change" {
  with_house_and_wing(_ => {
    heard = simulate(() => send("ada", undo(3)) + receive("keller"))

    start([])
    _ = rejoin("otto")
    again = ask("otto", undo(3))
    if heard.contains(`"revision":4`) { expect again == "stale" }
    if heard.contains("unavailable") { expect again == "revision 4" }
    kept = reports_in(rejoin("keller"))[0]
    expect kept.revision == 4 and names_in(kept) == ["house"]

    expect ask("otto", "{undo(4)}\n{undo(5)}") == "revision 5, nothing_to_undo"
  })
}
