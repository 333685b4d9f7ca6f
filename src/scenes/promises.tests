// Promising to agree to a trial, and taking that back.
import tasks
import server/scenarios { start }
import ./harness {
  ask, breached_sides, kellers, news_in, receive, rejoin, report_seen_by, reports_in, send,
  trial_seen_by, trials_in, with_agreed_house,
}
import ./requests {
  agree, drop_trial, promise, raise_house, reshape_house, take_trial, try_edits, try_third_floor,
  withdraw,
}

with scenarios

test "a promise becomes an agreement in the revision that takes the trial, and can then lapse" {
  with_agreed_house(() => {
    _ = ask("ada", try_third_floor)
    expect ask("keller", promise(1)) == "trial 2"
    shown = trial_seen_by("otto")
    expect shown.trial == 2 and shown.based_on == 3 and shown.promised == ["keller"]
    expect shown.would_lapse.is_empty() and shown.findings().breaches == 0
    expect shown.findings().distances[3].verdict is :agreed

    expect ask("ada", take_trial(1)) == "stale"
    expect ask("ada", take_trial(2)) == "revision 4"
    expect report_seen_by("otto").findings().agreements == [kellers(4, none)]
    expect ask("ada", raise_house) == "revision 5"
    expect report_seen_by("otto").findings().agreements == [kellers(4, 5)]
  })
}

test "a promise is void once its trial is replaced, even by the same one" {
  with_agreed_house(() => {
    _ = ask("ada", try_third_floor)
    expect ask("keller", promise(1)) == "trial 2"
    expect ask("ada", try_third_floor) == "trial 3"
    shown = trial_seen_by("otto")
    expect shown.trial == 3 and shown.promised.is_empty() and shown.would_lapse == ["keller"]

    for number in [1, 2, 4] { expect ask("keller", promise(number)) == "stale" }
    expect ask("ada", take_trial(3)) == "revision 4"
    taken = report_seen_by("otto").findings()
    expect taken.agreements == [kellers(3, 4)]
    expect taken.breaches == 1 and breached_sides(taken.distances) == [3]
  })
}

test "withdrawing takes back a promise, and only makes a revision if an agreement stands" {
  with_agreed_house(() => {
    _ = ask("ada", try_edits([reshape_house("y", 1000)], seen: 3))
    tried = trial_seen_by("otto").findings()
    expect tried.breaches == 2 and breached_sides(tried.distances) == [2, 3]

    expect ask("meier", promise(1)) == "nothing_close"
    expect ask("rossi", promise(1)) == "trial 2"
    expect ask("keller", promise(1)) == "trial 3"
    by_both = trial_seen_by("otto")
    expect by_both.trial == 3
      and by_both.promised == ["keller", "rossi"]
      and by_both.findings().breaches == 0

    expect ask("keller", withdraw) == "revision 4"
    lines = receive("otto")
    expect news_in(lines) == ["report 4", "trial 4 on 4"]
    (present, by_one) = (reports_in(lines)[0], trials_in(lines)[0])
    expect present.findings().blocks[0].y == 500
      and present.findings().agreements.is_empty()
      and present.findings().breaches == 1
    expect by_one.promised == ["rossi"]
      and by_one.would_lapse.is_empty()
      and by_one.findings().breaches == 1

    expect ask("rossi", withdraw) == "trial 5"
    last = receive("otto")
    expect news_in(last) == ["trial 5 on 4"] and trials_in(last)[0].findings().breaches == 2
    expect ask("rossi", withdraw) == "no_agreement"
  })
}

test "a new agreement leaves a promise on the trial, under the next number" {
  with_agreed_house(() => {
    _ = ask("ada", reshape_house("x", 300, seen: 3))
    _ = ask("ada", try_third_floor)
    expect ask("keller", promise(1)) == "trial 2"
    _ = receive("otto")

    expect ask("keller", agree(4)) == "revision 5"
    lines = receive("otto")
    expect news_in(lines) == ["report 5", "trial 3 on 5"]
    expect trials_in(lines)[0].promised == ["keller"]

    expect ask("keller", promise(1)) == "trial 3"
    expect ask("ada", take_trial(2)) == "stale"
    expect ask("ada", take_trial(3)) == "revision 6"
    expect receive("otto")
      .contains(`"agreements":[{"neighbor":"keller","stands":true,"agreed_at":6}]`)
  })
}

// ## Races and failures

test "a promise that crosses with a new trial never counts for it" {
  with_agreed_house(() => {
    simulate(only: [], () => {
      _ = ask("ada", try_third_floor)
      _ = tasks.all(
        () => ask("keller", promise(1)),
        () => ask("ada", try_edits([reshape_house("floors", 9)], seen: 3)),
      )
      shown = trial_seen_by("otto")
      expect shown.findings().blocks[0].floors == 9 and shown.promised.is_empty()
      expect ask("otto", take_trial(shown.trial)) == "revision 4"
      expect report_seen_by("rossi").findings().agreements == [kellers(3, 4)]
    })
  })
}

test "when a take, a drop and a withdrawal cross, only the first acts on the trial" {
  with_agreed_house(() => {
    simulate(only: [], () => {
      _ = ask("ada", try_edits([reshape_house("y", 1000)], seen: 3))
      _ = ask("rossi", promise(1))
      shown = trial_seen_by("meier").findings()
      replies = tasks.all(
        () => ask("ada", take_trial(2)),
        () => ask("otto", drop_trial(2)),
        () => ask("rossi", withdraw),
      )

      lines = receive("meier")
      if replies.0 == "revision 4" {
        expect replies.1 == "stale" and replies.2 == "revision 5"
        expect news_in(lines) == ["report 4", "report 5"]
        expect reports_in(lines)[0].findings().agreements == shown.agreements
      } else if replies.1 == "trial 2" {
        expect replies.0 == "stale" and replies.2 == "no_agreement"
        expect news_in(lines) == ["dropped 2"]
      } else {
        expect replies.0 == "stale" and replies.1 == "stale" and replies.2 == "trial 3"
        expect news_in(lines) == ["trial 3 on 3"]
      }
    })
  })
}

test "whatever fails, a trial is taken with its promises, or is still open with them" {
  with_agreed_house(() => {
    _ = ask("ada", try_third_floor)
    _ = ask("keller", promise(1))
    shown = trial_seen_by("otto")
    heard = simulate(() => send("ada", take_trial(2)) + receive("keller"))

    start([])
    kept = rejoin("otto")
    if reports_in(kept)[0].revision == 3 {
      expect not heard.contains(`"revision":4`) and trials_in(kept) == [shown]
    } else {
      expect not heard.contains("unavailable") and trials_in(kept).is_empty()
      expect reports_in(kept) == [shown.as_report()]
    }
  })
}
