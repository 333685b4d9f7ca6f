// Trying a change, and then taking or dropping it.
import json
import server/scenarios { kill, start, write_file }
import ../trial_report { TrialReport }
import ./harness {
  ask, breached_sides, kellers, news_in, receive, rejoin, reports_in, send, site_file_where,
  trial_seen_by, trials_in, with_agreed_house, with_kellers_shadows,
}
import ./requests {
  add, add_house, add_shed, agree, drop_trial, promise, raise_house, remove, reshape_house,
  take_trial, try_edits, try_third_floor, withdraw,
}

with scenarios

test "a trial makes no revision until it's taken, and can only be ended once" {
  with_agreed_house(() => {
    expect send("ada", try_third_floor).starts_with(`{"type":"accepted","trial":1}`)
    expect ask("otto", drop_trial(1)) == "trial 1"
    expect ask("otto", each(take_trial(1), drop_trial(1))) == "stale"

    expect ask("ada", "{try_third_floor}\n{try_third_floor}") == "trial 2, trial 3"
    for number in [0, 2, 4] { expect ask("ada", take_trial(number)) == "stale" }
    expect reports_in(receive("rossi")).is_empty()

    expect ask("otto", take_trial(3)) == "revision 4"
    expect reports_in(receive("rossi")).map(it => (it.revision, it.findings().blocks[0].floors))
      == [(4, 3)]
    expect ask("otto", take_trial(3)) == "stale"
  })
}

test "an edit in a trial has no `seen` of its own, and only changes the building" {
  with_agreed_house(() => {
    inner = each(raise_house, agree(3), withdraw, try_third_floor)
    expect ask("ada", try_edits([inner], seen: 3)) == "bad_request"
    expect ask("ada", try_edits([reshape_house("roof", 10)], seen: 3)) == "trial 1"
  })
}

test "everyone is shown a trial, even if they join later, and is told when it's dropped" {
  with_agreed_house(() => {
    to_ada = send("ada", try_third_floor)
    expect news_in(to_ada) == ["trial 1 on 3"] and not to_ada.contains("revision")
    shown = trials_in(to_ada)[0]
    expect shown.by == "ada" and shown.would_lapse == ["keller"]
    expect shown.findings().heights[0].measured == 950
      and shown.findings().floor_area.measured == 2_400_000
    expect shown.findings().agreements == [kellers(3, 4)]
    expect shown.findings().breaches == 1 and breached_sides(shown.findings().distances) == [3]

    expect shown.findings().shadows.size == 6 and shown.findings().shadows[0].area == 1_996_209
    expect trials_in(receive("keller"))
      == [TrialReport { ..shown, flat: with_kellers_shadows(shown.findings()) }]

    to_otto = rejoin("otto")
    expect news_in(to_otto) == ["report 3", "trial 1 on 3"] and trials_in(to_otto) == [shown]
    expect reports_in(to_otto)[0].findings().agreements == [kellers(3, none)]

    expect send("otto", drop_trial(1)).lines()
      == [`{"type":"accepted","trial":1}`, `{"type":"dropped","trial":1}`]
    for person in ["ada", "keller"] { expect news_in(receive(person)) == ["dropped 1"] }
    expect ask("ada", take_trial(1)) == "stale"
    expect news_in(rejoin("meier")) == ["report 3"]
  })
}

fn member_names(line: Str) -> Text {
  message = json.parse(line)
  message.root().entries().map(it => it.name).join(" ")
}

test "a report and a trial have their findings as members of their own, in the same order" {
  with_agreed_house(() => {
    _ = ask("ada", try_third_floor)
    members = rejoin("otto").lines()[1..].map(line => member_names(line))
    findings = "breaches blocks heights floor_area distances outside_plot agreements shadows"
    expect members
      == ["type revision {findings}", "type trial based_on by would_lapse promised {findings}"]
  })
}

// A message's blocks and findings, just as they were sent.
fn findings_in(line: Str) -> Text { line.cut_text(`"breaches"`).1 else panic("it has findings") }

test "taking a trial of several edits gives what it showed, as the taker's change" {
  with_agreed_house(() => {
    add_wing = add("wing", 1200, 500, 600, 400, 1)
    expect ask(
      "ada",
      try_edits([reshape_house("x", 100), add_wing, reshape_house("x", 300)], seen: 3),
    ) == "trial 1"
    tried = receive("otto")
    shown = trials_in(tried)[0]
    expect shown.findings().floor_area.measured == 1_800_000 and shown.findings().breaches == 0
    expect shown.findings().distances[3].measured == 300
      and shown.findings().distances[3].verdict is :agreed
    expect shown.would_lapse.is_empty()

    taken = send("otto", take_trial(1))
    expect taken.starts_with(`{"type":"accepted","revision":4}`) and news_in(taken) == ["report 4"]
    expect findings_in(taken) == findings_in(tried.trim_end())
    expect reports_in(taken)[0].findings().agreements == [kellers(3, none)]
    expect ask("ada", raise_house) == "stale"
  })
}

test "a trial is measured again after an agreement is withdrawn, and after one is made" {
  with_agreed_house(() => {
    _ = ask("ada", try_edits([reshape_house("x", 300)], seen: 3))
    expect ask("keller", withdraw) == "revision 4"
    expect ask("keller", agree(3)) == "revision 5"
    lines = receive("meier")
    expect news_in(lines)
      == ["trial 1 on 3", "report 4", "trial 2 on 4", "report 5", "trial 3 on 5"]
    expect trials_in(lines).map(it => it.findings().breaches) == [0, 1, 0]
  })
}

test "each kind of edit ends a trial, and one that's refused doesn't" {
  with_agreed_house(() => {
    _ = ask("ada", try_third_floor)
    expect ask("otto", add_house) == "name_taken"
    expect ask("keller", withdraw) == "revision 4"
    expect ask("keller", agree(3)) == "revision 5"
    expect ask("ada", take_trial(2)) == "stale"

    (request, reply) = each(
      (add_shed, "revision 6"),
      (raise_house, "revision 6"),
      (remove("house", seen: 3), "revision 6"),
      (drop_trial(3), "trial 3"),
    )
    expect ask("otto", request) == reply
    expect ask("ada", take_trial(3)) == "stale"
  })
}

test "a refused request leaves the trial open, and an ordinary edit ends it without a word" {
  with_agreed_house(() => {
    _ = ask("ada", try_third_floor)
    expect ask("ada", try_edits([reshape_house("floors", 1), remove("shed")], seen: 3))
      == "no_such_block"
    expect ask("ada", try_edits([], seen: 3)) == "bad_request"
    for number in [1, 9] {
      for request in [try_third_floor, take_trial(number), drop_trial(number)] {
        expect ask("keller", request) == "not_allowed"
      }

      expect ask("ada", promise(number)) == "not_allowed"
    }

    expect news_in(rejoin("otto")) == ["report 3", "trial 1 on 3"]

    expect ask("ada", try_edits([add_shed], seen: 3)) == "trial 2"
    shown = trial_seen_by("otto")
    expect shown.findings().blocks[0].floors == 2
      and shown.would_lapse == ["keller"]
      and shown.findings().breaches == 2
    expect ask("keller", promise(2)) == "outside_plot"

    lines = send("otto", reshape_house("depth", 700, seen: 3))
    expect news_in(lines) == ["report 4"]
      and reports_in(lines)[0].findings().agreements == [kellers(3, none)]
    expect ask("ada", take_trial(2)) == "stale"
    expect ask("ada", try_third_floor) == "stale"
  })
}

// ## Races and failures

test "someone who falls far behind on trials is never left showing one that's over" {
  with_agreed_house(() => {
    for _ in 0..200 { _ = send("ada", try_third_floor) }
    (request, last_news) = each(
      (drop_trial(200), "trial 200 on 3, dropped 200"),
      (try_third_floor, "trial 200 on 3, trial 201 on 3"),
      (raise_house, "trial 200 on 3, report 4"),
    )
    _ = send("ada", request)
    news = news_in(receive("keller"))
    expect news.size < 200 and news.last_items(2).join(", ") == last_news
  })
}

test "a restart keeps a trial and its promises, unless the site file has changed" {
  with_agreed_house(() => {
    _ = ask("ada", try_third_floor)
    _ = ask("keller", promise(1))
    before = trial_seen_by("otto")

    kill()
    start([])
    kept = rejoin("otto")
    expect news_in(kept) == ["report 3", "trial 2 on 3"] and trials_in(kept) == [before]

    write_file("site.json", site_file_where(it => it.limits.height = 900))
    start([])
    ended = rejoin("ada")
    expect news_in(ended) == ["report 4"]
      and reports_in(ended)[0].findings().agreements == [kellers(3, none)]
    expect ask("ada", take_trial(2)) == "stale"

    again = trials_in(send("ada", try_edits([reshape_house("floors", 3)], seen: 4)))[0]
    expect again.trial == 3 and again.promised.is_empty() and again.findings().breaches == 2
    expect again.findings().heights[0].verdict is :breach
      and breached_sides(again.findings().distances) == [3]
  })
}

test "whatever fails, a trial that anyone has heard of is kept, and its number isn't used again" {
  with_agreed_house(() => {
    heard = simulate(() => send("ada", try_third_floor) + receive("keller"))

    start([])
    kept = trials_in(rejoin("otto")).size
    if heard.contains(`"trial":1`) { expect kept == 1 }
    if heard.contains("unavailable") { expect kept == 0 }
    expect ask("otto", try_third_floor) == "trial {kept + 1}"
  })
}
