// What the scenes share. A scene runs the real main on a simulated network, disk and clock.
//
// One that calls `simulate` runs many times, with a crash, a power loss or a bad disk at each step
// in turn. With `only: []` nothing fails, but requests cross in different orders.
import format { Flat }
import json
import tasks
import server/scenarios { close, write_bytes }
import ../main
import ../protocol { Message }
import ../report { AgreementStatus, DistanceFinding, Findings, Report }
import ../samples
import ../site { Site }
import ../trial_report { TrialReport }
import ./requests { add, add_house, agree, greeting, move_house, token_of }

// ## Reading what the server sent

fn messages_in(lines: Str) -> List<Message> {
  lines.lines().map(line => {
    json.try_decode<Message>(line) else panic("that isn't a message: {line}")
  })
}

pub fn reports_in(lines: Str) -> List<Report> {
  messages_in(lines).filter_map(message => if message is :report(it) { it } else { none })
}

pub fn trials_in(lines: Str) -> List<TrialReport> {
  messages_in(lines).filter_map(message => if message is :trial(it) { it } else { none })
}

// Sums up what a client was sent unasked.
pub fn news_in(lines: Str) -> List<Text> {
  messages_in(lines).filter_map(message => match message {
    :report(it) => some("report {it.revision}")
    :trial(it) => some("trial {it.trial} on {it.based_on}")
    :dropped(it) => some("dropped {it.trial}")
    else => none
  })
}

pub fn breached_sides(distances: [DistanceFinding]) -> List<Int> {
  distances.filter(it => it.verdict is :breach).map(it => it.side)
}

pub fn kellers(agreed_at: Int, lapsed_at: Int?) -> AgreementStatus {
  AgreementStatus { neighbor: "keller", stands: lapsed_at is none, agreed_at, lapsed_at }
}

// Keller's two shadows come first.
pub fn with_kellers_shadows(all: Findings) -> Flat<Findings> {
  Flat(Findings { ..all, shadows: all.shadows[..2] })
}

// ## Talking to it

// Sends a line on the named connection, which stays open, and returns the lines that come back.
pub fn send(connection: Str, line: Str) -> Text {
  write_bytes(connection, "{line}\n", 10s).bytes().utf8_lossy().trim_end()
}

pub fn receive(connection: Str) -> Text { write_bytes(connection, "", 1s).bytes().utf8_lossy() }

// Sends a request, and sums up the reply.
pub fn ask(person: Str, request: Str) -> Text {
  replies = messages_in(send(person, request)).filter_map(message => match message {
    :accepted(it) => match (it.revision, it.trial) {
      (some(revision), none) => some("revision {revision}")
      (none, some(trial)) => some("trial {trial}")
      else => panic("a reply has either a revision or a trial")
    }
    :refused(it) => some(it.reason.name)
    else => none
  })

  replies.join(", ")
}

// Joins on a new connection, which is named after the person.
pub fn join(person: Str) -> Text { send(person, greeting(person)) }

pub fn join_all(people: [Str]) {
  for person in people { _ = join(person) }
}

pub fn rejoin(person: Str) -> Text {
  close(person)
  join(person)
}

// Returns the names of the new connections that were welcomed. The rest have to be told why not.
pub fn join_at_once(person: Str, prefix: Str, count: Int) -> List<Text> {
  names = List.filled_by(count, i => "{prefix}-{i}")
  replies = tasks.map(names, name => write_bytes(name, "{greeting(person)}\n", 10s))
  var welcomed = List<Text>()
  for i, reply in replies {
    if reply.bytes().starts_with(`{"type":"welcome"`) {
      welcomed.push(names[i])
    } else {
      expect reply.is_closed() and reply.bytes().contains(`"reason":"too_many_connections"`)
    }
  }

  welcomed
}

pub fn report_seen_by(person: Str) -> Report {
  reports_in(receive(person)).last() else panic("{person} was sent no report")
}

// The last trial that somebody who has only been watching was sent.
pub fn trial_seen_by(person: Str) -> TrialReport {
  trials_in(receive(person)).last() else panic("{person} was sent no trial")
}

// ## Setting a scene

pub fn tokens_for(holders: [Str]) -> Text {
  "TOKENS={holders.map(name => "{name}:{token_of(name)}").join(",")}"
}

pub fn site_file_where(amend: fn(edit Site)) -> Text {
  var site = samples.hillside()
  amend(edit site)
  json.encode(site)
}

pub fn with_server(scenario: fn()) {
  tokens = tokens_for(["ada", "otto", "keller", "meier", "rossi", "stranger"])
  scenarios.run(
    main.main,
    settings: ["--listen", "127.0.0.1:8090", "--site", "site.json", "--data", "data", tokens],
    files: [("site.json", samples.site_file)],
    scenario,
  )
}

// Ends at revision 3, in which Keller has agreed to the house. Everyone has read all that they've
// been sent.
pub fn with_agreed_house(scenario: fn()) {
  with_server(() => {
    join_all(["ada", "keller"])
    _ = send("ada", add("house", 200, 500, 1000, 800, 2))
    _ = send("keller", agree(2))
    join_all(["otto", "meier", "rossi"])
    _ = receive("ada")
    scenario()
  })
}

// Ends at revision 3, with the house 2 m from Keller.
pub fn propose_close_wall() {
  join_all(["ada", "keller"])
  expect reports_in(send("ada", "{add_house}\n{move_house}")).map(it => it.findings().breaches)
    == [0, 1]
  _ = receive("keller")
}
