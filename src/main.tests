// These tests run the real main on a simulated network, disk and clock.
import tasks
import server/scenarios { close, power_loss, run_command, start, write_bytes, write_file }
import ./samples

with scenarios

fn token_of(person: Str) -> Text { "a-long-token-for-{person}" }

fn with_server(scenario: fn()) {
  holders = ["ada", "otto", "keller", "meier", "rossi", "stranger"]
  tokens = holders.map(name => "{name}:{token_of(name)}").join(",")
  scenarios.run(
    main,
    settings: [
      "--listen",
      "127.0.0.1:8090",
      "--site",
      "site.json",
      "--data",
      "data",
      "TOKENS={tokens}",
    ],
    files: [("site.json", samples.site_file)],
    scenario,
  )
}

// Sends a line on the named connection, which stays open, and returns the lines that come back.
fn send(connection: Str, line: Str) -> Text {
  write_bytes(connection, "{line}\n", 10s).bytes().utf8_lossy().trim_end()
}

// Joins on a new connection, which is named after the person.
fn join(person: Str) -> Text {
  send(person, `{"type":"join","token":"TOKEN"}`.replace("TOKEN", token_of(person)))
}

const add_house =
  `{"type":"add","name":"house","x":500,"y":500,"width":1000,"depth":800,"floors":2}`

test "a confirmed block survives a power failure" {
  with_server(() => {
    _ = join("ada")
    expect send("ada", add_house) == `{"type":"accepted","revision":2}`
    power_loss()
    close("ada")
    start([])
    _ = join("ada")
    expect send("ada", add_house).contains(`"reason":"name_taken"`)
  })
}

test "a bad request is told what's wrong with it" {
  with_server(() => {
    _ = join("ada")
    expect send("ada", add_house.replace("1000", "0")).contains("width")
    expect send("ada", add_house) == `{"type":"accepted","revision":2}`
  })
}

test "a changed site file makes a new revision" {
  with_server(() => {
    write_file("site.json", samples.site_file.replace(`"height": 1000`, `"height": 900`))
    start([])
    _ = join("ada")
    expect send("ada", add_house) == `{"type":"accepted","revision":3}`
  })
}

test "the server doesn't start on a site file that has a slip" {
  with_server(() => {
    write_file("bad.json", samples.site_file.replace(`["otto"]`, `["ada"]`))
    ended = run_command("--listen 127.0.0.1:8091 --site bad.json --data other")
    expect ended.exit_code == 2 and ended.stderr.contains("ada is listed twice")
  })
}

test "a token gives its holder the role that the site file says" {
  with_server(() => {
    for (person, role) in [("ada", "architect"), ("otto", "officer"), ("keller", "neighbor")] {
      expect join(person).contains("\"name\":\"{person}\",\"role\":\"{role}\"")
    }

    expect send("keller", add_house).contains(`"reason":"not_allowed"`)
    expect send("otto", add_house).contains(`"type":"accepted"`)
  })
}

test "anyone else is told nothing, and is disconnected" {
  with_server(() => {
    greeting = each(
      `{"type":"join","token":"a-long-token-for-nobody"}`,
      `{"type":"join","token":"a-long-token-for-stranger"}`,
      add_house,
    )
    reply = write_bytes("visitor", "{greeting}\n{add_house}\n", 1s)
    expect reply.is_closed()
    expect reply.bytes().utf8_lossy().trim_end()
      == `{"type":"refused","reason":"not_joined","detail":"Begin by joining with your token."}`
  })
}

const move_house = `{"type":"reshape","seen":2,"name":"house","to":{"x":200}}`

test "when two people move a block at once, one of them is told that it has changed" {
  with_server(() => {
    simulate(only: [], () => {
      for person in ["ada", "otto"] { _ = join(person) }
      _ = send("ada", add_house)
      replies = tasks.map(["ada", "otto"], person => send(person, move_house))
      expect replies.count(reply => reply.contains(`{"type":"accepted","revision":3}`)) == 1
      expect replies.count(reply => reply.contains(`"reason":"stale"`)) == 1
    })
  })
}
