// These tests run the real main on a simulated network, disk and clock.
import server/scenarios { power_loss, run_command, start, write_bytes, write_file }
import ./samples

with scenarios

fn with_server(scenario: fn()) {
  scenarios.run(
    main,
    settings: ["--listen", "127.0.0.1:8090", "--site", "site.json", "--data", "data"],
    files: [("site.json", samples.site_file)],
    scenario,
  )
}

// Sends a line on the named connection, which stays open, and returns the lines that come back.
fn send(connection: Str, line: Str) -> Text {
  write_bytes(connection, "{line}\n", 10s).bytes().utf8_lossy().trim_end()
}

const add_house =
  `{"type":"add","name":"house","x":500,"y":500,"width":1000,"depth":800,"floors":2}`

test "a confirmed block survives a power failure" {
  with_server(() => {
    expect send("before", add_house) == `{"type":"accepted","revision":2}`
    power_loss()
    start([])
    expect send("after", add_house).contains(`"reason":"name_taken"`)
  })
}

test "a bad request is told what's wrong with it" {
  with_server(() => {
    expect send("ada", add_house.replace("1000", "0")).contains("width")
    expect send("ada", add_house) == `{"type":"accepted","revision":2}`
  })
}

test "a changed site file makes a new revision" {
  with_server(() => {
    write_file("site.json", samples.site_file.replace(`"height": 1000`, `"height": 900`))
    start([])
    expect send("ada", add_house) == `{"type":"accepted","revision":3}`
  })
}

test "the server doesn't start on a site file that has a slip" {
  with_server(() => {
    write_file("bad.json", samples.site_file.replace(`["otto"]`, `["ada"]`))
    ended = run_command("--listen 127.0.0.1:8091 --site bad.json --data other")
    expect ended.exit_code == 2 and ended.stderr.contains("ada is listed twice")
  })
}
