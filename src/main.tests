// These tests run the real main on a simulated network, disk and clock.
import server/scenarios { power_loss, start, write_bytes }

with scenarios

fn with_server(scenario: fn()) {
  scenarios.run(main, settings: ["--listen", "127.0.0.1:8090", "--data", "data"], scenario)
}

// Sends a line on the named connection, which stays open, and returns the lines that come back.
fn send(connection: Str, line: Str) -> Text {
  write_bytes(connection, "{line}\n", 10s).bytes().utf8_lossy().trim_end()
}

const add_house =
  `{"type":"add","name":"house","x":500,"y":500,"width":1000,"depth":800,"floors":2}`

test "a confirmed block survives a power failure" {
  with_server(() => {
    expect send("before", add_house) == `{"type":"accepted","revision":2}`
    power_loss()
    start([])
    expect send("after", add_house).contains(`"reason":"name_taken"`)
  })
}

test "a bad request is told what's wrong with it" {
  with_server(() => {
    expect send("ada", add_house.replace("1000", "0")).contains("width")
    expect send("ada", add_house) == `{"type":"accepted","revision":2}`
  })
}
