// Who is sent which shadows.
import server/scenarios { start, write_file }
import ./harness { join, join_all, receive, reports_in, send, site_file_where, with_server }
import ./requests { add_house, agree, reshape_house, withdraw }

with scenarios

fn shadows_in(lines: Str) -> List<Text> {
  reports_in(lines)[0]
    .findings().shadows
    .filter(it => it.area > 0)
    .map(it => "{it.neighbor} {it.sun} {it.area}")
}

// At noon the roof is 570 cm above the ground at the north wall, and the gap closes by 0.454 a
// centimeter. So the shadow is 1255 cm long, of which the last 555 are on Rossi's plot.
test "a neighbor gets the shadow on their own plot, and the team gets them all" {
  with_server(() => {
    join_all(["ada", "keller"])
    all = shadows_in(send("ada", add_house))
    expect all.size == 2 and all[0].starts_with("keller morning")
    expect all[1] == "rossi winter-noon 555179"

    pushed = receive("keller")
    expect shadows_in(pushed) == all[..1]
    expect reports_in(pushed)[0].findings().shadows.map(it => it.neighbor) == ["keller", "keller"]
    expect shadows_in(join("rossi")) == all[1..]
    expect shadows_in(join("meier")) == []
    expect shadows_in(join("otto")) == all
  })
}

// Returns all that Keller is sent after the welcome, and the shadows that Rossi gets at the end.
fn meeting_with_rossi_up_to(north: Int) -> (Text, List<Text>) {
  var to_keller = "", to_rossi = List<Text>()
  with_server(() => {
    write_file("site.json", site_file_where(it => {
      for corner in [2, 3] { it.neighbors[2].plot[corner].y = north }
    }))

    start([])
    _ = join("ada")
    to_keller.add(join("keller").cut('\n').1 else "")
    for change in [add_house, reshape_house("x", 200, seen: 3)] {
      _ = send("ada", change)
      for seen in 1..=5 { to_keller.add(send("keller", agree(seen))) }

      for line in ["nonsense", add_house, withdraw] { to_keller.add(send("keller", line)) }
    }

    to_rossi = shadows_in(join("rossi"))
  })

  (to_keller, to_rossi)
}

test "no report, reply or refusal that a neighbor gets depends on another's shadow" {
  (one, other) = (meeting_with_rossi_up_to(2100), meeting_with_rossi_up_to(4400))
  expect one.1 != other.1
  expect one.0 == other.0
  for word in ["accepted", "stale", "nothing_close", "not_allowed", "bad_request", "no_agreement"] {
    expect one.0.contains(word)
  }
}
