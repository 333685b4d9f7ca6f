// These tests run the real main on a simulated network, disk and clock.
import json
import server/scenarios {
  checkpoint, close, run_command, send_sigterm, set_disk_fault, start, wait, write_bytes,
  write_file,
}
import ./building { Block }
import ./proposal { BlockEdit }
import ./review
import ./samples
import ./scenes/harness {
  ask, join, join_all, join_at_once, kellers, news_in, receive, rejoin, reports_in, send,
  site_file_where, tokens_for, trials_in, with_agreed_house, with_server,
}
import ./scenes/requests {
  add, add_house, agree, greeting, move_house, promise, reshape_house, token_of, try_edits,
  try_third_floor, withdraw,
}

with scenarios

test "a bad request is told what's wrong with it" {
  with_server(() => {
    _ = join("ada")
    expect send("ada", add("house", 500, 500, 0, 800, 2)).contains("width")
    expect send("ada", add_house).starts_with(`{"type":"accepted","revision":2}`)
  })
}

test "a changed site file makes a new revision" {
  with_server(() => {
    write_file("site.json", site_file_where(it => it.limits.height = 900))
    start([])
    _ = join("ada")
    expect send("ada", add_house).starts_with(`{"type":"accepted","revision":3}`)
  })
}

test "the server doesn't start on a site file that has a slip" {
  with_server(() => {
    write_file("bad.json", site_file_where(it => it.officers = ["ada"]))
    ended = run_command("--listen 127.0.0.1:8091 --site bad.json --data other")
    expect ended.exit_code == 2 and ended.stderr.contains("ada is listed twice")
  })
}

test "nor on one that names a neighbor whose plot only touches the ends of that side" {
  with_server(() => {
    write_file("bad.json", json.encode(samples.with_rossi_around_keller("rossi")))
    ended = run_command("--listen 127.0.0.1:8091 --site bad.json --data other")
    expect ended.exit_code == 2 and ended.stderr.contains("side 3 doesn't run along rossi's plot")

    write_file("site.json", json.encode(samples.with_rossi_around_keller("keller")))
    start([])
    expect reports_in(join("ada")).map(it => it.revision) == [2]
  })
}

test "a token gives its holder the role that the site file says" {
  with_server(() => {
    for (person, role) in [("ada", "architect"), ("otto", "officer"), ("keller", "neighbor")] {
      expect join(person).contains("\"name\":\"{person}\",\"role\":\"{role}\"")
    }

    expect send("keller", add_house).contains(`"reason":"not_allowed"`)
    expect send("otto", add_house).contains(`"type":"accepted"`)
  })
}

// Restarts the server, and returns whom it says has no token.
fn warned_of(holders: [Str]) -> List<Text> {
  since = checkpoint()
  start([tokens_for(holders)])
  lines = since.log_lines()
  expect not (lines.join("\n") + since.output()).contains(token_of(""))
  lines.filter_map(line => line.strip_suffix(" has no token")?.words().last())
}

test "a start names each person who has no token, and goes on" {
  with_server(() => {
    expect warned_of(["ada", "otto", "kellr", "meier", "rossi"]) == ["keller"]
    expect join("ada").contains("welcome")
    expect warned_of(["ada", "keller"]) == ["otto", "meier", "rossi"]
    expect warned_of(["ada", "otto", "keller", "meier", "rossi"]) == []
  })
}

type Holder = rossi | ada | meier | kellr | keller | otto | stranger

test "whoever has the tokens, a start names just those who can't join, in the site file's order" (
  holders: List<Holder>,
) {
  with_server(() => {
    named = warned_of(Set.of([Holder.stranger] + holders).map(it => it.name))
    everyone: List<Text> = ["ada", "otto", "keller", "meier", "rossi"]
    expect named == everyone.filter(person => not join(person).contains("welcome"))
  })
}

test "anyone else is told nothing, and is disconnected" {
  with_server(() => {
    first_line = each(greeting("nobody"), greeting("stranger"), add_house)
    reply = write_bytes("visitor", "{first_line}\n{add_house}\n", 1s)
    expect reply.is_closed()
    expect reply.bytes().utf8_lossy().trim_end()
      == `{"type":"refused","reason":"not_joined","detail":"Begin by joining with your token."}`
  })
}

test "someone who stops reading holds nobody up, and catches up afterward" {
  with_server(() => {
    join_all(["ada", "keller"])
    _ = send("ada", add_house)
    for y in 1..=400 {
      expect send("ada", reshape_house("y", y, seen: 2)).contains("accepted")
    }

    revisions = reports_in(receive("keller")).map(it => it.revision)
    expect revisions.is_sorted() and revisions.last() == 402 and revisions.size < 401
  })
}

fn shadows_in(lines: Str) -> List<Text> {
  reports_in(lines)[0].shadows
    .filter(it => it.area > 0)
    .map(it => "{it.neighbor} {it.sun} {it.area}")
}

// At noon the roof is 570 cm above the ground at the north wall, and the gap closes by 0.454 a
// centimeter. So the shadow is 1255 cm long, of which the last 555 are on Rossi's plot.
test "a neighbor gets the shadow on their own plot, and the team gets them all" {
  with_server(() => {
    join_all(["ada", "keller"])
    all = shadows_in(send("ada", add_house))
    expect all.size == 2 and all[0].starts_with("keller morning")
    expect all[1] == "rossi winter-noon 555179"

    pushed = receive("keller")
    expect shadows_in(pushed) == all[..1]
    expect reports_in(pushed)[0].shadows.map(it => it.neighbor) == ["keller", "keller"]
    expect shadows_in(join("rossi")) == all[1..]
    expect shadows_in(join("meier")) == []
    expect shadows_in(join("otto")) == all
  })
}

// Returns all that Keller is sent after the welcome, and the shadows that Rossi gets at the end.
fn meeting_with_rossi_up_to(north: Int) -> (Text, List<Text>) {
  var to_keller = "", to_rossi = List<Text>()
  with_server(() => {
    write_file("site.json", samples.site_file.replace("4500", "{north}"))
    start([])
    _ = join("ada")
    to_keller.add(join("keller").cut('\n').1 else "")
    for change in [add_house, reshape_house("x", 200, seen: 3)] {
      _ = send("ada", change)
      for seen in 1..=5 { to_keller.add(send("keller", agree(seen))) }

      for line in ["nonsense", add_house, withdraw] { to_keller.add(send("keller", line)) }
    }

    to_rossi = shadows_in(join("rossi"))
  })

  (to_keller, to_rossi)
}

test "no report, reply or refusal that a neighbor gets depends on another's shadow" {
  (one, other) = (meeting_with_rossi_up_to(2100), meeting_with_rossi_up_to(4400))
  expect one.1 != other.1
  expect one.0 == other.0
  for word in ["accepted", "stale", "nothing_close", "not_allowed", "bad_request", "no_agreement"] {
    expect one.0.contains(word)
  }
}

test "someone who only watches stays connected through a long pause" {
  with_server(() => {
    _ = join("keller")
    wait(2h)
    _ = join("ada")
    _ = send("ada", add_house)
    expect reports_in(receive("keller")).map(it => it.revision) == [2]
  })
}

test "a request may be 32,768 bytes long, and a longer one is the last that's answered" {
  with_server(() => {
    _ = join("ada")
    expect send("ada", add_house.pad_end(32_768)).starts_with(`{"type":"accepted","revision":2}`)

    expect_too_long(write_bytes("ada", "{move_house.pad_end(32_769)}\n{move_house}\n", 10s))
    expect reports_in(join("otto")).map(it => it.revision) == [2]
  })
}

test "so may a first line, and a longer one is refused without waiting for its end" {
  with_server(() => {
    line = greeting("ada")
    expect send("fits", line.pad_end(32_768)).starts_with(`{"type":"welcome"`)

    too_long = each("{line.pad_end(32_769)}\n", line.pad_end(40_000))
    expect_too_long(write_bytes("too-long", too_long, 10s))
  })
}

test "a neighbor has 60 requests a minute on any connection, and the team has no limit" {
  with_server(() => {
    join_all(["ada", "keller", "meier"])
    burst = "{withdraw}\n".repeat(61).trim_end()
    replies = send("keller", burst)
    expect replies.count("no_agreement") == 60 and replies.count("try_later") == 1
    expect send("ada", burst).count("no_agreement") == 61
    expect send("meier", withdraw).contains("no_agreement")

    close("keller")
    _ = join("keller")
    expect send("keller", withdraw).contains("try_later")
    wait(2m)
    expect send("keller", withdraw).contains("no_agreement")
  })
}

test "someone who leaves the server waiting a minute to send is disconnected" {
  with_server(() => {
    join_all(["ada", "keller"])
    _ = send("ada", add_house)
    _ = send("ada", List.filled_by(100, y => reshape_house("y", y, seen: 2)).join("\n"))

    (pause, is_closed) = each((50s, false), (70s, true))
    wait(pause)
    expect write_bytes("keller", "", 1s).is_closed() == is_closed
  })
}

type Few = Int where 0 <= it <= 20
type Ending = hangs_up | sends_too_much

// One person opens some connections at the same time, and then ends some of those that they have.
data Visit { is_kellers: Bool, opened: Few, ended: Few, ending: Ending }

test "each neighbor has 16 connections of their own, and gets back each one that ends" (
  visits: [Visit; 4],
) {
  with_server(() => {
    var open = Map<Text, List<Text>>()
    for i, visit in visits {
      person = if visit.is_kellers { "keller" } else { "meier" }
      edit held = open.get_or_insert(person, [])
      welcomed = join_at_once(person, "visit-{i}", visit.opened)
      expect welcomed.size == min(visit.opened, 16 - held.size)

      held.append(welcomed)
      for name in held.split_off(max(held.size - visit.ended, 0)) {
        match visit.ending {
          :hangs_up => close(name)
          :sends_too_much => expect write_bytes(name, "x".repeat(40_000), 10s).is_closed()
        }
      }

      wait(1s)
    }

    expect join_at_once("ada", "ada", 20).size == 20
  })
}

fn expect_too_long(reply: scenarios.Reply) {
  expect reply.is_closed()
  expect reply.bytes().utf8_lossy().lines()
    == [`{"type":"refused","reason":"bad_request","detail":"A line may have up to 32,768 bytes."}`]
}

test "64 blocks can be tried at once, and a line that's too long is told so" {
  with_server(() => {
    _ = join("ada")
    adds = List.filled_by(64, i => {
      add("house-{i}", 500 + 100 * (i % 8), 500 + 100 * (i / 8), 100, 100, 2)
    })

    line = try_edits(adds, seen: 1)
    shown = trials_in(send("ada", line))
    expect shown.map(it => (it.trial, it.floor_area.measured, it.breaches)) == [(1, 1_280_000, 0)]
    expect ask("ada", line.pad_end(32_768)) == "trial 2"

    expect_too_long(write_bytes("ada", "{line.pad_end(32_769)}\n", 10s))
    expect news_in(rejoin("ada")) == ["report 1", "trial 2 on 1"]
  })
}

test "so can the building that takes the most bytes to write" {
  with_server(() => {
    _ = join("ada")
    adds = List.filled_by(review.max_blocks, i => {
      name = "{i}".pad_start(32, 'n')
      widest = samples.block(name, -1_000_000, -1_000_000, 1_000_000, 1_000_000, 100)
      json.encode(BlockEdit.add(Block { ..widest, level: -100, roof: 1_000 }))
    })

    // Many clients write a space after each colon and comma.
    spaced = try_edits(adds, seen: 1).replace(":", ": ").replace(",", ", ")
    expect ask("ada", spaced) == "trial 1"
  })
}

type LineSize = Int where 100 <= it <= 70_000
type Tail = Int where 0 <= it <= 3

// The last `tail` bytes arrive later than the rest.
test "each line is answered, whatever its size and ending, and however it arrives" (
  drawn: LineSize,
  is_first: Bool,
  is_crlf: Bool,
  tail: Tail,
) {
  with_server(() => {
    for size in [drawn, 32_767, 32_768, 32_769] {
      if not is_first { _ = join("ada") }
      request = if is_first { greeting("ada") } else { withdraw }
      line = request.pad_end(size) + if is_crlf { "\r\n" } else { "\n" }

      var reply = write_bytes("ada", line[..line.size - tail], 1s)
      if reply.bytes().is_empty() { reply = write_bytes("ada", line[line.size - tail..], 1s) }
      if size > 32_768 {
        expect_too_long(reply)
      } else {
        expect not reply.is_closed()
        expect reply.bytes().contains(if is_first { "welcome" } else { "no_agreement" })
      }

      close("ada")
    }
  })
}

// Stops the server, and starts it on a port that's in use.
fn fail_to_listen(site_file: [u8]) {
  send_sigterm()
  write_file("slip.json", site_file)
  in_use = scenarios.peer_port(0)
  ended = run_command("--listen 127.0.0.1:{in_use} --site slip.json --data data")
  expect ended.exit_code == 1 and ended.stderr.contains("already in use")
}

test "a start that can't listen doesn't apply its site file, and one that can does" {
  with_agreed_house(() => {
    _ = ask("ada", try_third_floor)
    expect ask("keller", promise(1)) == "trial 2"

    slip = site_file_where(it => it.limits.distance = 40)
    fail_to_listen(slip)
    start([])
    kept = rejoin("ada")
    expect news_in(kept) == ["report 3", "trial 2 on 3"]
    expect reports_in(kept)[0].agreements == [kellers(3, none)]
    expect trials_in(kept)[0].promised == ["keller"]

    write_file("site.json", slip)
    start([])
    ended = rejoin("ada")
    expect news_in(ended) == ["report 4"] and reports_in(ended)[0].agreements == [kellers(3, 4)]
  })
}

test "someone who connects while a new site file is being saved is sent nothing from before" {
  with_agreed_house(() => {
    _ = ask("ada", try_third_floor)
    send_sigterm()
    write_file("site.json", site_file_where(it => it.limits.distance = 40))
    set_disk_fault(:slow(500ms))
    since = checkpoint()
    start([])
    expect not since.output().contains("listening")

    lines = rejoin("ada")
    expect lines.contains(`"distance":40}`) and news_in(lines) == ["report 4"]
  })
}

test "whatever fails in a start, nobody is let in on the old site file" {
  with_agreed_house(() => {
    write_file("site.json", site_file_where(it => it.limits.distance = 40))
    heard = simulate(() => {
      start([])
      rejoin("ada")
    })

    expect not heard.contains(`"revision":3`) and not heard.contains(`"distance":400`)
    start([])
    expect news_in(rejoin("otto")) == ["report 4"]
  })
}

test "promises count toward a neighbor's 60 requests a minute" {
  with_agreed_house(() => {
    _ = ask("ada", try_edits([reshape_house("y", 1000)], seen: 3))
    replies = send("rossi", "{promise(1)}\n".repeat(61).trim_end())
    expect replies.count("accepted") == 60 and replies.count("try_later") == 1
  })
}

test "a first start that can't listen begins no meeting, and two servers can't share one" {
  with_server(() => {
    send_sigterm()
    write_file("slip.json", site_file_where(it => it.limits.distance = 40))
    in_use = scenarios.peer_port(0)
    expect run_command("--listen 127.0.0.1:{in_use} --site slip.json --data new").exit_code == 1

    start(["--listen", "127.0.0.1:8090", "--site", "site.json", "--data", "new"])
    lines = join("ada")
    expect news_in(lines) == ["report 1"]
    expect lines.contains(`{"side":0,"limit":400,"verdict":"ok","too_close":[]}`)
    expect run_command("--listen 127.0.0.1:8091 --site site.json --data new").exit_code == 3
  })
}
