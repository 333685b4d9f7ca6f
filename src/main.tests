// Starting the server. The scenes of a meeting are in scenes/.
import json
import server/scenarios { checkpoint, run_command, send_sigterm, set_disk_fault, start, write_file }
import ./samples
import ./scenes/harness {
  ask, join, kellers, news_in, rejoin, reports_in, send, site_file_where, tokens_for, trials_in,
  with_agreed_house, with_server,
}
import ./scenes/requests { add_house, promise, token_of, try_third_floor }

with scenarios

// ## The site file

test "a changed site file makes a new revision" {
  with_server(() => {
    write_file("site.json", site_file_where(it => it.limits.height = 900))
    start([])
    _ = join("ada")
    expect send("ada", add_house).starts_with(`{"type":"accepted","revision":3}`)
  })
}

test "the server doesn't start on a site file that has a slip" {
  with_server(() => {
    write_file("bad.json", site_file_where(it => it.officers = ["ada"]))
    ended = run_command("--listen 127.0.0.1:8091 --site bad.json --data other")
    expect ended.exit_code == 2 and ended.stderr.contains("ada is listed twice")
  })
}

test "nor on one that names a neighbor whose plot only touches the ends of that side" {
  with_server(() => {
    write_file("bad.json", json.encode(samples.with_rossi_around_keller("rossi")))
    ended = run_command("--listen 127.0.0.1:8091 --site bad.json --data other")
    expect ended.exit_code == 2 and ended.stderr.contains("side 3 doesn't run along rossi's plot")

    write_file("site.json", json.encode(samples.with_rossi_around_keller("keller")))
    start([])
    expect reports_in(join("ada")).map(it => it.revision) == [2]
  })
}

test "someone who connects while a new site file is being saved is sent nothing from before" {
  with_agreed_house(() => {
    _ = ask("ada", try_third_floor)
    send_sigterm()
    write_file("site.json", site_file_where(it => it.limits.distance = 40))
    set_disk_fault(:slow(500ms))
    since = checkpoint()
    start([])
    expect not since.output().contains("listening")

    lines = rejoin("ada")
    expect lines.contains(`"distance":40}`) and news_in(lines) == ["report 4"]
  })
}

test "whatever fails in a start, nobody is let in on the old site file" {
  with_agreed_house(() => {
    write_file("site.json", site_file_where(it => it.limits.distance = 40))
    heard = simulate(() => {
      start([])
      rejoin("ada")
    })

    expect not heard.contains(`"revision":3`) and not heard.contains(`"distance":400`)
    start([])
    expect news_in(rejoin("otto")) == ["report 4"]
  })
}

// ## A start that can't listen

// Stops the server, and starts it on a port that's in use.
fn fail_to_listen(site_file: [u8], folder: Str = "data") {
  send_sigterm()
  write_file("slip.json", site_file)
  in_use = scenarios.peer_port(0)
  ended = run_command("--listen 127.0.0.1:{in_use} --site slip.json --data {folder}")
  expect ended.exit_code == 1 and ended.stderr.contains("already in use")
}

test "a start that can't listen doesn't apply its site file, and one that can does" {
  with_agreed_house(() => {
    _ = ask("ada", try_third_floor)
    expect ask("keller", promise(1)) == "trial 2"

    slip = site_file_where(it => it.limits.distance = 40)
    fail_to_listen(slip)
    start([])
    kept = rejoin("ada")
    expect news_in(kept) == ["report 3", "trial 2 on 3"]
    expect reports_in(kept)[0].findings().agreements == [kellers(3, none)]
    expect trials_in(kept)[0].promised == ["keller"]

    write_file("site.json", slip)
    start([])
    ended = rejoin("ada")
    expect news_in(ended) == ["report 4"]
      and reports_in(ended)[0].findings().agreements == [kellers(3, 4)]
  })
}

test "a first start that can't listen begins no meeting, and two servers can't share one" {
  with_server(() => {
    fail_to_listen(site_file_where(it => it.limits.distance = 40), folder: "new")
    start(["--listen", "127.0.0.1:8090", "--site", "site.json", "--data", "new"])
    lines = join("ada")
    expect news_in(lines) == ["report 1"]
    expect lines.contains(`{"side":0,"limit":400,"verdict":"ok","too_close":[]}`)
    expect run_command("--listen 127.0.0.1:8091 --site site.json --data new").exit_code == 3
  })
}

// ## Tokens

// Restarts the server, and returns whom it says has no token.
fn warned_of(holders: [Str]) -> List<Text> {
  since = checkpoint()
  start([tokens_for(holders)])
  lines = since.log_lines()
  expect not (lines.join("\n") + since.output()).contains(token_of(""))
  lines.filter_map(line => line.strip_suffix(" has no token")?.words().last())
}

test "a start names each person who has no token, and goes on" {
  with_server(() => {
    expect warned_of(["ada", "otto", "kellr", "meier", "rossi"]) == ["keller"]
    expect join("ada").contains("welcome")
    expect warned_of(["ada", "keller"]) == ["otto", "meier", "rossi"]
    expect warned_of(["ada", "otto", "keller", "meier", "rossi"]) == []
  })
}

type Holder = rossi | ada | meier | kellr | keller | otto | stranger

test "whoever has the tokens, a start names just those who can't join, in the site file's order" (
  holders: List<Holder>,
) {
  with_server(() => {
    named = warned_of(Set.of([Holder.stranger] + holders).map(it => it.name))
    everyone: List<Text> = ["ada", "otto", "keller", "meier", "rossi"]
    expect named == everyone.filter(person => not join(person).contains("welcome"))
  })
}
