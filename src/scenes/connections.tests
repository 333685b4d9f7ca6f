// Joining, keeping up, and the limits on a neighbor.
import server/scenarios { close, wait, write_bytes }
import ./harness {
  ask, join, join_all, join_at_once, receive, reports_in, send, with_agreed_house, with_server,
}
import ./requests { add_house, greeting, promise, reshape_house, try_edits, withdraw }

with scenarios

test "a token gives its holder the role that the site file says" {
  with_server(() => {
    for (person, role) in [("ada", "architect"), ("otto", "officer"), ("keller", "neighbor")] {
      expect join(person).contains("\"name\":\"{person}\",\"role\":\"{role}\"")
    }

    expect send("keller", add_house).contains(`"reason":"not_allowed"`)
    expect send("otto", add_house).contains(`"type":"accepted"`)
  })
}

test "anyone else is told nothing, and is disconnected" {
  with_server(() => {
    first_line = each(greeting("nobody"), greeting("stranger"), add_house)
    reply = write_bytes("visitor", "{first_line}\n{add_house}\n", 1s)
    expect reply.is_closed()
    expect reply.bytes().utf8_lossy().trim_end()
      == `{"type":"refused","reason":"not_joined","detail":"Begin by joining with your token."}`
  })
}

// ## Quiet and slow clients

test "someone who only watches stays connected through a long pause" {
  with_server(() => {
    _ = join("keller")
    wait(2h)
    _ = join("ada")
    _ = send("ada", add_house)
    expect reports_in(receive("keller")).map(it => it.revision) == [2]
  })
}

test "someone who stops reading holds nobody up, and catches up afterward" {
  with_server(() => {
    join_all(["ada", "keller"])
    _ = send("ada", add_house)
    for y in 1..=400 {
      expect send("ada", reshape_house("y", y, seen: 2)).contains("accepted")
    }

    revisions = reports_in(receive("keller")).map(it => it.revision)
    expect revisions.is_sorted() and revisions.last() == 402 and revisions.size < 401
  })
}

test "someone who leaves the server waiting a minute to send is disconnected" {
  with_server(() => {
    join_all(["ada", "keller"])
    _ = send("ada", add_house)
    _ = send("ada", List.filled_by(100, y => reshape_house("y", y, seen: 2)).join("\n"))

    (pause, is_closed) = each((50s, false), (70s, true))
    wait(pause)
    expect write_bytes("keller", "", 1s).is_closed() == is_closed
  })
}

// ## A neighbor's limits

test "a neighbor has 60 requests a minute on any connection, and the team has no limit" {
  with_server(() => {
    join_all(["ada", "keller", "meier"])
    burst = "{withdraw}\n".repeat(61).trim_end()
    replies = send("keller", burst)
    expect replies.count("no_agreement") == 60 and replies.count("try_later") == 1
    expect send("ada", burst).count("no_agreement") == 61
    expect send("meier", withdraw).contains("no_agreement")

    close("keller")
    _ = join("keller")
    expect send("keller", withdraw).contains("try_later")
    wait(2m)
    expect send("keller", withdraw).contains("no_agreement")
  })
}

test "promises count toward a neighbor's 60 requests a minute" {
  with_agreed_house(() => {
    _ = ask("ada", try_edits([reshape_house("y", 1000)], seen: 3))
    replies = send("rossi", "{promise(1)}\n".repeat(61).trim_end())
    expect replies.count("accepted") == 60 and replies.count("try_later") == 1
  })
}

type Few = Int where 0 <= it <= 20
type Ending = hangs_up | sends_too_much

// One person opens some connections at the same time, and then ends some of those that they have.
data Visit { is_kellers: Bool, opened: Few, ended: Few, ending: Ending }

test "each neighbor has 16 connections of their own, and gets back each one that ends" (
  visits: [Visit; 4],
) {
  with_server(() => {
    var open = Map<Text, List<Text>>()
    for i, visit in visits {
      person = if visit.is_kellers { "keller" } else { "meier" }
      edit held = open.get_or_insert(person, [])
      welcomed = join_at_once(person, "visit-{i}", visit.opened)
      expect welcomed.size == min(visit.opened, 16 - held.size)

      held.append(welcomed)
      for name in held.split_off(max(held.size - visit.ended, 0)) {
        match visit.ending {
          :hangs_up => close(name)
          :sends_too_much => expect write_bytes(name, "x".repeat(40_000), 10s).is_closed()
        }
      }

      wait(1s)
    }

    expect join_at_once("ada", "ada", 20).size == 20
  })
}
