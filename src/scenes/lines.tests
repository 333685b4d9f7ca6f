// Lines that are long, or that can't be read.
import json
import server/scenarios { close, write_bytes }
import ../building { Block }
import ../proposal { BlockEdit }
import ../review
import ../samples
import ./harness { ask, join, news_in, rejoin, reports_in, send, trials_in, with_server }
import ./requests { add, add_house, greeting, move_house, try_edits, withdraw }

with scenarios

test "a bad request is told what's wrong with it" {
  with_server(() => {
    _ = join("ada")
    expect send("ada", add("house", 500, 500, 0, 800, 2)).contains("width")
    expect send("ada", add_house).starts_with(`{"type":"accepted","revision":2}`)
  })
}

fn expect_too_long(reply: scenarios.Reply) {
  expect reply.is_closed()
  expect reply.bytes().utf8_lossy().lines()
    == [`{"type":"refused","reason":"bad_request","detail":"A line may have up to 32,768 bytes."}`]
}

test "a request may be 32,768 bytes long, and a longer one is the last that's answered" {
  with_server(() => {
    _ = join("ada")
    expect send("ada", add_house.pad_end(32_768)).starts_with(`{"type":"accepted","revision":2}`)

    expect_too_long(write_bytes("ada", "{move_house.pad_end(32_769)}\n{move_house}\n", 10s))
    expect reports_in(join("otto")).map(it => it.revision) == [2]
  })
}

test "so may a first line, and a longer one is refused without waiting for its end" {
  with_server(() => {
    line = greeting("ada")
    expect send("fits", line.pad_end(32_768)).starts_with(`{"type":"welcome"`)

    too_long = each("{line.pad_end(32_769)}\n", line.pad_end(40_000))
    expect_too_long(write_bytes("too-long", too_long, 10s))
  })
}

test "64 blocks can be tried at once, and a line that's too long is told so" {
  with_server(() => {
    _ = join("ada")
    adds = List.filled_by(64, i => {
      add("house-{i}", 500 + 100 * (i % 8), 500 + 100 * (i / 8), 100, 100, 2)
    })

    line = try_edits(adds, seen: 1)
    shown = trials_in(send("ada", line))
    expect shown.map(it => (it.trial, it.findings().floor_area.measured, it.findings().breaches))
      == [(1, 1_280_000, 0)]
    expect ask("ada", line.pad_end(32_768)) == "trial 2"

    expect_too_long(write_bytes("ada", "{line.pad_end(32_769)}\n", 10s))
    expect news_in(rejoin("ada")) == ["report 1", "trial 2 on 1"]
  })
}

test "so can the building that takes the most bytes to write" {
  with_server(() => {
    _ = join("ada")
    adds = List.filled_by(review.max_blocks, i => {
      name = "{i}".pad_start(32, 'n')
      widest = samples.block(name, -1_000_000, -1_000_000, 1_000_000, 1_000_000, 100)
      json.encode(BlockEdit.add(Block { ..widest, level: -100, roof: 1_000 }))
    })

    // Many clients write a space after each colon and comma.
    spaced = try_edits(adds, seen: 1).replace(":", ": ").replace(",", ", ")
    expect ask("ada", spaced) == "trial 1"
  })
}

type LineSize = Int where 100 <= it <= 70_000
type Tail = Int where 0 <= it <= 3

// The last `tail` bytes arrive later than the rest.
test "each line is answered, whatever its size and ending, and however it arrives" (
  drawn: LineSize,
  is_first: Bool,
  is_crlf: Bool,
  tail: Tail,
) {
  with_server(() => {
    for size in [drawn, 32_767, 32_768, 32_769] {
      if not is_first { _ = join("ada") }
      request = if is_first { greeting("ada") } else { withdraw }
      line = request.pad_end(size) + if is_crlf { "\r\n" } else { "\n" }

      var reply = write_bytes("ada", line[..line.size - tail], 1s)
      if reply.bytes().is_empty() { reply = write_bytes("ada", line[line.size - tail..], 1s) }
      if size > 32_768 {
        expect_too_long(reply)
      } else {
        expect not reply.is_closed()
        expect reply.bytes().contains(if is_first { "welcome" } else { "no_agreement" })
      }

      close("ada")
    }
  })
}
