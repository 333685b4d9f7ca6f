import ./protocol { Agree, TryEdits, Undo }
import ./samples { block, hillside, with_rossi_around_keller }

fn opened() -> State {
  var state = State {}
  state.open(hillside())
  state
}

fn add_shed(edit state: State, name: Name) {
  _ = state.answer(:add(block(name, 500, 500, 100, 100, 1)), "ada")
}

fn is_allowed(before: State, after: State) -> Bool {
  var tx = saved_state.fake_tx("", Moment.epoch())
  saved_state.run_rules(before, after, edit tx)
  tx.broken_rule is none
}

test "a revision's number can't be given to another design, or go back" {
  var one = opened(), other = opened()
  add_shed(edit one, "one")
  add_shed(edit other, "other")
  expect is_allowed(opened(), one) and is_allowed(one, one)
  expect not is_allowed(one, other)
  expect not is_allowed(one, opened())
}

fn try_shed(edit state: State, name: Name) {
  shed = block(name, 500, 500, 100, 100, 1)
  _ = state.answer(:try_edits(TryEdits { seen: 1, edits: [:add(shed)] }), "ada")
}

test "a trial's number can't be given to another trial, outlast its revision, or go back" {
  var one = opened(), other = opened()
  try_shed(edit one, "one")
  try_shed(edit other, "other")
  expect is_allowed(opened(), one) and is_allowed(one, one)
  expect not is_allowed(one, other)
  expect not is_allowed(one, opened())

  var revised = copy one
  if edit revised.latest is some(review) { review.add("ada", block("barn", 900, 500, 9, 9, 1)) }
  expect not is_allowed(one, revised)
}

test "a client skips to the latest report only once it's more than 64 behind" {
  var state = opened()
  for i in 0..64 { add_shed(edit state, "shed-{i}") }
  expect state.reports.size() == 64
  expect state.report_after(1, "ada").revision == 2
  expect state.report_after(0, "ada").revision == 65
}

fn undo(edit state: State, seen: Int) { _ = state.answer(:undo(Undo { seen }), "ada") }

test "a meeting that was saved without a history has nothing to undo" {
  var state = opened()
  add_shed(edit state, "shed")
  state.history = State.new().history
  expect state.history.changes.size() == 0 and state.history.changed_at == 0
  expect undo(edit state, 1) fails :stale
  expect undo(edit state, 2) fails :nothing_to_undo
}

test "a meeting that was saved with the wrong neighbor on a side carries on once that's corrected" {
  var state = State.new()
  state.open(with_rossi_around_keller("rossi"))
  _ = state.answer(:add(block("house", 200, 500, 1000, 800, 2)), "ada")
  _ = state.answer(:agree(Agree { seen: 2 }), "rossi")

  state.open(with_rossi_around_keller("keller"))
  corrected = state.report_after(3, "ada")
  expect corrected.revision == 4 and corrected.findings().agreements[0].lapsed_at == 4
  expect corrected.findings().distances[3].verdict is :breach

  _ = state.answer(:agree(Agree { seen: 4 }), "keller")
  expect state.report_after(4, "ada").findings().distances[3].verdict is :agreed
}
