import ../samples { block, hillside }

test "a reshaping changes only the fields that it names" {
  var review = with_house()
  review.reshape("otto", 2, "house", Reshaping { x: 600, width: 900 })
  expect review.blocks() == [block("house", 600, 500, 900, 800, 2)]
  review.reshape("otto", 3, "house", Reshaping { y: 1, depth: 2, level: 3, floors: 4, roof: 5 })
  expect review.blocks() == [Block { ..block("house", 600, 1, 900, 2, 4), level: 3, roof: 5 }]
  review.remove("ada", 4, "house")
  expect review.blocks().is_empty() and review.revision == 5
}

test "an edit can't overwrite somebody else's that it hasn't seen" {
  var review = with_house()
  review.add("otto", block("shed", 2000, 500, 200, 200, 1))
  review.reshape("ada", 2, "house", Reshaping { x: 510 })
  review.reshape("ada", 2, "house", Reshaping { x: 520 })
  expect review.reshape("otto", 4, "house", Reshaping { x: 900 }) fails :stale
  expect review.remove("otto", 4, "house") fails :stale
  expect review.remove("otto", each(0, 6), "house") fails :no_such_revision
  review.remove("otto", 5, "house")
}

test "nor can it once the editor has changed the block again, from another screen" {
  var review = with_house()
  review.reshape("otto", 2, "house", Reshaping { x: 900 })
  review.reshape("ada", 3, "house", Reshaping { roof: 50 })
  expect review.reshape("ada", 2, "house", Reshaping { x: 510 }) fails :stale
  expect review.remove("ada", 2, "house") fails :stale
  review.reshape("ada", 3, "house", Reshaping { x: 910 })
}

type Editor = Int where 0 <= it <= 2

data Edit { editor: Editor, is_of_shed: Bool, lag: Lag }

test "an edit is stale exactly if anyone else changed that block after the revision that it names" (
  edits: List<Edit>,
) {
  team: List<Name> = ["ada", "otto", "olga"]
  var review = Review.new(Site { ..hillside(), officers: team[1..] })
  var history = List<(Name, Name, Int)>()
  for name in ["house", "shed"] {
    review.add("ada", block(name, 500, 500, 100, 100, 1))
    history.push((name, "ada", review.revision))
  }

  for it in edits {
    by = team[it.editor]
    name: Name = if it.is_of_shed { "shed" } else { "house" }
    seen = max(1, review.revision - it.lag)
    var removed = copy review
    if history.any(((changed, editor, at)) => changed == name and editor != by and at > seen) {
      expect removed.remove(by, seen, name) fails :stale
      expect review.reshape(by, seen, name, Reshaping { x: 600 }) fails :stale
    } else {
      removed.remove(by, seen, name)
      review.reshape(by, seen, name, Reshaping { x: 600 })
      history.push((name, by, review.revision))
    }
  }
}

test "an edit needs a member of the team, and a block to work on" {
  var review = with_house()
  expect review.reshape("keller", 2, "house", Reshaping { x: 900 }) fails :not_allowed
  expect review.remove("keller", 2, "house") fails :not_allowed
  expect review.remove("ada", 2, "barn") fails :no_such_block

  for i in 1..64 { review.add("ada", block("shed-{i}", 500, 500, 1, 1, 1)) }
  expect review.add("ada", block("barn", 500, 500, 1, 1, 1)) fails :too_many_blocks
}
