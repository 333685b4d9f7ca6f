import ../samples { block }

test "reverting puts the blocks back in their order, and only those that differ count as changed" {
  var review = with_house()
  review.add("ada", block("barn", 2000, 500, 200, 200, 1))
  (blocks, change) = (review.blocks(), review.next_change("otto"))
  edits: List<BlockEdit> =
    each([removal("house"), shed_at(1500)], [reshaping("house", Reshaping { roof: 1 })])
  review = review.after(edits)

  review.revert("otto", change)
  expect review.revision == 5 and review.blocks() == blocks
  expect review.remove("ada", 4, "house") fails :stale
  review.remove("ada", 3, "barn")
  review.remove("otto", 2, "house")
}

test "a block that's brought back keeps its history, including its removal" {
  var review = with_house()
  review.reshape("otto", 2, "house", Reshaping { x: 600 })
  (remover, must_have_seen): (Name, Int) = each(("ada", 3), ("otto", 4))
  change = review.next_change(remover)
  review.remove(remover, 3, "house")

  review.revert("ada", change)
  expect review.remove("ada", must_have_seen - 1, "house") fails :stale
  review.remove("ada", must_have_seen, "house")
}

test "reverting doesn't revive the agreement that the change ended" {
  var review = with_agreement()
  change = review.next_change("ada")
  review.reshape("ada", 3, "house", Reshaping { roof: 1 })
  review.revert("ada", change)
  expect review.agreements[0].lapsed_at == 4
  expect review.agree("keller", each(3, 4)) fails :stale
  review.agree("keller", 5)
}

test "reverting ends an agreement just if it brings back something closer, or in the garden" {
  (x, lapsed_at): (Int, Int?) = each((199, some(7)), (-900, some(7)), (200, none), (4500, none))
  var review = with_house()
  review.reshape("ada", 2, "house", Reshaping { x: 200 })
  review.add_shed(x)
  change = review.next_change("ada")
  review.remove("ada", 4, "shed")
  review.agree("keller", 5)

  review.revert("ada", change)
  expect review.agreements[0].lapsed_at == lapsed_at
}
