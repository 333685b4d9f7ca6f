import ../samples { block }

test "edits apply in order, in one revision, and only the finished building can end an agreement" {
  review = with_agreement()
  next = review.after([
    reshaping("house", Reshaping { x: 100 }),
    shed_at(-900),
    reshaping("shed", Reshaping { x: 1500 }),
    reshaping("house", Reshaping { x: 300 }),
  ])
  expect next.blocks()
    == [block("house", 300, 500, 1000, 800, 2), block("shed", 1500, 600, 200, 200, 1)]
  expect next.revision == 4 and next.agreements == review.agreements

  last = each(shed_at(-900), reshaping("house", Reshaping { x: 199 }))
  expect review.after([last]).agreements[0].lapsed_at == 4
}

test "the first edit that would be refused gives the reason" {
  var review = with_house()
  review.reshape("otto", 2, "house", Reshaping { x: 600 })
  shed = shed_at(1500)
  expect review.propose("keller", 3, []) fails :not_allowed
  expect review.propose("ada", 3, []) fails :bad_request
  expect review.propose("ada", 2, [shed, shed, removal("house")]) fails :name_taken
  expect review.propose("ada", 2, [shed, removal("house"), shed]) fails :stale
  expect review.propose("ada", 3, [removal("house"), removal("house")]) fails :no_such_block
  expect review.propose("ada", each(0, 4), [shed, removal("shed")]) fails :no_such_revision
  expect review.propose("ada", 2, [shed, removal("shed")]).blocks == review.blocks()
}

test "the building can't have too many blocks, even between two edits" {
  var review = with_house()
  for i in 1..64 { review.add("ada", block("shed-{i}", 500, 500, 1, 1, 1)) }
  expect review.after([shed_at(1500), removal("house")]) fails :too_many_blocks
  expect review.after([removal("house"), shed_at(1500)]).placed.size == 64
}

test "the blocks that the edits name count as changed by whoever takes them, and no others do" {
  var review = with_house()
  review.add("ada", block("barn", 2000, 500, 200, 200, 1))
  as_it_was: List<BlockEdit> =
    each([reshaping("house", Reshaping {})], [removal("house"), :add(review.blocks()[0])])
  var next = review.after(as_it_was + [shed_at(1500)])
  expect next.remove("ada", 3, each("house", "shed")) fails :stale
  next.remove("ada", 3, "barn")

  // Otto has to have seen Ada's change, but not his own.
  expect next.remove("otto", 1, "house") fails :stale
  next.remove("otto", 2, "house")
  next.remove("otto", 1, "shed")
}
