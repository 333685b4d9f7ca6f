import ../samples { block }

test "a neighbor can only agree to what they've seen, and changes elsewhere don't get in the way" {
  var review = with_house()
  review.reshape("ada", 2, "house", Reshaping { x: 300 })
  review.reshape("ada", 3, "house", Reshaping { x: 100 })
  review.add("ada", block("shed", 2000, 1700, 200, 200, 1))
  expect review.agree("keller", 3) fails :stale
  expect review.agree("keller", 6) fails :no_such_revision
  review.agree("keller", 4)
}

test "an agreement needs a neighbor with a close wall that's on the plot" {
  var review = with_agreement()
  expect review.agree(each("ada", "otto"), 3) fails :not_allowed
  expect review.agree("meier", 3) fails :nothing_close
  expect review.withdraw("meier") fails :no_agreement
  review.withdraw("keller")
  expect review.agreements.is_empty()

  review.reshape("ada", 4, "house", Reshaping { x: -1 })
  expect review.agree("keller", 5) fails :outside_plot
}

test "an agreement is a repeat if the footprints and tops beside the neighbor are the same" {
  var review = with_house()
  porch = block("porch", 300, 100, 200, 200, 1)
  review.add("ada", porch)
  review.reshape("ada", 3, "house", Reshaping { x: 200 })
  review.agree("keller", 4)

  // The house comes last now, with another name and other floors. The porch is there twice.
  review.remove("ada", 5, "house")
  review.add("ada", Block { ..porch, name: "twin" })
  review.add("ada", Block { ..block("hall", 200, 500, 1000, 800, 1), roof: 300 })
  review.add("ada", block("shed", 2000, 1700, 200, 200, 1))
  before = review
  review.agree("keller", 9)
  expect review == before

  match each(0..3) {
    0 => review.remove("ada", 9, "hall")
    1 => review.reshape("ada", 9, "hall", Reshaping { width: 999 })
    else => review.add("ada", block("closet", 200, 500, 100, 100, 1))
  }

  expect review.is_agreed_by("keller")
  review.agree("keller", 10)
  expect review.revision == 11 and review.agreements[0].agreed_at == 11
}
