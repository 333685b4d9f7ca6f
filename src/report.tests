import ./samples { block, hillside }

fn found_on(blocks: [Block]) -> Findings {
  var review = Review.new(hillside())
  for it in blocks { review.add("ada", it) }
  findings_on(review)
}

// The ground is level with floor 0 at y = 1000, and falls 1 in 10 to the south.
test "a block that moves downhill gets higher, and a millimeter too much is a breach" {
  tower = Block { ..block("tower", 500, 1000, 500, 500, 3), roof: 50 }
  for (y, measured, verdict) in [(1000, 950, Verdict.ok), (500, 1000, :ok), (499, 1001, :breach)] {
    found = found_on([Block { ..tower, y }])
    expect found.heights == [HeightFinding { block: "tower", measured, limit: 1000, verdict }]
    expect found.breaches == Int(verdict is :breach)
  }
}

test "a block on an upper level is measured from the ground" {
  found = found_on([Block { ..block("attic", 500, 1000, 500, 500, 1), level: 3 }])
  expect found.heights[0].measured == 1200
}

test "the floor area may reach the limit, but not pass it by a square centimeter" {
  house = block("house", 500, 500, 1500, 1000, 2)
  within = found_on([house, block("core", 600, 600, 300, 300, 2)])
  expect within.floor_area.measured == 3_000_000 and within.breaches == 0

  over = found_on([house, block("post", 2000, 500, 1, 1, 1)])
  expect over.floor_area.measured == 3_000_001 and over.floor_area.verdict is :breach
  expect over.breaches == 1
}

test "each side has the distance to its nearest block" {
  found = found_on([block("house", 400, 500, 1000, 800, 2), block("shed", 399, 1400, 100, 100, 1)])

  // 1666.99 is rounded down.
  expect found.distances.map(it => it.measured else -1) == [500, 1666, 500, 399]
  expect found.distances.map(it => it.verdict) == [:ok, :ok, :ok, :breach]
  expect found.distances[3].neighbor == "keller" and found.distances[3].too_close == ["shed"]
  expect found.breaches == 1
}

// Meier's side leans east by 1 in 5, so these corners are 400.08 and 399.88 from it.
test "the distance to a slanted side is measured square to it" {
  expect found_on([block("house", 2192, 500, 500, 500, 1)]).distances[1].verdict is :ok
  expect found_on([block("house", 2192, 499, 500, 500, 1)]).distances[1].verdict is :breach
}

test "a block that's far from every side, but outside the plot, is a breach" {
  found = found_on([block("stray", -1500, 500, 500, 500, 1)])
  expect found.distances.all(it => it.verdict is :ok)
  expect found.outside_plot == ["stray"] and found.breaches == 1
}

test "an empty plot has no breach" {
  found = found_on([])
  expect found.breaches == 0 and found.distances.all(it => it.measured is none)
}

test "an agreement excuses the distance to that neighbor's side, and nothing else" {
  var review = Review.new(hillside())
  review.add("ada", block("corner", 100, 100, 1000, 1800, 4))
  expect findings_on(review).breaches == 5

  review.agree("keller", 2)
  found = findings_on(review)
  expect found.distances.map(it => it.verdict) == [:breach, :ok, :breach, :agreed]
  expect found.heights[0].verdict is :breach and found.floor_area.verdict is :breach
  expect found.breaches == 4
}
