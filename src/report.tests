import ./samples { block, hillside }

fn report_on(blocks: [Block]) -> Report {
  var review = Review.new(hillside())
  for it in blocks { review.add("ada", it) }
  measure(review)
}

// The ground is level with floor 0 at y = 1000, and falls 1 in 10 to the south.
test "a block that moves downhill gets higher, and a millimeter too much is a breach" {
  tower = Block { ..block("tower", 500, 1000, 500, 500, 3), roof: 50 }
  for (y, measured, verdict) in [(1000, 950, Verdict.ok), (500, 1000, :ok), (499, 1001, :breach)] {
    report = report_on([Block { ..tower, y }])
    expect report.heights == [HeightFinding { block: "tower", measured, limit: 1000, verdict }]
    expect report.breaches == Int(verdict is :breach)
  }
}

test "a block on an upper level is measured from the ground" {
  report = report_on([Block { ..block("attic", 500, 1000, 500, 500, 1), level: 3 }])
  expect report.heights[0].measured == 1200
}

test "the floor area may reach the limit, but not pass it by a square centimeter" {
  house = block("house", 500, 500, 1500, 1000, 2)
  within = report_on([house, block("core", 600, 600, 300, 300, 2)])
  expect within.floor_area.measured == 3_000_000 and within.breaches == 0

  over = report_on([house, block("post", 2000, 500, 1, 1, 1)])
  expect over.floor_area.measured == 3_000_001 and over.floor_area.verdict is :breach
  expect over.breaches == 1
}
