test "a point's distance is to the nearest part of a segment, rounded down" {
  slanted = segment(0, 0, 400, 300)
  expect slanted.distance_to(Point { x: 0, y: 500 }) == 400
  expect slanted.distance_to(Point { x: 1, y: 500 }) == 399  // It's 399.4.
  expect slanted.distance_to(Point { x: -30, y: -40 }) == 50
  expect slanted.distance_to(Point { x: 400, y: 310 }) == 10

  far = 1_000_000
  expect segment(-far, -far, far, far).distance_to(Point { x: -far, y: far }) == 1_414_213
}

test "a rectangle's distance is the least that a walk along the line finds" (
  ends: [Small; 4],
  x: Small,
  y: Small,
  width: Span,
  depth: Span,
) {
  var least = F64.infinity()
  for step in 0..=1000 {
    at_x = F64(ends[0]) + F64(ends[2] - ends[0]) * F64(step) / 1000.0
    at_y = F64(ends[1]) + F64(ends[3] - ends[1]) * F64(step) / 1000.0
    across = max(max(F64(x) - at_x, at_x - F64(x + width)), 0.0)
    along = max(max(F64(y) - at_y, at_y - F64(y + depth)), 0.0)
    least = min(least, (across * across + along * along).sqrt())
  }

  // The walk can miss the nearest spot by half a step, which is under 0.02.
  line = segment(ends[0], ends[1], ends[2], ends[3])
  measured = F64(rect(x, y, x + width, y + depth).distance_to(line))
  expect measured - 1e-9 <= least < measured + 1.02
}
