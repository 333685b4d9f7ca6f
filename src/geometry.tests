fn outline_of(corners: [(Int, Int)]) -> List<Point> { corners.map(((x, y)) => Point { x, y }) }

fn segment(x0: Int, y0: Int, x1: Int, y1: Int) -> Segment {
  Segment { from: Point { x: x0, y: y0 }, to: Point { x: x1, y: y1 } }
}

test "a point's distance is to the nearest part of a segment, rounded down" {
  slanted = segment(0, 0, 400, 300)
  expect slanted.distance_to(Point { x: 0, y: 500 }) == 400
  expect slanted.distance_to(Point { x: 1, y: 500 }) == 399  // It's 399.4.
  expect slanted.distance_to(Point { x: -30, y: -40 }) == 50
  expect slanted.distance_to(Point { x: 400, y: 310 }) == 10

  far = 1_000_000
  expect segment(-far, -far, far, far).distance_to(Point { x: -far, y: far }) == 1_414_213
}

test "an outline may be concave, but mustn't cross or touch itself" {
  expect is_simple(outline_of([(0, 0), (4, 0), (0, 3)]))
  expect is_simple(outline_of([(0, 0), (0, 4), (2, 1), (4, 4), (4, 0), (2, 0)]))

  expect not is_simple([])
  expect not is_simple(outline_of([(0, 0), (4, 0), (2, 0)]))
  expect not is_simple(outline_of([(0, 0), (4, 4), (4, 0), (0, 4)]))
  expect not is_simple(outline_of([(0, 0), (4, 0), (4, 4), (0, 0)]))
  expect not is_simple(outline_of([(0, 0), (4, 0), (4, 4), (2, 0), (0, 4)]))
}
