fn outline_of(corners: [(Int, Int)]) -> List<Point> { corners.map(((x, y)) => Point { x, y }) }

fn segment(x0: Int, y0: Int, x1: Int, y1: Int) -> Segment {
  Segment { from: Point { x: x0, y: y0 }, to: Point { x: x1, y: y1 } }
}

test "a point's distance is to the nearest part of a segment, rounded down" {
  slanted = segment(0, 0, 400, 300)
  expect slanted.distance_to(Point { x: 0, y: 500 }) == 400
  expect slanted.distance_to(Point { x: 1, y: 500 }) == 399  // It's 399.4.
  expect slanted.distance_to(Point { x: -30, y: -40 }) == 50
  expect slanted.distance_to(Point { x: 400, y: 310 }) == 10

  far = 1_000_000
  expect segment(-far, -far, far, far).distance_to(Point { x: -far, y: far }) == 1_414_213
}

test "an outline may be concave, but mustn't cross or touch itself" {
  expect is_simple(outline_of([(0, 0), (4, 0), (0, 3)]))
  expect is_simple(outline_of([(0, 0), (0, 4), (2, 1), (4, 4), (4, 0), (2, 0)]))

  expect not is_simple([])
  expect not is_simple(outline_of([(0, 0), (4, 0), (2, 0)]))
  expect not is_simple(outline_of([(0, 0), (4, 4), (4, 0), (0, 4)]))
  expect not is_simple(outline_of([(0, 0), (4, 0), (4, 4), (0, 0)]))
  expect not is_simple(outline_of([(0, 0), (4, 0), (4, 4), (2, 0), (0, 4)]))
}

fn rect(west: Int, south: Int, east: Int, north: Int) -> Rect { Rect { west, south, east, north } }

test "a rectangle is enclosed only if no part of it is outside" {
  notched = outline_of([(0, 0), (10, 0), (10, 10), (6, 10), (6, 4), (4, 4), (4, 10), (0, 10)])
  for outline in [notched, notched.reversed()] {
    expect encloses(outline, rect(0, 0, 10, 4))
    expect encloses(outline, rect(1, 2, 3, 6))       // Its center is level with two corners.
    expect not encloses(outline, rect(1, 5, 9, 6))   // All four of its corners are inside.
    expect not encloses(outline, rect(4, 4, 6, 10))  // It fills the notch.
    expect not encloses(outline, rect(-5, -5, 15, 15))
    expect not encloses(outline, rect(-5, 2, -1, 6))
  }
}

type Small = Int where -12 <= it <= 12
type Span = Int where 1 <= it <= 12

test "a rectangle's distance is the least that a walk along the line finds" (
  ends: [Small; 4],
  x: Small,
  y: Small,
  width: Span,
  depth: Span,
) {
  var least = F64.infinity()
  for step in 0..=1000 {
    at_x = F64(ends[0]) + F64(ends[2] - ends[0]) * F64(step) / 1000.0
    at_y = F64(ends[1]) + F64(ends[3] - ends[1]) * F64(step) / 1000.0
    across = max(max(F64(x) - at_x, at_x - F64(x + width)), 0.0)
    along = max(max(F64(y) - at_y, at_y - F64(y + depth)), 0.0)
    least = min(least, (across * across + along * along).sqrt())
  }

  // The walk can miss the nearest spot by half a step, which is under 0.02.
  line = segment(ends[0], ends[1], ends[2], ends[3])
  measured = F64(rect(x, y, x + width, y + depth).distance_to(line))
  expect measured - 1e-9 <= least < measured + 1.02
}

// The part of an outline on which `depth` isn't negative.
fn clipped(outline: [(F64, F64)], depth: fn(F64, F64) -> F64) -> List<(F64, F64)> {
  var kept = List<(F64, F64)>()
  for i, from in outline {
    to = outline[(i + 1) % outline.size]
    (at_from, at_to) = (depth(from.0, from.1), depth(to.0, to.1))
    if at_from >= 0.0 { kept.push(from) }
    if at_from * at_to < 0.0 {
      share = at_from / (at_from - at_to)
      kept.push((from.0 + share * (to.0 - from.0), from.1 + share * (to.1 - from.1)))
    }
  }

  kept
}

fn shared_area(outline: [Point], with_rect: Rect) -> F64 {
  var part = outline.map(it => (F64(it.x), F64(it.y))), doubled = 0.0
  part = clipped(part, (x, _) => x - F64(with_rect.west))
  part = clipped(part, (x, _) => F64(with_rect.east) - x)
  part = clipped(part, (_, y) => y - F64(with_rect.south))
  part = clipped(part, (_, y) => F64(with_rect.north) - y)
  for i, from in part {
    to = part[(i + 1) % part.size]
    doubled += from.0 * to.1 - to.0 * from.1
  }

  doubled.abs() / 2.0
}

type Short = Int where 1 <= it <= 5

test "a rectangle is enclosed exactly if the outline covers all of its area" (
  corners: [(Small, Small); 8],
  width: Short,
  depth: Short,
) {
  // Few lists of corners are simple, so this leaves out each corner that would spoil it.
  var outline = outline_of([(-12, -12), (12, -12), (0, 12)])
  for i, corner in outline_of(corners.map(it => (Int(it.0), Int(it.1)))) {
    at = i * 5 % outline.size
    outline.insert(at, corner)
    if not is_simple(outline) { outline.remove(at) }
  }

  for x in -13..=12 {
    for y in -13..=12 {
      placed = rect(x, y, x + width, y + depth)
      is_covered = shared_area(outline, placed) > F64(placed.area()) - 1e-9
      expect encloses(outline, placed) == is_covered
      expect encloses(outline.reversed(), placed) == is_covered
    }
  }
}
