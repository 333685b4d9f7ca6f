import ./samples { grown, points_at }

fn segment(x0: Int, y0: Int, x1: Int, y1: Int) -> Segment {
  Segment { from: Point { x: x0, y: y0 }, to: Point { x: x1, y: y1 } }
}

test "a point's distance is to the nearest part of a segment, rounded down" {
  slanted = segment(0, 0, 400, 300)
  expect slanted.distance_to(Point { x: 0, y: 500 }) == 400
  expect slanted.distance_to(Point { x: 1, y: 500 }) == 399  // It's 399.4.
  expect slanted.distance_to(Point { x: -30, y: -40 }) == 50
  expect slanted.distance_to(Point { x: 400, y: 310 }) == 10

  far = 1_000_000
  expect segment(-far, -far, far, far).distance_to(Point { x: -far, y: far }) == 1_414_213
}

test "an outline may be concave, but mustn't cross or touch itself" {
  expect is_simple(points_at([(0, 0), (4, 0), (0, 3)]))
  expect is_simple(points_at([(0, 0), (0, 4), (2, 1), (4, 4), (4, 0), (2, 0)]))

  expect not is_simple([])
  expect not is_simple(points_at([(0, 0), (4, 0), (2, 0)]))
  expect not is_simple(points_at([(0, 0), (4, 4), (4, 0), (0, 4)]))
  expect not is_simple(points_at([(0, 0), (4, 0), (4, 4), (0, 0)]))
  expect not is_simple(points_at([(0, 0), (4, 0), (4, 4), (2, 0), (0, 4)]))
}

fn rect(west: Int, south: Int, east: Int, north: Int) -> Rect { Rect { west, south, east, north } }

test "a rectangle is enclosed only if no part of it is outside" {
  notched = points_at([(0, 0), (10, 0), (10, 10), (6, 10), (6, 4), (4, 4), (4, 10), (0, 10)])
  for outline in [notched, notched.reversed()] {
    expect encloses(outline, rect(0, 0, 10, 4))
    expect encloses(outline, rect(1, 2, 3, 6))       // Its center is level with two corners.
    expect not encloses(outline, rect(1, 5, 9, 6))   // All four of its corners are inside.
    expect not encloses(outline, rect(4, 4, 6, 10))  // It fills the notch.
    expect not encloses(outline, rect(-5, -5, 15, 15))
    expect not encloses(outline, rect(-5, 2, -1, 6))
  }
}

type Small = Int where -12 <= it <= 12
type Span = Int where 1 <= it <= 12

test "a rectangle's distance is the least that a walk along the line finds" (
  ends: [Small; 4],
  x: Small,
  y: Small,
  width: Span,
  depth: Span,
) {
  var least = F64.infinity()
  for step in 0..=1000 {
    at_x = F64(ends[0]) + F64(ends[2] - ends[0]) * F64(step) / 1000.0
    at_y = F64(ends[1]) + F64(ends[3] - ends[1]) * F64(step) / 1000.0
    across = max(max(F64(x) - at_x, at_x - F64(x + width)), 0.0)
    along = max(max(F64(y) - at_y, at_y - F64(y + depth)), 0.0)
    least = min(least, (across * across + along * along).sqrt())
  }

  // The walk can miss the nearest spot by half a step, which is under 0.02.
  line = segment(ends[0], ends[1], ends[2], ends[3])
  measured = F64(rect(x, y, x + width, y + depth).distance_to(line))
  expect measured - 1e-9 <= least < measured + 1.02
}

// The part of an outline on which `depth` isn't negative.
fn clipped(outline: [(F64, F64)], depth: fn(F64, F64) -> F64) -> List<(F64, F64)> {
  var kept = List<(F64, F64)>()
  for i, from in outline {
    to = outline[(i + 1) % outline.size]
    (at_from, at_to) = (depth(from.0, from.1), depth(to.0, to.1))
    if at_from >= 0.0 { kept.push(from) }
    if at_from * at_to < 0.0 {
      share = at_from / (at_from - at_to)
      kept.push((from.0 + share * (to.0 - from.0), from.1 + share * (to.1 - from.1)))
    }
  }

  kept
}

fn part_under(cover: Rect, outline: [Point]) -> List<(F64, F64)> {
  var part = outline.map(it => (F64(it.x), F64(it.y)))
  part = clipped(part, (x, _) => x - F64(cover.west))
  part = clipped(part, (x, _) => F64(cover.east) - x)
  part = clipped(part, (_, y) => y - F64(cover.south))
  clipped(part, (_, y) => F64(cover.north) - y)
}

fn area_of(part: [(F64, F64)]) -> F64 {
  var doubled = 0.0
  for i, from in part {
    to = part[(i + 1) % part.size]
    doubled += from.0 * to.1 - to.0 * from.1
  }

  doubled.abs() / 2.0
}

type Short = Int where 1 <= it <= 5

test "a rectangle is enclosed exactly if the outline covers all of its area" (
  corners: [(Small, Small); 8],
  width: Short,
  depth: Short,
) {
  outline = grown(
    points_at([(-12, -12), (12, -12), (0, 12)]),
    corners.map(it => Point { x: it.0, y: it.1 }),
  )
  for x in -13..=12 {
    for y in -13..=12 {
      placed = rect(x, y, x + width, y + depth)
      is_covered = area_of(part_under(placed, outline)) > F64(placed.area()) - 1e-9
      expect encloses(outline, placed) == is_covered
      expect encloses(outline.reversed(), placed) == is_covered
    }
  }
}

// ## Between two outlines

test "ground that's inside both outlines, or is only touched, isn't covered" {
  ours = points_at([(0, 0), (30, 0), (30, 20), (0, 20)])
  theirs = points_at([(-20, 0), (3, 0), (3, 20), (-20, 20)])
  expect rect(-1, 5, 10, 10).covers_ground(theirs, ours)
  expect rect(-9, 5, -8, 6).covers_ground(theirs, ours)
  expect rect(-50, -50, 50, 50).covers_ground(theirs, ours)

  expect not rect(0, -5, 40, 25).covers_ground(theirs, ours)
  expect not rect(-25, 5, -20, 10).covers_ground(theirs, ours)
  expect not rect(-25, -5, -20, 0).covers_ground(theirs, ours)
  expect not rect(-50, -50, 50, 50).covers_ground(ours, ours.reversed())
}

test "the thinnest sliver counts, even on the largest plots" {
  far = 1_000_000
  ours = points_at([(-far, -far), (far, -far), (far - 1, far - 2)])
  theirs = points_at([(-far, -far), (far, -far), (far, far - 1)])

  // Their long sides part by less than a trillionth of a centimeter in the first one.
  expect rect(-far, -far, 1 - far, 1 - far).covers_ground(theirs, ours)
  expect not rect(-far, -far, 1 - far, 1 - far).covers_ground(ours, theirs)
  expect rect(-far, -far, 2 * far, 2 * far).covers_ground(theirs, ours)
}

// The area of `part` that's within the outline. It's added up over a fan of triangles, in which
// those that turn the other way count against the rest.
fn area_within(outline: [Point], part: [(F64, F64)]) -> F64 {
  var total = 0.0
  for i in 2..outline.size {
    triangle = [outline[0], outline[i - 1], outline[i]]
    turn = F64(Segment { from: triangle[0], to: triangle[1] }.leftward(triangle[2]).sign())
    var piece = copy part
    for side in edges(triangle) {
      Segment { from, to } = side
      piece = clipped(piece, (x, y) => {
        turn * (F64(to.x - from.x) * (y - F64(from.y)) - F64(to.y - from.y) * (x - F64(from.x)))
      })
    }

    total += turn * area_of(piece)
  }

  total.abs()
}

// With so few places, edges often meet at a corner or run along each other. And a piece of ground
// is then far larger than the model's rounding.
type Tiny = Int where -5 <= it <= 5

fn scaled(outline: [Point], factor: Int) -> List<Point> {
  outline.map(it => Point { x: factor * it.x, y: factor * it.y })
}

test "ground is covered exactly if some area is inside one outline and outside the other" (
  first: [(Tiny, Tiny); 6],
  second: [(Tiny, Tiny); 6],
  is_alike: Bool,
  width: Span,
  depth: Span,
) {
  one = grown(points_at([(-5, -5), (5, -5), (0, 5)]), first.map(it => Point { x: it.0, y: it.1 }))
  other = grown(
    if is_alike { one.reversed() } else { points_at([(5, 5), (5, -5), (-2, 1)]) },
    second.map(it => Point { x: it.0, y: it.1 }),
  )
  for (inside, outside) in [(one, other), (other, one)] {
    for x in -7..=5 {
      for y in -7..=5 {
        placed = rect(x, y, x + width, y + depth)
        part = part_under(placed, inside)
        is_covered = area_of(part) - area_within(outside, part) > 1e-9
        expect placed.covers_ground(inside, outside) == is_covered

        k = 117_647  // This puts the furthest wall about as far out as a block can reach.
        large = rect(k * x, k * y, k * placed.east, k * placed.north)
        expect large.covers_ground(scaled(inside, k), scaled(outside, k)) == is_covered
      }
    }
  }
}
