import ../samples { grown, points_at }

test "ground that's inside both outlines, or is only touched, isn't covered" {
  ours = points_at([(0, 0), (30, 0), (30, 20), (0, 20)])
  theirs = points_at([(-20, 0), (3, 0), (3, 20), (-20, 20)])
  expect rect(-1, 5, 10, 10).covers_ground(theirs, ours)
  expect rect(-9, 5, -8, 6).covers_ground(theirs, ours)
  expect rect(-50, -50, 50, 50).covers_ground(theirs, ours)

  expect not rect(0, -5, 40, 25).covers_ground(theirs, ours)
  expect not rect(-25, 5, -20, 10).covers_ground(theirs, ours)
  expect not rect(-25, -5, -20, 0).covers_ground(theirs, ours)
  expect not rect(-50, -50, 50, 50).covers_ground(ours, ours.reversed())
}

test "the thinnest sliver counts, even on the largest plots" {
  far = 1_000_000
  ours = points_at([(-far, -far), (far, -far), (far - 1, far - 2)])
  theirs = points_at([(-far, -far), (far, -far), (far, far - 1)])

  // Their long sides part by less than a trillionth of a centimeter in the first one.
  expect rect(-far, -far, 1 - far, 1 - far).covers_ground(theirs, ours)
  expect not rect(-far, -far, 1 - far, 1 - far).covers_ground(ours, theirs)
  expect rect(-far, -far, 2 * far, 2 * far).covers_ground(theirs, ours)
}

// The area of `part` that's within the outline. It's added up over a fan of triangles, in which
// those that turn the other way count against the rest.
fn area_within(outline: [Point], part: [(F64, F64)]) -> F64 {
  var total = 0.0
  for i in 2..outline.size {
    triangle = [outline[0], outline[i - 1], outline[i]]
    turn = F64(Segment { from: triangle[0], to: triangle[1] }.leftward(triangle[2]).sign())
    var piece = copy part
    for side in edges(triangle) {
      Segment { from, to } = side
      piece = clipped(piece, (x, y) => {
        turn * (F64(to.x - from.x) * (y - F64(from.y)) - F64(to.y - from.y) * (x - F64(from.x)))
      })
    }

    total += turn * area_of(piece)
  }

  total.abs()
}

// With so few places, edges often meet at a corner or run along each other. And a piece of ground
// is then far larger than the model's rounding.
type Tiny = Int where -5 <= it <= 5

fn scaled(outline: [Point], factor: Int) -> List<Point> {
  outline.map(it => Point { x: factor * it.x, y: factor * it.y })
}

test "ground is covered exactly if some area is inside one outline and outside the other" (
  first: [(Tiny, Tiny); 6],
  second: [(Tiny, Tiny); 6],
  is_alike: Bool,
  width: Span,
  depth: Span,
) {
  one = grown(points_at([(-5, -5), (5, -5), (0, 5)]), first.map(it => Point { x: it.0, y: it.1 }))
  other = grown(
    if is_alike { one.reversed() } else { points_at([(5, 5), (5, -5), (-2, 1)]) },
    second.map(it => Point { x: it.0, y: it.1 }),
  )
  for (inside, outside) in [(one, other), (other, one)] {
    for x in -7..=5 {
      for y in -7..=5 {
        placed = rect(x, y, x + width, y + depth)
        part = part_under(placed, inside)
        is_covered = area_of(part) - area_within(outside, part) > 1e-9
        expect placed.covers_ground(inside, outside) == is_covered

        k = 117_647  // This puts the furthest wall about as far out as a block can reach.
        large = rect(k * x, k * y, k * placed.east, k * placed.north)
        expect large.covers_ground(scaled(inside, k), scaled(outside, k)) == is_covered
      }
    }
  }
}
