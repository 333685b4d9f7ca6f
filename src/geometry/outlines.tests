import ../samples { grown, points_at }

test "an outline may be concave, but mustn't cross or touch itself" {
  expect is_simple(points_at([(0, 0), (4, 0), (0, 3)]))
  expect is_simple(points_at([(0, 0), (0, 4), (2, 1), (4, 4), (4, 0), (2, 0)]))

  expect not is_simple([])
  expect not is_simple(points_at([(0, 0), (4, 0), (2, 0)]))
  expect not is_simple(points_at([(0, 0), (4, 4), (4, 0), (0, 4)]))
  expect not is_simple(points_at([(0, 0), (4, 0), (4, 4), (0, 0)]))
  expect not is_simple(points_at([(0, 0), (4, 0), (4, 4), (2, 0), (0, 4)]))
}

test "a rectangle is enclosed only if no part of it is outside" {
  notched = points_at([(0, 0), (10, 0), (10, 10), (6, 10), (6, 4), (4, 4), (4, 10), (0, 10)])
  for outline in [notched, notched.reversed()] {
    expect encloses(outline, rect(0, 0, 10, 4))
    expect encloses(outline, rect(1, 2, 3, 6))       // Its center is level with two corners.
    expect not encloses(outline, rect(1, 5, 9, 6))   // All four of its corners are inside.
    expect not encloses(outline, rect(4, 4, 6, 10))  // It fills the notch.
    expect not encloses(outline, rect(-5, -5, 15, 15))
    expect not encloses(outline, rect(-5, 2, -1, 6))
  }
}

type Short = Int where 1 <= it <= 5

test "a rectangle is enclosed exactly if the outline covers all of its area" (
  corners: [(Small, Small); 8],
  width: Short,
  depth: Short,
) {
  outline = grown(
    points_at([(-12, -12), (12, -12), (0, 12)]),
    corners.map(it => Point { x: it.0, y: it.1 }),
  )
  for x in -13..=12 {
    for y in -13..=12 {
      placed = rect(x, y, x + width, y + depth)
      is_covered = area_of(part_under(placed, outline)) > F64(placed.area()) - 1e-9
      expect encloses(outline, placed) == is_covered
      expect encloses(outline.reversed(), placed) == is_covered
    }
  }
}
