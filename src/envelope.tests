fn solid(west: Int, south: Int, east: Int, north: Int, top: Int) -> Solid {
  Solid { footprint: Rect { west, south, east, north }, top }
}

fn along(x0: Int, y0: Int, x1: Int, y1: Int, width: Int, solids: [Solid]) -> Envelope {
  line = Segment { from: Point { x: x0, y: y0 }, to: Point { x: x1, y: y1 } }
  Envelope { strip: Strip { lines: [line], width }, solids }
}

test "a wall mustn't come closer, grow taller, get longer or slide along" {
  agreed = along(0, 0, 0, 2000, 400, [solid(200, 500, 1200, 1300, 600)])
  expect not agreed.allows(solid(199, 500, 1200, 1300, 600))
  expect not agreed.allows(solid(200, 500, 1200, 1300, 601))
  expect not agreed.allows(solid(200, 500, 1200, 1301, 600))
  expect not agreed.allows(solid(200, 499, 1200, 1299, 600))
  expect not agreed.allows(solid(300, 500, 1200, 1300, 601))  // It's further away, but taller.

  expect agreed.allows(solid(200, 500, 2500, 1300, 600))
  expect agreed.allows(solid(201, 600, 1200, 1200, 300))
  expect agreed.allows(solid(400, 0, 1200, 2000, 9000))
}

test "a tall block in one place doesn't excuse a low one's growing in another" {
  agreed = along(0, 0, 0, 2000, 400, [solid(100, 0, 500, 500, 900), solid(300, 500, 700, 900, 300)])
  expect not agreed.allows(solid(300, 500, 700, 900, 600))
  expect not agreed.allows(solid(200, 500, 700, 900, 300))
  expect agreed.allows(solid(300, 0, 700, 900, 300))  // The two cover this between them.
}

test "a gap between two wings mustn't be filled" {
  agreed = along(0, 0, 0, 2000, 400, [solid(100, 0, 900, 500, 600), solid(100, 600, 900, 900, 600)])
  expect not agreed.allows(solid(399, 500, 900, 600, 600))
}

test "a wall on the boundary may move back, but not over it" {
  agreed = along(0, 0, 0, 2000, 400, [solid(0, 500, 100, 900, 300)])
  expect agreed.allows(solid(200, 500, 300, 900, 300))
  expect not agreed.allows(solid(-1, 500, 100, 900, 300))
}

test "a shed may move back from a slanted side, along an axis or square to it" {
  leaning = along(0, 0, 1000, 5000, 400, [solid(300, 800, 500, 1000, 300)])
  expect leaning.allows(solid(400, 800, 600, 1000, 300))
  expect not leaning.allows(solid(300, 810, 500, 1010, 300))

  diagonal = along(0, 0, 3000, 3000, 400, [solid(1100, 800, 1300, 1000, 300)])
  expect diagonal.allows(solid(1150, 750, 1350, 950, 300))
  expect not diagonal.allows(solid(1150, 850, 1350, 1050, 300))
}

// ## Against models

type Small = Int where 0 <= it <= 8
type Span = Int where 1 <= it <= 5
data Drawn { x: Small, y: Small, width: Span, depth: Span, is_tall: Bool }

fn Drawn.solid(self) -> Solid { solid(@x, @y, @x + @width, @y + @depth, Int(@is_tall)) }

test "beside a long straight side, each row may only get further or lower" (
  before: List<Drawn>,
  now: Drawn,
) {
  is_no_worse = now.x >= 6 or every y in now.y..now.y + now.depth {
    before.any(
      was => was.y <= y < was.y + was.depth and was.x <= now.x and was.is_tall >= now.is_tall
    )
  }

  expect along(0, -50, 0, 50, 6, before.map(it => it.solid())).allows(now.solid()) == is_no_worse
}

fn gap(from_x: F64, from_y: F64, to: Rect) -> F64 {
  across = max(max(F64(to.west) - from_x, from_x - F64(to.east)), 0.0)
  ahead = max(max(F64(to.south) - from_y, from_y - F64(to.north)), 0.0)
  (across * across + ahead * ahead).sqrt()
}

// Walks along the line, and looks for a spot from which `now` is close, and closer than `was`.
fn comes_closer(line: Segment, width: Int, was: Rect, now: Rect) -> Bool {
  any step in 0..=40 {
    x = F64(line.from.x) + F64((line.to.x - line.from.x) * step) / 40.0
    y = F64(line.from.y) + F64((line.to.y - line.from.y) * step) / 40.0
    gap(x, y, now) < min(gap(x, y, was), F64(width)) - 1e-9
  }
}

test "nothing is allowed that's closer to any spot of a side, whichever way that runs" (
  from: (Small, Small),
  to: (Small, Small),
  drawn: Drawn,
) {
  if from == to { return }
  agreed = along(2 * from.0 - 2, 2 * from.1 - 2, 2 * to.0 - 2, 2 * to.1 - 2, 6, [drawn.solid()])
  was = drawn.solid().footprint
  for dx in -3..=3 {
    for dy in -3..=3 {
      for grown in 0..4 {
        now = solid(
          was.west + dx,
          was.south + dy,
          was.east + dx + grown % 2,
          was.north + dy + grown / 2,
          0,
        )
        if agreed.allows(now) {
          expect not comes_closer(agreed.strip.lines[0], 6, was, now.footprint)
        }
      }
    }
  }
}
