import ./samples { solid }

fn along(x0: Int, y0: Int, x1: Int, y1: Int, width: Int, solids: [Solid]) -> Envelope {
  line = Segment { from: Point { x: x0, y: y0 }, to: Point { x: x1, y: y1 } }
  Envelope { strip: Strip { lines: [line], width }, solids }
}

test "a wall mustn't come closer, grow taller, get longer or slide along" {
  agreed = along(0, 0, 0, 2000, 400, [solid(200, 500, 1200, 1300, 600)])
  expect not agreed.allows(solid(199, 500, 1200, 1300, 600))
  expect not agreed.allows(solid(200, 500, 1200, 1300, 601))
  expect not agreed.allows(solid(200, 500, 1200, 1301, 600))
  expect not agreed.allows(solid(200, 499, 1200, 1299, 600))
  expect not agreed.allows(solid(300, 500, 1200, 1300, 601))  // It's further away, but taller.

  expect agreed.allows(solid(200, 500, 2500, 1300, 600))
  expect agreed.allows(solid(201, 600, 1200, 1200, 300))
  expect agreed.allows(solid(400, 0, 1200, 2000, 9000))
}

test "a tall block in one place doesn't excuse a low one's growing in another" {
  agreed = along(0, 0, 0, 2000, 400, [solid(100, 0, 500, 500, 900), solid(300, 500, 700, 900, 300)])
  expect not agreed.allows(solid(300, 500, 700, 900, 600))
  expect not agreed.allows(solid(200, 500, 700, 900, 300))
  expect agreed.allows(solid(300, 0, 700, 900, 300))  // The two cover this between them.
}

test "a gap between two wings mustn't be filled" {
  agreed = along(0, 0, 0, 2000, 400, [solid(100, 0, 900, 500, 600), solid(100, 600, 900, 900, 600)])
  expect not agreed.allows(solid(399, 500, 900, 600, 600))
}

test "a wall on the boundary may move back, but not over it" {
  agreed = along(0, 0, 0, 2000, 400, [solid(0, 500, 100, 900, 300)])
  expect agreed.allows(solid(200, 500, 300, 900, 300))
  expect not agreed.allows(solid(-1, 500, 100, 900, 300))
}

test "a shed may move back from a slanted side, along an axis or square to it" {
  leaning = along(0, 0, 1000, 5000, 400, [solid(300, 800, 500, 1000, 300)])
  expect leaning.allows(solid(400, 800, 600, 1000, 300))
  expect not leaning.allows(solid(300, 810, 500, 1010, 300))

  diagonal = along(0, 0, 3000, 3000, 400, [solid(1100, 800, 1300, 1000, 300)])
  expect diagonal.allows(solid(1150, 750, 1350, 950, 300))
  expect not diagonal.allows(solid(1150, 850, 1350, 1050, 300))
}

test "a shed that has moved back from a slanted side may grow where it isn't beside that" {
  agreed = along(0, 0, 3000, 1500, 400, [solid(1000, 200, 1300, 500, 300)])
  expect agreed.allows(solid(1060, 80, 1360, 380, 300))
  expect not agreed.strip.reaches(Rect { west: 1060, south: -420, east: 1360, north: 80 })
  expect agreed.allows(solid(1060, -420, 1360, 380, 300))
  expect not agreed.allows(solid(1060, -420, 1400, 380, 300))
}

test "beside a slanted side too, a gap mustn't be filled and a wall mustn't get longer" {
  wings = [solid(300, 500, 1300, 1000, 600), solid(500, 1300, 1300, 1800, 600)]
  agreed = along(0, 0, 1000, 5000, 400, wings)
  expect not agreed.allows(solid(600, 1000, 1300, 1300, 600))
  expect not agreed.allows(solid(300, 499, 1300, 1000, 600))
  expect not agreed.allows(solid(500, 1300, 1300, 1801, 600))
  expect agreed.allows(solid(668, 1000, 1300, 1300, 600))
}

// ## Against models

type Small = Int where 0 <= it <= 8
type Span = Int where 1 <= it <= 5
data Drawn { x: Small, y: Small, width: Span, depth: Span, is_tall: Bool }

fn Drawn.solid(self) -> Solid { solid(@x, @y, @x + @width, @y + @depth, Int(@is_tall)) }

test "beside a long straight side, each row may only get further or lower" (
  before: List<Drawn>,
  now: Drawn,
) {
  is_no_worse = now.x >= 6 or every y in now.y..now.y + now.depth {
    before.any(
      was => was.y <= y < was.y + was.depth and was.x <= now.x and was.is_tall >= now.is_tall
    )
  }

  expect along(0, -50, 0, 50, 6, before.map(it => it.solid())).allows(now.solid()) == is_no_worse
}

fn gap(from_x: F64, from_y: F64, to: Rect) -> F64 {
  across = max(max(F64(to.west) - from_x, from_x - F64(to.east)), 0.0)
  ahead = max(max(F64(to.south) - from_y, from_y - F64(to.north)), 0.0)
  (across * across + ahead * ahead).sqrt()
}

// Walks along the line, and looks for a spot from which `now` is close, and closer than any of
// `was`.
fn comes_closer(line: Segment, width: Int, was: [Rect], now: Rect) -> Bool {
  any step in 0..=40 {
    x = F64(line.from.x) + F64((line.to.x - line.from.x) * step) / 40.0
    y = F64(line.from.y) + F64((line.to.y - line.from.y) * step) / 40.0
    near = gap(x, y, now) + 1e-9
    near < F64(width) and was.all(it => near < gap(x, y, it))
  }
}

test "nothing is allowed that's closer to any spot of a side, whichever way that runs" (
  from: (Small, Small),
  to: (Small, Small),
  drawn: Drawn,
) {
  if from == to { return }
  agreed = along(2 * from.0 - 2, 2 * from.1 - 2, 2 * to.0 - 2, 2 * to.1 - 2, 6, [drawn.solid()])
  was = drawn.solid().footprint
  for dx in -3..=3 {
    for dy in -3..=3 {
      for grown in 0..4 {
        now = solid(
          was.west + dx,
          was.south + dy,
          was.east + dx + grown % 2,
          was.north + dy + grown / 2,
          0,
        )
        if agreed.allows(now) {
          expect not comes_closer(agreed.strip.lines[0], 6, [was], now.footprint)
        }
      }
    }
  }
}

// ## Slanted sides, several of them, and several blocks

type Step = Int where -12 <= it <= 12
type Width = Int where 2 <= it <= 9

// A neighbor's two sides, which meet at (4, 4), and the blocks that they agreed to.
data Layout { first: (Step, Step), second: (Step, Step), width: Width, agreed: [Drawn; 3] }

fn Layout.envelope(self) -> Envelope {
  bend = Point { x: 4, y: 4 }
  lines = [
    Segment { from: Point { x: 4 + @first.0, y: 4 + @first.1 }, to: bend },
    Segment { from: bend, to: Point { x: 4 + @second.0, y: 4 + @second.1 } },
  ]
  strip = Strip { lines: lines.filter(line => line.from != line.to), width: @width }
  Envelope { strip, solids: @agreed.map(it => it.solid()) }
}

// Tries a low and a tall block of this size in each place near the agreed ones.
fn for_each_place(size: (Span, Span), check: fn(Solid)) {
  for x in -3..=11 {
    for y in -3..=11 {
      for top in 0..=1 { check(solid(x, y, x + size.0, y + size.1, top)) }
    }
  }
}

fn cells_of(whole: Solid) -> List<Solid> {
  Rect { west, south, east, north } = whole.footprint
  var cells = List<Solid>()
  for x in west..east {
    for y in south..north { cells.push(solid(x, y, x + 1, y + 1, whole.top)) }
  }

  cells
}

test "a block is allowed exactly if each square centimeter of it is" (
  layout: Layout,
  size: (Span, Span),
) {
  agreed = layout.envelope()
  for_each_place(size, now => {
    expect agreed.allows(now) == agreed.allows_all(cells_of(now))
  })
}

fn as_tall(agreed: Envelope, now: Solid) -> List<Rect> {
  agreed.solids.filter(it => it.top >= now.top).map(it => it.footprint)
}

test "nothing is allowed that's closer to a spot of either side than all the blocks as tall" (
  layout: Layout,
  size: (Span, Span),
) {
  agreed = layout.envelope()
  for_each_place(size, now => {
    if agreed.allows(now) {
      for line in agreed.strip.lines {
        expect not comes_closer(line, layout.width, as_tall(agreed, now), now.footprint)
      }
    }
  })
}

// Whether someone who walks from `start`, in the direction of (dx, dy), comes to the screen.
fn walks_into(screen: Rect, start: Point, dx: Int, dy: Int) -> Bool {
  var first = 0.0, last = F64.infinity()
  for (at, pace, low, high) in [
    (start.x, dx, screen.west, screen.east),
    (start.y, dy, screen.south, screen.north),
  ] {
    if pace == 0 {
      if not low <= at <= high { return false }
    } else {
      (a, b) = (F64(low - at) / F64(pace), F64(high - at) / F64(pace))
      first = max(first, min(a, b))
      last = min(last, max(a, b))
    }
  }

  first <= last
}

// The directions that lead from behind the screen, through it, toward all of the line. They're
// square to the line or along an axis.
fn ways_toward(line: Segment, screen: Rect) -> List<(Int, Int)> {
  Segment { from, to } = line
  var ways = List<(Int, Int)>()
  for (dx, dy) in [(from.y - to.y, to.x - from.x), (to.y - from.y, from.x - to.x)] {
    if screen.corners().all(it => dx * (from.x - it.x) + dy * (from.y - it.y) >= 0) {
      ways.push((dx, dy))
    }
  }

  if max(from.x, to.x) < screen.east { ways.push((-1, 0)) }
  if min(from.x, to.x) > screen.west { ways.push((1, 0)) }
  if max(from.y, to.y) < screen.north { ways.push((0, -1)) }
  if min(from.y, to.y) > screen.south { ways.push((0, 1)) }
  ways
}

fn is_hidden(cell: Rect, screen: Rect, line: Segment) -> Bool {
  screen.contains(cell) or ways_toward(line, screen).any(way => {
    cell.corners().all(corner => walks_into(screen, corner, way.0, way.1))
  })
}

test "a block is allowed if, from each side, its close parts are hidden by blocks as tall" (
  layout: Layout,
  size: (Span, Span),
) {
  agreed = layout.envelope()
  for_each_place(size, now => {
    screens = as_tall(agreed, now)
    must_survive = every line in agreed.strip.lines {
      every cell in cells_of(now) {
        cell.footprint.distance_to(line) >= layout.width
          or screens.any(screen => is_hidden(cell.footprint, screen, line))
      }
    }

    if must_survive { expect agreed.allows(now) }
  })
}

// The two hide all that's behind them, but with only a centimeter to spare along the seam.
test "a block may stand behind two others together, even if the strip is 100 m wide" {
  wings = [solid(1000, -2000, 2000, -1000, 300), solid(1999, -1001, 2999, -1, 300)]
  agreed = along(-30_000, -30_000, 30_000, 30_000, 10_000, wings)
  expect agreed.allows(solid(6500, -6500, 7500, -5500, 300))
  expect not Envelope { ..agreed, solids: wings[..1] }.allows(solid(6500, -6500, 7500, -5500, 300))
  expect not Envelope { ..agreed, solids: wings[1..] }.allows(solid(6500, -6500, 7500, -5500, 300))
}
