// What the tests of geometry's parts share. site.tests has those of the check along a side.

fn segment(x0: Int, y0: Int, x1: Int, y1: Int) -> Segment {
  Segment { from: Point { x: x0, y: y0 }, to: Point { x: x1, y: y1 } }
}

fn rect(west: Int, south: Int, east: Int, north: Int) -> Rect { Rect { west, south, east, north } }

type Small = Int where -12 <= it <= 12
type Span = Int where 1 <= it <= 12

// ## A model of areas, in floating point

// The part of an outline on which `depth` isn't negative.
fn clipped(outline: [(F64, F64)], depth: fn(F64, F64) -> F64) -> List<(F64, F64)> {
  var kept = List<(F64, F64)>()
  for i, from in outline {
    to = outline[(i + 1) % outline.size]
    (at_from, at_to) = (depth(from.0, from.1), depth(to.0, to.1))
    if at_from >= 0.0 { kept.push(from) }
    if at_from * at_to < 0.0 {
      share = at_from / (at_from - at_to)
      kept.push((from.0 + share * (to.0 - from.0), from.1 + share * (to.1 - from.1)))
    }
  }

  kept
}

fn part_under(cover: Rect, outline: [Point]) -> List<(F64, F64)> {
  var part = outline.map(it => (F64(it.x), F64(it.y)))
  part = clipped(part, (x, _) => x - F64(cover.west))
  part = clipped(part, (x, _) => F64(cover.east) - x)
  part = clipped(part, (_, y) => y - F64(cover.south))
  clipped(part, (_, y) => F64(cover.north) - y)
}

fn area_of(part: [(F64, F64)]) -> F64 {
  var doubled = 0.0
  for i, from in part {
    to = part[(i + 1) % part.size]
    doubled += from.0 * to.1 - to.0 * from.1
  }

  doubled.abs() / 2.0
}
