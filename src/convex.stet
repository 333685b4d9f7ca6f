// Convex polygons in floating point. Only shadows use them, since no verdict rests on those.
import ./geometry { Point, Segment }

// Rounding leaves slivers along an edge that two polygons share. This is a square millimeter.
const least_area = 0.01

pub data Spot { x: F64, y: F64 }
pub data Polygon { corners: List<Spot> }

// The spots at which `per_x * x + per_y * y + base` isn't negative.
pub data HalfPlane { per_x: F64, per_y: F64, base: F64 }

fn HalfPlane.at(self, spot: Spot) -> F64 { @per_x * spot.x + @per_y * spot.y + @base }

fn HalfPlane.opposite(self) -> HalfPlane {
  HalfPlane { per_x: -@per_x, per_y: -@per_y, base: -@base }
}

pub fn Polygon.area(self) -> F64 {
  var doubled = 0.0
  for i in 2..@corners.size {
    (a, b, c) = (@corners[0], @corners[i - 1], @corners[i])
    doubled += (b.x - a.x) * (c.y - a.y) - (b.y - a.y) * (c.x - a.x)
  }

  doubled.abs() / 2.0
}

fn Polygon.part_in(self, half: HalfPlane) -> Polygon? {
  var corners = List<Spot>()
  for i, from in @corners {
    to = @corners[(i + 1) % @corners.size]
    (at_from, at_to) = (half.at(from), half.at(to))
    if at_from >= 0.0 { corners.push(from) }
    if (at_from < 0.0 and at_to > 0.0) or (at_from > 0.0 and at_to < 0.0) {
      share = at_from / (at_from - at_to)
      corners.push(Spot {
        x: from.x + share * (to.x - from.x),
        y: from.y + share * (to.y - from.y),
      })
    }
  }

  kept = Polygon { corners }
  if kept.area() >= least_area { kept } else { none }
}

// Returns the part that's in all of the half-planes, and the pieces that are left. If there's no
// such part, the polygon is best left whole, so this returns none.
pub fn Polygon.split(self, region: [HalfPlane]) -> (Polygon, List<Polygon>)? {
  if region.any(half => @corners.all(corner => half.at(corner) < 0.0)) { return none }

  var inside = self, rest = List<Polygon>()
  for half in region {
    // This also skips a half-plane that's zero everywhere, whose opposite is the same.
    if inside.corners.all(corner => half.at(corner) >= 0.0) { continue }
    if inside.part_in(half.opposite()) is some(piece) { rest.push(piece) }
    inside = try inside.part_in(half)
  }

  (inside, rest)
}

// Cuts a simple outline into trapezoids, along a line from west to east through each corner.
pub fn slice(outline: [Point]) -> List<Polygon> {
  edges = geometry.edges(outline)
  var rows = outline.map(corner => corner.y).sorted(), slices = List<Polygon>()
  rows.dedup()
  for i in 1..rows.size {
    (south, north) = (rows[i - 1], rows[i])
    crossings = edges
      .filter(edge => min(edge.from.y, edge.to.y) <= south and north <= max(edge.from.y, edge.to.y))
      .map(edge => (spot_on(edge, south), spot_on(edge, north)))
      .sorted_by(((low, high)) => low.x + high.x)

    // From the west, the edges lead in and out by turns.
    for pair in crossings.chunks(2) {
      slices.push(Polygon { corners: [pair[0].0, pair[1].0, pair[1].1, pair[0].1] })
    }
  }

  slices
}

fn spot_on(edge: Segment, y: Int) -> Spot {
  Segment { from, to } = edge
  Spot { x: F64(from.x) + F64((to.x - from.x) * (y - from.y)) / F64(to.y - from.y), y: F64(y) }
}
