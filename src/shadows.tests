import ./samples { points_at, solid }
import ./site { Azimuth, Elevation }

const flat = Ground { height: 0, east_slope: 0, north_slope: 0 }

fn sun_at(azimuth: Azimuth, elevation: Elevation) -> Sun { Sun { name: "sun", azimuth, elevation } }

// At noon, with the sun at 45 degrees, on a plot that begins at y = 0.
fn at_noon(solids: [Solid], ground: Ground) -> Shade {
  cast(
    solids,
    ground,
    sun_at(180.0, 45.0),
    points_at([(-5000, 0), (5000, 0), (5000, 5000), (-5000, 5000)]),
  )
}

test "only the part of a shadow that's on the plot is given" {
  shade = at_noon([solid(0, -1000, 1000, -200, 600)], flat)
  expect shade.area == 1000 * 400
  expect shade.patches.map(patch => patch.map(it => (it.x, it.y)).sorted())
    == [[(0, 0), (0, 400), (1000, 0), (1000, 400)]]

  expect at_noon([solid(0, -1000, 1000, -600, 600)], flat) == Shade { area: 0, patches: [] }
}

test "a shadow is shorter uphill, and longer downhill" {
  wall = solid(0, -100, 1000, 0, 600)
  expect at_noon([wall], Ground { ..flat, north_slope: 200 }).area == 1000 * 500
  expect at_noon([wall], Ground { ..flat, north_slope: -250 }).area == 1000 * 800
  expect at_noon([wall], Ground { ..flat, north_slope: -999 }).area == 1000 * 5000
}

test "shadows that overlap count once, and what's underground casts none" {
  wall = solid(0, -100, 1000, 0, 600)
  expect at_noon([wall, wall], flat) == at_noon([wall], flat)
  expect at_noon([wall, solid(500, -100, 1500, 0, 300)], flat).area == 1000 * 600 + 500 * 300
  expect at_noon([wall], Ground { ..flat, height: 601 }).area == 0

  // The ground rises over this wall halfway along it.
  expect at_noon([wall], Ground { ..flat, east_slope: 1200 }).area == 500 * 600 / 2
}

test "a roof that's flush with the ground doesn't make any ground count twice" {
  house = solid(0, 100, 100, 200, 300)
  expect at_noon([Solid { ..house, top: 0 }, house], flat).area == at_noon([house], flat).area
}

test "a shadow falls away from the sun" {
  west = points_at([(-900, -900), (0, -900), (0, 900), (-900, 900)])
  post = solid(0, 0, 100, 100, 300)
  for (azimuth, area) in [(90.0, 30_000), (270.0, 0), (0.0, 0), (360.0, 0), (180.0, 0)] {
    expect cast([post], flat, sun_at(azimuth, 45.0), west).area == area
  }

  expect cast([post], flat, sun_at(90.0, 90.0), west).area == 0
}

// ## Against a model that follows a ray from each spot

type Meters = Int where 1 <= it <= 12
type Bearing = Int where 0 <= it <= 24
type Tilt = Int where -2 <= it <= 2
data Drawn { x: Meters, y: Meters, width: Meters, depth: Meters, top: Meters }

// Whether the ray from a spot of ground passes through the solid, made larger by `margin`.
fn is_hit(it: Solid, margin: F64, ground: Ground, sun: Sun, x: F64, y: F64) -> Bool {
  z = F64(ground.height) + (F64(ground.east_slope) * x + F64(ground.north_slope) * y) / 1000.0
  var first = 0.0, last = (F64(it.top) + margin - z) / sun.elevation.to_radians().tan()
  for (start, pace, low, high) in [
    (x, sun.azimuth.to_radians().sin() + 1e-12, it.footprint.west, it.footprint.east),
    (y, sun.azimuth.to_radians().cos() + 1e-12, it.footprint.south, it.footprint.north),
  ] {
    (a, b) = ((F64(low) - margin - start) / pace, (F64(high) + margin - start) / pace)
    first = max(first, min(a, b))
    last = min(last, max(a, b))
  }

  first <= last
}

// How far a spot is inside a patch, which is negative if it's outside. Patches run
// counterclockwise.
fn depth_in(patch: [Point], x: F64, y: F64) -> F64 {
  var least = F64.infinity()
  for edge in geometry.edges(patch) {
    (dx, dy) = (F64(edge.to.x - edge.from.x), F64(edge.to.y - edge.from.y))
    least = min(least, (dx * (y - F64(edge.from.y)) - dy * (x - F64(edge.from.x))) / dx.hypot(dy))
  }

  least
}

test "the patches cover, once, just the spots of a concave plot from which the sun is blocked" (
  drawn: [Drawn; 3],
  bearing: Bearing,
  height: Meters,
  tilt: (Tilt, Tilt),
) {
  // At this scale, rounding a patch's corners moves its edges by far less than the margins below.
  m = 10_000
  solids = drawn.map(
    it => solid(it.x * m, it.y * m, (it.x + it.width) * m, (it.y + it.depth) * m, it.top * m)
  )
  ground = Ground { height: 2 * m, east_slope: 100 * tilt.0, north_slope: 100 * tilt.1 }
  sun = sun_at(F64(15 * bearing), F64(18 + 6 * height))
  notched = points_at([(0, 0), (0, 20 * m), (10 * m, 10 * m), (20 * m, 20 * m), (20 * m, 0)])
  shade = cast(solids, ground, sun, notched)

  for column in -1..21 {
    for row in -1..21 {
      (x, y) = ((F64(column) + 0.37) * F64(m), (F64(row) + 0.58) * F64(m))
      is_on_plot = 0 <= column < 20 and row >= 0 and y < F64(10 * m) + (x - F64(10 * m)).abs()
      inside = shade.patches.count(patch => depth_in(patch, x, y) > 2.0)
      expect inside <= Int(is_on_plot and solids.any(it => is_hit(it, 1.0, ground, sun, x, y)))
      if is_on_plot and solids.any(it => is_hit(it, -1.0, ground, sun, x, y)) {
        expect shade.patches.any(patch => depth_in(patch, x, y) > -50.0)
      }
    }
  }
}
