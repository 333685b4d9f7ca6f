// The shadow that the building casts on the sloping ground of a plot.
import ./building { Solid }
import ./convex { HalfPlane, Polygon }
import ./geometry { Point }
import ./site { Ground, Sun }

// The area is on the plan, and the patches are convex and don't overlap.
pub data Shade { area: Int, patches: List<List<Point>> }

pub fn cast(solids: [Solid], ground: Ground, sun: Sun, plot: [Point]) -> Shade {
  // Each block only darkens what's still lit, so no ground is counted twice.
  var lit = convex.slice(plot), dark = List<Polygon>()
  for solid in solids {
    region = shaded_region(solid, ground, sun)
    var still_lit = List<Polygon>()
    for piece in take lit {
      match piece.split(region) {
        some((inside, rest)) => {
          dark.push(inside)
          still_lit.append(rest)
        }
        none => still_lit.push(piece)
      }
    }

    lit = still_lit
  }

  Shade {
    area: rounded(dark.sum(patch => patch.area())),
    patches: dark.filter_map(patch => outline_of(patch)),
  }
}

// A condition on a spot of ground and a distance `t` from it toward the sun: that the half-plane's
// value at the spot, plus `per_t * t`, isn't negative.
data Condition { per_x: F64 = 0.0, per_y: F64 = 0.0, per_t: F64, base: F64 }

// A spot is shaded if some `t` along its ray to the sun is inside the solid. There is such a `t`
// when each lower bound on it is below each upper bound, and each of those pairs is a half-plane.
fn shaded_region(solid: Solid, ground: Ground, sun: Sun) -> List<HalfPlane> {
  ray = sun.direction()
  walls = solid.footprint
  conditions = [
    Condition { per_t: 1.0, base: 0.0 },
    Condition { per_x: 1.0, per_t: ray.east, base: F64(-walls.west) },
    Condition { per_x: -1.0, per_t: -ray.east, base: F64(walls.east) },
    Condition { per_y: 1.0, per_t: ray.north, base: F64(-walls.south) },
    Condition { per_y: -1.0, per_t: -ray.north, base: F64(walls.north) },
    Condition {
      per_x: F64(-ground.east_slope) / 1000.0,
      per_y: F64(-ground.north_slope) / 1000.0,
      per_t: -ray.up,
      base: F64(solid.top - ground.height),
    },
  ]

  var region = conditions
    .filter(it => it.per_t == 0.0)
    .map(it => HalfPlane { per_x: it.per_x, per_y: it.per_y, base: it.base })
  for lower in conditions.filter(it => it.per_t > 0.0) {
    for upper in conditions.filter(it => it.per_t < 0.0) {
      region.push(HalfPlane {
        per_x: lower.per_t * upper.per_x - upper.per_t * lower.per_x,
        per_y: lower.per_t * upper.per_y - upper.per_t * lower.per_y,
        base: lower.per_t * upper.base - upper.per_t * lower.base,
      })
    }
  }

  region
}

// Returns none for a patch that's too small to draw in whole centimeters.
fn outline_of(patch: Polygon) -> List<Point>? {
  var corners = List<Point>()
  for spot in patch.corners {
    corners.push_unique(Point { x: rounded(spot.x), y: rounded(spot.y) })
  }

  if corners.size >= 3 { corners } else { none }
}

fn rounded(value: F64) -> Int {
  value.round().to_int() else panic("a shadow is within its plot")
}
