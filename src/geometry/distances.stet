// Distances, which proofs/distance.stet proves to be the true ones, rounded down.
part of geometry

pub spec fn squared(n: Int) -> Int { n * n }

// The spot that's `along / steps` of the way along a line. Multiplying by `steps` makes it exact.
pub spec fn spot_on(line: Segment, along: Int, steps: Int) -> Vector {
  Vector {
    x: steps * line.from.x + along * (line.to.x - line.from.x),
    y: steps * line.from.y + along * (line.to.y - line.from.y),
  }
}

pub spec data Vector { x: Int, y: Int }

// The square of the distance from that spot to `point`, at the same scale.
pub spec fn squared_gap_to(point: Point, line: Segment, along: Int, steps: Int) -> Int {
  spot = spot_on(line, along, steps)
  squared(steps * point.x - spot.x) + squared(steps * point.y - spot.y)
}

// Rounded down, so it's below a limit exactly when the true distance is.
pub fn Segment.distance_to(self, point: Point) -> Int {
  claim never panics
  claim result >= 0

  // No spot on the segment is closer than this, and one is less than a centimeter further.
  claim every steps: Int {
    every along in 0..=steps {
      squared_gap_to(point, self, along, steps) >= squared(steps * result)
    }
  }

  claim any steps: Int {
    any along in 0..=steps {
      squared_gap_to(point, self, along, steps) < squared(steps * (result + 1))
    }
  }

  squared_length = @from.squared_distance_to(@to)
  if @forward(point) <= 0 {
    distance = @from.squared_distance_to(point).isqrt()
    proof start_is_nearest(self, point, distance)
    return distance
  }

  if @forward(point) >= squared_length {
    distance = @to.squared_distance_to(point).isqrt()
    proof end_is_nearest(self, point, distance)
    return distance
  }

  offset = i128(@leftward(point))

  // By Pythagoras, the point is no further from the line than from its start, so this fits an Int.
  spec from_start = @from.squared_distance_to(point)
  proof leg_is_shorter(offset, @forward(point), from_start, squared_length)
  distance = Int(offset * offset / squared_length).isqrt()
  proof foot_is_nearest(self, point, distance)
  distance
}

// The square of the distance from a spot on the line to the rectangle, at the spot's scale.
pub spec fn squared_gap(rect: Rect, line: Segment, along: Int, steps: Int) -> Int {
  spot = spot_on(line, along, steps)
  squared(spot.x - max(steps * rect.west, min(spot.x, steps * rect.east)))
    + squared(spot.y - max(steps * rect.south, min(spot.y, steps * rect.north)))
}

// Rounded down, so it's below a limit exactly when the true distance is.
pub fn Rect.distance_to(self, line: Segment) -> Int {
  claim never panics
  claim result >= 0

  // **Distance.** No spot on the line is closer than this, and one is less than a centimeter
  // further.
  claim every steps: Int {
    every along in 0..=steps {
      squared_gap(self, line, along, steps) >= squared(steps * result)
    }
  }

  claim any steps: Int {
    any along in 0..=steps {
      squared_gap(self, line, along, steps) < squared(steps * (result + 1))
    }
  }

  if @is_crossed_by(line) {
    proof crossing_touches(self, line)
    return 0
  }

  // The shortest way between the two starts at an end of the line or at a corner.
  var least = min(@distance_to_point(line.from), @distance_to_point(line.to))
  for corner in @corners() { least = min(least, line.distance_to(corner)) }
  proof none_is_closer(self, line, least)
  proof one_is_as_close(self, line, least)
  least
}

fn Rect.distance_to_point(self, point: Point) -> Int {
  claim result >= 0 and is_root(result, norm(nearest_in(seen_from(point, self))))

  nearest = Point { x: point.x.clamp(@west, @east), y: point.y.clamp(@south, @north) }
  nearest.squared_distance_to(point).isqrt()
}
