// Why the distances in geometry/distances.stet are the true ones, rounded down.
part of geometry

// ## Vectors

pub spec fn dot(a: Vector, b: Vector) -> Int { a.x * b.x + a.y * b.y }

pub spec fn cross(a: Vector, b: Vector) -> Int { a.x * b.y - a.y * b.x }

pub spec fn norm(a: Vector) -> Int { a.x * a.x + a.y * a.y }

spec fn between(from: Point, to: Point) -> Vector { Vector { x: to.x - from.x, y: to.y - from.y } }

pub spec fn way(line: Segment) -> Vector { between(line.from, line.to) }

spec fn scaled(a: Vector, factor: Int) -> Vector { Vector { x: factor * a.x, y: factor * a.y } }

spec fn moved(a: Vector, times: Int, by_way: Vector) -> Vector {
  Vector { x: a.x + times * by_way.x, y: a.y + times * by_way.y }
}

proof fn leg_is_shorter(leg: Int, other: Int, squared_hypotenuse: Int, scale: Int) {
  require scale > 0, leg * leg + other * other == squared_hypotenuse * scale
  claim 0 <= leg * leg / scale <= squared_hypotenuse
}

proof fn pythagoras(d: Vector, a: Vector) {
  claim norm(d) * norm(a) == squared(dot(d, a)) + squared(cross(d, a))
}

// Going further in a direction that already leads away doesn't bring anything closer.
proof fn leads_away(a: Vector, times: Int, d: Vector) {
  require times * dot(d, a) >= 0
  claim norm(moved(a, times, d)) >= norm(a)
}

// Nor does going along a line bring anything closer than its distance from that line.
proof fn stays_aside(a: Vector, times: Int, d: Vector, least: Int) {
  require norm(d) > 0, squared(cross(d, a)) >= norm(d) * least
  claim norm(moved(a, times, d)) >= least

  pythagoras(d, moved(a, times, d))
}

// ## From a point to a segment
// `a` leads from the segment's start to the point, and `d` to its end.

spec fn is_root(root: Int, square: Int) -> Bool { squared(root) <= square < squared(root + 1) }

spec fn is_distance(distance: Int, point: Point, line: Segment) -> Bool {
  (every steps: Int {
    every along in 0..=steps {
      squared_gap_to(point, line, along, steps) >= squared(steps * distance)
    }
  })
    and any steps: Int {
      any along in 0..=steps {
        squared_gap_to(point, line, along, steps) < squared(steps * (distance + 1))
      }
    }
}

spec fn gap(a: Vector, d: Vector, along: Int, steps: Int) -> Int {
  opaque
  norm(moved(scaled(a, steps), -along, d))
}

proof fn gap_from_each_end(point: Point, line: Segment, along: Int, steps: Int) {
  claim squared_gap_to(point, line, along, steps)
    == gap(between(line.from, point), way(line), along, steps)
  claim squared_gap_to(point, line, along, steps)
    == gap(between(line.to, point), way(line), along - steps, steps)
}

proof fn gap_past_end(a: Vector, d: Vector, along: Int, steps: Int, distance: Int) {
  require steps >= 0, squared(distance) <= norm(a)
  require (along >= 0 and dot(d, a) <= 0) or (along <= 0 and dot(d, a) >= 0)
  claim gap(a, d, along, steps) >= squared(steps * distance)

  mul_monotonic(squared(distance), norm(a), steps * steps)
  mul_nonnegative(-along * dot(d, a), steps)
}

proof fn gap_beside(a: Vector, d: Vector, along: Int, steps: Int, distance: Int) {
  require norm(d) > 0, norm(d) * squared(distance) <= squared(cross(d, a))
  claim gap(a, d, along, steps) >= squared(steps * distance)

  stays_aside(scaled(a, steps), -along, d, squared(steps * distance))
}

proof fn gap_at_foot(a: Vector, d: Vector, distance: Int) {
  require norm(d) > 0, squared(cross(d, a)) < norm(d) * squared(distance)
  claim gap(a, d, dot(d, a), norm(d)) < squared(norm(d) * distance)

  prove gap(a, d, dot(d, a), norm(d)) == norm(d) * squared(cross(d, a))
}

proof fn root_of_quotient(root: Int, dividend: Int, divisor: Int) {
  require dividend >= 0, divisor > 0, is_root(root, dividend / divisor)
  claim divisor * squared(root) <= dividend < divisor * squared(root + 1)
}

proof fn start_is_nearest(line: Segment, point: Point, distance: Int) {
  require line.forward(point) <= 0, is_root(distance, norm(between(line.from, point)))
  claim is_distance(distance, point, line)

  prove every steps: Int {
    every along in 0..=steps {
      squared_gap_to(point, line, along, steps) >= squared(steps * distance)
    }
  } by {
    gap_from_each_end(point, line, along, steps)
    gap_past_end(between(line.from, point), way(line), along, steps, distance)
  }
}

proof fn end_is_nearest(line: Segment, point: Point, distance: Int) {
  require line.forward(point) >= norm(way(line)), is_root(distance, norm(between(line.to, point)))
  claim is_distance(distance, point, line)

  prove dot(way(line), between(line.to, point)) >= 0
  prove every steps: Int {
    every along in 0..=steps {
      squared_gap_to(point, line, along, steps) >= squared(steps * distance)
    }
  } by {
    gap_from_each_end(point, line, along, steps)
    gap_past_end(between(line.to, point), way(line), along - steps, steps, distance)
  }
}

proof fn foot_is_nearest(line: Segment, point: Point, distance: Int) {
  require 0 < line.forward(point) < norm(way(line))
  require is_root(distance, squared(line.leftward(point)) / norm(way(line)))
  claim is_distance(distance, point, line)

  (a, d) = (between(line.from, point), way(line))
  root_of_quotient(distance, squared(cross(d, a)), norm(d))
  gap_from_each_end(point, line, dot(d, a), norm(d))
  gap_at_foot(a, d, distance + 1)
  prove every steps: Int {
    every along in 0..=steps {
      squared_gap_to(point, line, along, steps) >= squared(steps * distance)
    }
  } by {
    gap_from_each_end(point, line, along, steps)
    gap_beside(a, d, along, steps, distance)
  }
}

// ## From a rectangle to a segment
// A Frame is the rectangle as seen from an end of the segment, and `d` is the way that runs.

pub spec data Frame { west: Int, south: Int, east: Int, north: Int }

spec fn seen_from(point: Point, rect: Rect) -> Frame {
  Frame {
    west: rect.west - point.x,
    south: rect.south - point.y,
    east: rect.east - point.x,
    north: rect.north - point.y,
  }
}

spec fn shifted(f: Frame, d: Vector) -> Frame {
  Frame { west: f.west - d.x, south: f.south - d.y, east: f.east - d.x, north: f.north - d.y }
}

pub spec fn is_proper(f: Frame) -> Bool { f.west < f.east and f.south < f.north }

pub spec fn nearest_in(f: Frame) -> Vector {
  Vector { x: max(f.west, min(0, f.east)), y: max(f.south, min(0, f.north)) }
}

spec fn holds(f: Frame, z: Vector, steps: Int) -> Bool {
  steps * f.west <= z.x <= steps * f.east and steps * f.south <= z.y <= steps * f.north
}

pub spec fn leftmost(f: Frame, d: Vector) -> Vector {
  Vector { x: if d.y >= 0 { f.west } else { f.east }, y: if d.x >= 0 { f.north } else { f.south } }
}

pub spec fn rightmost(f: Frame, d: Vector) -> Vector {
  Vector { x: if d.y >= 0 { f.east } else { f.west }, y: if d.x >= 0 { f.south } else { f.north } }
}

spec fn straddles(f: Frame, d: Vector) -> Bool {
  cross(d, rightmost(f, d)) < 0 < cross(d, leftmost(f, d))
}

spec fn overlaps(f: Frame, d: Vector) -> Bool {
  min(0, d.x) < f.east and max(0, d.x) > f.west and min(0, d.y) < f.north and max(0, d.y) > f.south
}

proof fn between_extremes(f: Frame, d: Vector, z: Vector, steps: Int) {
  require holds(f, z, steps)
  claim steps * cross(d, rightmost(f, d)) <= cross(d, z) <= steps * cross(d, leftmost(f, d))
}

proof fn crossing_in_frame(rect: Rect, line: Segment) {
  claim rect.is_crossed_by(line)
    == (overlaps(seen_from(line.from, rect), way(line))
      and straddles(seen_from(line.from, rect), way(line)))

  prove every corner in rect.corners() {
    cross(way(line), rightmost(seen_from(line.from, rect), way(line)))
      <= line.leftward(corner)
      <= cross(way(line), leftmost(seen_from(line.from, rect), way(line)))
  } by {
    between_extremes(seen_from(line.from, rect), way(line), between(line.from, corner), 1)
  }
}

// Returns how far along the segment it enters the frame.
spec fn entry(f: Frame, d: Vector) -> (Int, Int) {
  (across, ahead) = (nearest_in(f).x.abs(), nearest_in(f).y.abs())
  if across == 0 and ahead == 0 { return (0, 1) }
  if across > 0 and across * d.y.abs() >= ahead * d.x.abs() {
    (across, d.x.abs())
  } else {
    (ahead, d.y.abs())
  }
}

proof fn enters(f: Frame, d: Vector) {
  require is_proper(f), overlaps(f, d), straddles(f, d)
  decreases Int(d.x < 0) + Int(d.y < 0)
  claim 0 <= entry(f, d).0 <= entry(f, d).1 and 0 < entry(f, d).1 <= 1 + d.x.abs() + d.y.abs()
  claim holds(f, scaled(d, entry(f, d).0), entry(f, d).1)

  if d.x < 0 {
    enters(Frame { ..f, west: -f.east, east: -f.west }, Vector { ..d, x: -d.x })
  } else if d.y < 0 {
    enters(Frame { ..f, south: -f.north, north: -f.south }, Vector { ..d, y: -d.y })
  }
}

spec fn comes_within(distance: Int, rect: Rect, line: Segment) -> Bool {
  any steps: Int {
    any along in 0..=steps {
      squared_gap(rect, line, along, steps) < squared(steps * distance)
    }
  }
}

proof fn crossing_touches(rect: Rect, line: Segment) {
  require rect.is_crossed_by(line)
  claim comes_within(1, rect, line)

  crossing_in_frame(rect, line)
  enters(seen_from(line.from, rect), way(line))
  (along, steps) = entry(seen_from(line.from, rect), way(line))
  prove squared_gap(rect, line, along, steps) == 0
}

proof fn nearest_in_range(low: Int, high: Int, z: Int, steps: Int) {
  require low <= high, steps >= 0, steps * low <= z <= steps * high
  claim max(low, min(0, high)) * z >= steps * squared(max(low, min(0, high)))
  claim squared(z) >= squared(steps * max(low, min(0, high)))
}

pub proof fn clamped_is_nearest(low: Int, high: Int, from: Int, z: Int) {
  require low <= z <= high
  claim squared(from - max(low, min(from, high))) <= squared(z - from)
}

proof fn corner_is_no_closer(rect: Rect, corner: Point, line: Segment, along: Int, steps: Int) {
  require steps >= 0, rect.west <= corner.x <= rect.east, rect.south <= corner.y <= rect.north
  claim squared_gap(rect, line, along, steps) <= squared_gap_to(corner, line, along, steps)

  spot = spot_on(line, along, steps)
  clamped_is_nearest(steps * rect.west, steps * rect.east, spot.x, steps * corner.x)
  clamped_is_nearest(steps * rect.south, steps * rect.north, spot.y, steps * corner.y)
}

pub proof fn clamped_from(low: Int, high: Int, from: Int) {
  claim squared(from - max(low, min(from, high))) == squared(max(low - from, min(0, high - from)))
}

proof fn gap_at_end(rect: Rect, line: Segment, end: Point, along: Int) {
  require spot_on(line, along, 1).x == end.x, spot_on(line, along, 1).y == end.y
  claim squared_gap(rect, line, along, 1) == norm(nearest_in(seen_from(end, rect)))

  clamped_from(rect.west, rect.east, spot_on(line, along, 1).x)
  clamped_from(rect.south, rect.north, spot_on(line, along, 1).y)
}

proof fn one_is_as_close(rect: Rect, line: Segment, least: Int) {
  require least == rect.distance_to_point(line.from)
    or least == rect.distance_to_point(line.to)
    or any corner in rect.corners() { least == line.distance_to(corner) }
  claim comes_within(least + 1, rect, line)

  // If an end of the line was nearest, that's the spot. Otherwise a corner's distance gives one.
  gap_at_end(rect, line, line.from, 0)
  gap_at_end(rect, line, line.to, 1)  // The other end is the whole way along.
  prove every corner in rect.corners() {
    every steps: Int {
      every along in 0..=steps {
        squared_gap(rect, line, along, steps) <= squared_gap_to(corner, line, along, steps)
      }
    }
  } by {
    corner_is_no_closer(rect, corner, line, along, steps)
  }
}

spec fn is_aside(d: Vector, z: Vector, distance: Int) -> Bool {
  squared(cross(d, z)) >= norm(d) * squared(distance)
}

proof fn factor_is_large(a: Int, b: Int, limit: Int, steps: Int) {
  require steps >= 0, squared(a) <= limit, a * b >= steps * limit
  claim squared(b) >= limit * squared(steps)

  prove squared(a * b) >= squared(steps * limit)

  mul_monotonic(squared(a), limit, squared(b))
}

// If `z` is beyond `n`, and one of them is ahead and the other behind, then `z` is well to the
// side.
proof fn beyond_is_aside(n: Vector, z: Vector, d: Vector, steps: Int, distance: Int) {
  require steps >= 0, squared(distance) <= norm(n), dot(n, z) >= steps * norm(n)
  require dot(d, n) * dot(d, z) <= 0
  claim is_aside(d, z, steps * distance)

  pythagoras(d, n)
  prove norm(d) * dot(n, z) == dot(d, n) * dot(d, z) + cross(d, n) * cross(d, z)
  factor_is_large(cross(d, n), cross(d, z), norm(d) * norm(n), steps)
  mul_monotonic(squared(distance), norm(n), norm(d) * squared(steps))
}

// What an end's distance from the frame says about each spot `z` in that.
proof fn from_end(f: Frame, d: Vector, z: Vector, steps: Int, distance: Int) {
  require is_proper(f), steps >= 0, holds(f, z, steps), squared(distance) <= norm(nearest_in(f))
  claim norm(z) >= squared(steps * distance)
  claim if dot(d, nearest_in(f)) * dot(d, z) <= 0 { is_aside(d, z, steps * distance) }

  nearest_in_range(f.west, f.east, z.x, steps)
  nearest_in_range(f.south, f.north, z.y, steps)
  mul_monotonic(squared(distance), norm(nearest_in(f)), squared(steps))
  if dot(d, nearest_in(f)) * dot(d, z) <= 0 {
    beyond_is_aside(nearest_in(f), z, d, steps, distance)
  }
}

// The frame is ahead of the segment's start, and behind its end.
spec fn is_abreast(f: Frame, d: Vector) -> Bool {
  dot(d, nearest_in(f)) > 0 and dot(d, nearest_in(shifted(f, d))) < 0
}

proof fn abreast_overlaps(f: Frame, d: Vector) {
  require is_proper(f), is_abreast(f, d), straddles(f, d)
  decreases Int(d.x < 0) + Int(d.y < 0)
  claim overlaps(f, d)

  if d.x < 0 {
    abreast_overlaps(Frame { ..f, west: -f.east, east: -f.west }, Vector { ..d, x: -d.x })
  } else if d.y < 0 {
    abreast_overlaps(Frame { ..f, south: -f.north, north: -f.south }, Vector { ..d, y: -d.y })
  }
}

spec fn clears_ends(f: Frame, d: Vector, distance: Int) -> Bool {
  squared(distance) <= norm(nearest_in(f)) and squared(distance) <= norm(nearest_in(shifted(f, d)))
}

spec fn clears(corner: Vector, d: Vector, distance: Int) -> Bool {
  not 0 < dot(d, corner) < norm(d) or is_aside(d, corner, distance)
}

proof fn corner_is_aside(f: Frame, d: Vector, corner: Vector, distance: Int) {
  require is_proper(f), is_abreast(f, d), holds(f, corner, 1)
  require clears_ends(f, d, distance), clears(corner, d, distance)
  claim is_aside(d, corner, distance)

  if dot(d, corner) <= 0 {
    from_end(f, d, corner, 1, distance)
  } else if dot(d, corner) >= norm(d) {
    from_end(shifted(f, d), d, moved(corner, -1, d), 1, distance)
  }
}

proof fn further_aside(d: Vector, corner: Vector, z: Vector, steps: Int, distance: Int) {
  require steps >= 0, is_aside(d, corner, distance)
  require 0 <= cross(d, corner) and steps * cross(d, corner) <= cross(d, z)
    or 0 >= cross(d, corner) and steps * cross(d, corner) >= cross(d, z)
  claim is_aside(d, z, steps * distance)

  squares_grow(steps * cross(d, corner).abs(), cross(d, z).abs())
  mul_monotonic(norm(d) * squared(distance), squared(cross(d, corner)), squared(steps))
}

pub proof fn squares_grow(a: Int, b: Int) {
  require 0 <= a <= b
  claim squared(a) <= squared(b)
}

spec fn stays_clear(f: Frame, d: Vector, distance: Int) -> Bool {
  is_proper(f)
    and not (overlaps(f, d) and straddles(f, d))
    and clears_ends(f, d, distance)
    and clears(leftmost(f, d), d, distance)
    and clears(rightmost(f, d), d, distance)
}

// Either an end is nearest, or the whole frame is on one side, where a corner is.
proof fn middle_is_aside(f: Frame, d: Vector, z: Vector, steps: Int, distance: Int) {
  require stays_clear(f, d, distance), steps >= 0, holds(f, z, steps)
  require dot(d, z) > 0, dot(d, moved(z, -steps, d)) < 0
  claim is_aside(d, z, steps * distance)

  if dot(d, nearest_in(f)) <= 0 {
    from_end(f, d, z, steps, distance)
  } else if dot(d, nearest_in(shifted(f, d))) >= 0 {
    from_end(shifted(f, d), d, moved(z, -steps, d), steps, distance)
  } else {
    if straddles(f, d) { abreast_overlaps(f, d) }
    between_extremes(f, d, z, steps)
    corner = if cross(d, rightmost(f, d)) >= 0 { rightmost(f, d) } else { leftmost(f, d) }
    corner_is_aside(f, d, corner, distance)
    further_aside(d, corner, z, steps, distance)
  }
}

proof fn spot_is_clear(f: Frame, d: Vector, z: Vector, along: Int, steps: Int, distance: Int) {
  require stays_clear(f, d, distance), 0 <= along <= steps, holds(f, z, steps)
  claim norm(moved(z, -along, d)) >= squared(steps * distance)

  from_last = moved(z, -steps, d)
  if dot(d, z) <= 0 {
    from_end(f, d, z, steps, distance)
    leads_away(z, -along, d)  // `z` is before the start, so that's the nearest spot.
  } else if dot(d, from_last) >= 0 {
    from_end(shifted(f, d), d, from_last, steps, distance)
    leads_away(from_last, steps - along, d)
  } else {
    middle_is_aside(f, d, z, steps, distance)
    stays_aside(z, -along, d, squared(steps * distance))
  }
}

proof fn corner_clears(line: Segment, corner: Point, least: Int) {
  require 0 <= least <= line.distance_to(corner)
  claim clears(between(line.from, corner), way(line), least)

  (a, d, distance) = (between(line.from, corner), way(line), line.distance_to(corner))
  if 0 < dot(d, a) < norm(d) {
    gap_from_each_end(corner, line, dot(d, a), norm(d))
    if not is_aside(d, a, distance) { gap_at_foot(a, d, distance) }
  }
}

proof fn rect_is_clear(rect: Rect, line: Segment, along: Int, steps: Int, least: Int) {
  require stays_clear(seen_from(line.from, rect), way(line), least), 0 <= along <= steps
  claim squared_gap(rect, line, along, steps) >= squared(steps * least)

  spot = spot_on(line, along, steps)
  z = Vector {
    x: max(steps * rect.west, min(spot.x, steps * rect.east)) - steps * line.from.x,
    y: max(steps * rect.south, min(spot.y, steps * rect.north)) - steps * line.from.y,
  }

  mul_monotonic(rect.west, rect.east, steps)
  spot_is_clear(seen_from(line.from, rect), way(line), z, along, steps, least)
}

proof fn none_is_closer(rect: Rect, line: Segment, least: Int) {
  require not rect.is_crossed_by(line)
  require 0 <= least <= min(rect.distance_to_point(line.from), rect.distance_to_point(line.to))
  require every corner in rect.corners() { least <= line.distance_to(corner) }
  claim every steps: Int {
    every along in 0..=steps {
      squared_gap(rect, line, along, steps) >= squared(steps * least)
    }
  } by {
    rect_is_clear(rect, line, along, steps, least)
  }

  crossing_in_frame(rect, line)
  squares_grow(least, rect.distance_to_point(line.from))
  squares_grow(least, rect.distance_to_point(line.to))
  corner_clears(line, rect.corners()[0], least)
  corner_clears(line, rect.corners()[1], least)
  corner_clears(line, rect.corners()[2], least)
  corner_clears(line, rect.corners()[3], least)
}
