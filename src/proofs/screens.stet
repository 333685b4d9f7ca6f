// Why a block that's behind a screen comes no closer to any spot of the line.
part of envelope

// ## Along an axis

proof fn quotients_bound(dx: Int, dy: Int, low: Int, high: Int, along: Int, steps: Int) {
  require dy != 0, steps > 0, steps * low <= along * dy <= steps * high
  decreases Int(dy < 0)
  claim steps * min((dx * low).floor_div(dy), (dx * high).floor_div(dy))
    <= along * dx
    < steps * (max((dx * low).floor_div(dy), (dx * high).floor_div(dy)) + 1)

  if dy < 0 {
    prove (dx * low).floor_div(dy) == (dx * -low).floor_div(-dy)
    prove (dx * high).floor_div(dy) == (dx * -high).floor_div(-dy)
    quotients_bound(dx, -dy, -high, -low, along, steps)
  }
}

// A Position, give or take a strip's width.
type Reach = Int where -5_000_000 <= it <= 5_000_000

proof fn spot_is_in_range(line: Segment, south: Reach, north: Reach, along: Int, steps: Int) {
  require 0 <= along <= steps, steps > 0
  require steps * south <= spot_on(line, along, steps).y <= steps * north
  claim steps * x_range(line, south, north).0
    <= spot_on(line, along, steps).x
    < steps * (x_range(line, south, north).1 + 1)

  Segment { from, to } = line
  if from.y != to.y {
    low = south.clamp(min(from.y, to.y), max(from.y, to.y)) - from.y
    high = north.clamp(min(from.y, to.y), max(from.y, to.y)) - from.y
    quotients_bound(to.x - from.x, to.y - from.y, low, high, along, steps)
    first = ((to.x - from.x) * low).floor_div(to.y - from.y)
    second = ((to.x - from.x) * high).floor_div(to.y - from.y)
    prove x_range(line, south, north).0 == from.x + min(first, second)
    prove x_range(line, south, north).1 == from.x + max(first, second)
  }
}

spec fn offset(at: Int, low: Int, high: Int) -> Int { at - max(low, min(at, high)) }

proof fn each_is_less(a: Int, b: Int, limit: Int) {
  require limit >= 0, squared(a) + squared(b) < squared(limit)
  claim -limit < a < limit and -limit < b < limit
}

// Along one axis, wherever the piece sticks out of the screen, it's on the far side from the spot.
proof fn axis_is_no_closer(screen: (Int, Int), piece: (Int, Int), at: Int, steps: Int) {
  require steps > 0, screen.0 < screen.1, piece.0 < piece.1
  require piece.0 >= screen.0 or at >= steps * screen.0
  require piece.1 <= screen.1 or at <= steps * screen.1
  claim squared(offset(at, steps * screen.0, steps * screen.1))
    <= squared(offset(at, steps * piece.0, steps * piece.1))
}

proof fn stretched_is_no_closer(
  piece: Rect,
  screen: Rect,
  line: Segment,
  width: Limit,
  along: Int,
  steps: Int,
) {
  require stretched_back(screen, piece, line, width).contains(piece), 0 <= along <= steps
  require squared_gap(piece, line, along, steps) < squared(steps * width)
  claim squared_gap(screen, line, along, steps) <= squared_gap(piece, line, along, steps)

  spot = spot_on(line, along, steps)
  each_is_less(
    offset(spot.x, steps * piece.west, steps * piece.east),
    offset(spot.y, steps * piece.south, steps * piece.north),
    steps * width,
  )
  spot_is_in_range(line, piece.south - width, piece.north + width, along, steps)
  spot_is_in_range(transposed(line), piece.west - width, piece.east + width, along, steps)
  axis_is_no_closer((screen.west, screen.east), (piece.west, piece.east), spot.x, steps)
  axis_is_no_closer((screen.south, screen.north), (piece.south, piece.north), spot.y, steps)
}

// ## Square to the line
// Here the screen is a Frame as seen from the spot, and `away` leads from the line toward it.

spec fn hides(f: Frame, away: Vector, p: Vector) -> Bool {
  f.west <= f.east
    and f.south <= f.north
    and (away.x != 0 or away.y != 0)
    and away.x * (if away.x >= 0 { f.west } else { f.east })
        + away.y * (if away.y >= 0 { f.south } else { f.north })
      >= 0
    and (away.x <= 0 or p.x >= f.west)
    and (away.x >= 0 or p.x <= f.east)
    and (away.y <= 0 or p.y >= f.south)
    and (away.y >= 0 or p.y <= f.north)
    and geometry.cross(away, geometry.rightmost(f, away))
      <= geometry.cross(away, p)
      <= geometry.cross(away, geometry.leftmost(f, away))
}

// `p` is hidden by the corner (x, y) of a frame that's wholly to the west of the spot.
proof fn corner_hides(x: Int, y: Int, away: Vector, p: Vector) {
  require away.x > 0, away.y > 0, x < 0, away.x * x + away.y * y >= 0, p.y >= y
  require away.x * (p.y - y) >= away.y * (p.x - x)
  claim y > 0 and squared(x) + squared(y) <= squared(p.x) + squared(p.y)

  // So the step from the corner to `p` leads away from the spot.
  prove x * (p.x - x) + y * (p.y - y) >= 0
}

proof fn hidden_is_no_closer(f: Frame, away: Vector, p: Vector) {
  require hides(f, away, p)
  decreases Int(away.x < 0) + Int(away.y < 0)
  claim geometry.norm(geometry.nearest_in(f)) <= geometry.norm(p)

  nearest = geometry.nearest_in(f)
  if away.x < 0 {
    hidden_is_no_closer(
      Frame { ..f, west: -f.east, east: -f.west },
      Vector { ..away, x: -away.x },
      Vector { ..p, x: -p.x },
    )
  } else if away.y < 0 {
    hidden_is_no_closer(
      Frame { ..f, south: -f.north, north: -f.south },
      Vector { ..away, y: -away.y },
      Vector { ..p, y: -p.y },
    )
  } else if away.x > 0 and away.y > 0 and f.east < 0 {
    corner_hides(f.east, f.south, away, p)
  } else if away.x > 0 and away.y > 0 and f.north < 0 {
    corner_hides(f.north, f.west, Vector { x: away.y, y: away.x }, Vector { x: p.y, y: p.x })
  } else {
    geometry.squares_grow(nearest.x.abs(), p.x.abs())
    geometry.squares_grow(nearest.y.abs(), p.y.abs())
  }
}

spec fn frame_of(rect: Rect, spot: Vector, steps: Int) -> Frame {
  Frame {
    west: steps * rect.west - spot.x,
    south: steps * rect.south - spot.y,
    east: steps * rect.east - spot.x,
    north: steps * rect.north - spot.y,
  }
}

proof fn gap_in_frame(rect: Rect, line: Segment, along: Int, steps: Int) {
  claim squared_gap(rect, line, along, steps)
    == geometry.norm(geometry.nearest_in(frame_of(rect, spot_on(line, along, steps), steps)))

  spot = spot_on(line, along, steps)
  geometry.clamped_from(steps * rect.west, steps * rect.east, spot.x)
  geometry.clamped_from(steps * rect.south, steps * rect.north, spot.y)
}

spec fn lowest(rect: Rect, v: Vector) -> Int {
  opaque
  v.x * (if v.x >= 0 { rect.west } else { rect.east })
    + v.y * (if v.y >= 0 { rect.south } else { rect.north })
}

spec fn highest(rect: Rect, v: Vector) -> Int { -lowest(rect, Vector { x: -v.x, y: -v.y }) }

proof fn between_ends(rect: Rect, v: Vector, z: Vector, steps: Int) {
  require steps * rect.west <= z.x <= steps * rect.east,
    steps * rect.south <= z.y <= steps * rect.north
  claim steps * lowest(rect, v) <= geometry.dot(v, z) <= steps * highest(rect, v)
}

spec fn at(v: Vector, point: Point) -> Int { v.x * point.x + v.y * point.y }

proof fn corners_between_ends(rect: Rect, v: Vector) {
  claim every corner in rect.corners() { lowest(rect, v) <= at(v, corner) <= highest(rect, v) }

  claim any corner in rect.corners() { at(v, corner) == lowest(rect, v) }
  claim any corner in rect.corners() { at(v, corner) == highest(rect, v) }
}

spec fn to_left(line: Segment) -> Vector {
  Vector { x: line.from.y - line.to.y, y: line.to.x - line.from.x }
}

spec fn to_right(line: Segment) -> Vector {
  Vector { x: line.to.y - line.from.y, y: line.from.x - line.to.x }
}

spec fn is_past(piece: Rect, screen: Rect, away: Vector, start: Point) -> Bool {
  (away.x != 0 or away.y != 0)
    and lowest(screen, away) >= at(away, start)
    and (away.x <= 0 or piece.west >= screen.west)
    and (away.x >= 0 or piece.east <= screen.east)
    and (away.y <= 0 or piece.south >= screen.south)
    and (away.y >= 0 or piece.north <= screen.north)
}

spec fn is_within(piece: Rect, screen: Rect, v: Vector) -> Bool {
  lowest(screen, v) <= lowest(piece, v) and highest(piece, v) <= highest(screen, v)
}

proof fn sides_of_screen(screen: Rect, line: Segment) {
  claim screen.corners().any(corner => line.leftward(corner) < 0)
    == (lowest(screen, to_left(line)) < at(to_left(line), line.from))
  claim screen.corners().any(corner => line.leftward(corner) > 0)
    == (lowest(screen, to_right(line)) < at(to_right(line), line.from))
  claim (line.from == line.to) == screen.corners().all(corner => line.leftward(corner) == 0)

  corners_between_ends(screen, to_left(line))
}

proof fn abreast_of_screen(piece: Rect, screen: Rect, line: Segment) {
  claim is_within(piece, screen, geometry.way(line)) == piece.corners().all(point => {
    screen.corners().any(corner => line.forward(corner) <= line.forward(point))
      and screen.corners().any(corner => line.forward(corner) >= line.forward(point))
  })

  v = geometry.way(line)
  corners_between_ends(screen, v)
  corners_between_ends(piece, v)
  prove every point: Point { line.forward(point) == at(v, point) - at(v, line.from) }
}

proof fn square_behind_means(piece: Rect, screen: Rect, line: Segment) {
  claim is_square_behind(piece, screen, line)
    == (is_within(piece, screen, geometry.way(line))
      and (is_past(piece, screen, to_left(line), line.from)
        or is_past(piece, screen, to_right(line), line.from)))

  sides_of_screen(screen, line)
  abreast_of_screen(piece, screen, line)
}

proof fn square_is_no_closer(piece: Rect, screen: Rect, line: Segment, along: Int, steps: Int) {
  require is_square_behind(piece, screen, line), steps >= 0
  claim squared_gap(screen, line, along, steps) <= squared_gap(piece, line, along, steps)

  square_behind_means(piece, screen, line)
  spot = spot_on(line, along, steps)
  away = if is_past(piece, screen, to_left(line), line.from) {
    to_left(line)
  } else {
    to_right(line)
  }

  prove geometry.dot(away, spot) == steps * at(away, line.from)
  past_is_no_closer(piece, screen, away, line.from, spot, steps)
  gap_in_frame(piece, line, along, steps)
  gap_in_frame(screen, line, along, steps)
}

proof fn past_is_no_closer(
  piece: Rect,
  screen: Rect,
  away: Vector,
  start: Point,
  spot: Vector,
  steps: Int,
) {
  require steps >= 0,
    is_past(piece, screen, away, start),
    is_within(piece, screen, Vector { x: -away.y, y: away.x })
  require geometry.dot(away, spot) <= steps * lowest(screen, away)
  claim geometry.norm(geometry.nearest_in(frame_of(screen, spot, steps)))
    <= geometry.norm(geometry.nearest_in(frame_of(piece, spot, steps)))

  across = Vector { x: -away.y, y: away.x }
  p = geometry.nearest_in(frame_of(piece, spot, steps))
  between_ends(piece, across, Vector { x: p.x + spot.x, y: p.y + spot.y }, steps)
  mul_monotonic(lowest(screen, across), lowest(piece, across), steps)
  mul_monotonic(highest(piece, across), highest(screen, across), steps)
  hidden_is_no_closer(frame_of(screen, spot, steps), away, p)
}

// ## Either way

proof fn behind_is_no_closer(
  piece: Rect,
  screen: Rect,
  line: Segment,
  width: Int,
  along: Int,
  steps: Int,
) {
  require is_behind(piece, screen, line, width), 0 <= along <= steps
  require squared_gap(piece, line, along, steps) < squared(steps * width)
  claim squared_gap(screen, line, along, steps) <= squared_gap(piece, line, along, steps)

  if is_square_behind(piece, screen, line) {
    square_is_no_closer(piece, screen, line, along, steps)
  } else {
    stretched_is_no_closer(piece, screen, line, width, along, steps)
  }
}
