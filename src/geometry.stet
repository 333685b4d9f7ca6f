// Exact geometry on the plan, in whole centimeters. x runs east, and y runs north.
part proofs/distance

// 10 km either way, which is far beyond any real plot.
pub type Coordinate = Int where -1_000_000 <= it <= 1_000_000

// The far wall of a block can be at twice a Coordinate, which this has room to spare for.
pub type Position = Int where -4_000_000 <= it <= 4_000_000

pub data Point { x: Position, y: Position }
pub data Segment { from: Point, to: Point }

pub data Rect { west: Position, south: Position, east: Position, north: Position }
  where west < east and south < north

// ## Points and segments

fn Point.squared_distance_to(self, other: Point) -> Int {
  (@x - other.x) * (@x - other.x) + (@y - other.y) * (@y - other.y)
}

pub fn Segment.reversed(self) -> Segment { Segment { from: @to, to: @from } }

// How far `point` is to the left of the segment's line, times the segment's length.
pub fn Segment.leftward(self, point: Point) -> Int {
  (@to.x - @from.x) * (point.y - @from.y) - (@to.y - @from.y) * (point.x - @from.x)
}

// How far `point` is along the segment's line, times the segment's length.
pub fn Segment.forward(self, point: Point) -> Int {
  (@to.x - @from.x) * (point.x - @from.x) + (@to.y - @from.y) * (point.y - @from.y)
}

pub spec fn squared(n: Int) -> Int { n * n }

// The spot that's `along / steps` of the way along a line. Multiplying by `steps` makes it exact.
pub spec fn spot_on(line: Segment, along: Int, steps: Int) -> Vector {
  Vector {
    x: steps * line.from.x + along * (line.to.x - line.from.x),
    y: steps * line.from.y + along * (line.to.y - line.from.y),
  }
}

pub spec data Vector { x: Int, y: Int }

// The square of the distance from that spot to `point`, at the same scale.
pub spec fn squared_gap_to(point: Point, line: Segment, along: Int, steps: Int) -> Int {
  spot = spot_on(line, along, steps)
  squared(steps * point.x - spot.x) + squared(steps * point.y - spot.y)
}

// Rounded down, so it's below a limit exactly when the true distance is.
pub fn Segment.distance_to(self, point: Point) -> Int {
  claim never panics
  claim result >= 0

  // No spot on the segment is closer than this, and one is less than a centimeter further.
  claim every steps: Int {
    every along in 0..=steps {
      squared_gap_to(point, self, along, steps) >= squared(steps * result)
    }
  }

  claim any steps: Int {
    any along in 0..=steps {
      squared_gap_to(point, self, along, steps) < squared(steps * (result + 1))
    }
  }

  squared_length = @from.squared_distance_to(@to)
  if @forward(point) <= 0 {
    distance = @from.squared_distance_to(point).isqrt()
    proof start_is_nearest(self, point, distance)
    return distance
  }

  if @forward(point) >= squared_length {
    distance = @to.squared_distance_to(point).isqrt()
    proof end_is_nearest(self, point, distance)
    return distance
  }

  offset = i128(@leftward(point))

  // By Pythagoras, the point is no further from the line than from its start, so this fits an Int.
  spec from_start = @from.squared_distance_to(point)
  proof leg_is_shorter(offset, @forward(point), from_start, squared_length)
  distance = Int(offset * offset / squared_length).isqrt()
  proof foot_is_nearest(self, point, distance)
  distance
}

fn Segment.has(self, point: Point) -> Bool {
  @leftward(point) == 0
    and min(@from.x, @to.x) <= point.x <= max(@from.x, @to.x)
    and min(@from.y, @to.y) <= point.y <= max(@from.y, @to.y)
}

fn Segment.separates(self, other: Segment) -> Bool {
  @leftward(other.from).sign() * @leftward(other.to).sign() < 0
}

fn Segment.meets(self, other: Segment) -> Bool {
  (@separates(other) and other.separates(self))
    or @has(other.from)
    or @has(other.to)
    or other.has(@from)
    or other.has(@to)
}

// ## Rectangles

pub fn Rect.area(self) -> Int { (@east - @west) * (@north - @south) }

pub fn Rect.corners(self) -> [Point; 4] {
  [
    Point { x: @west, y: @south },
    Point { x: @east, y: @south },
    Point { x: @east, y: @north },
    Point { x: @west, y: @north },
  ]
}

pub fn Rect.contains(self, other: Rect) -> Bool {
  @west <= other.west and other.east <= @east and @south <= other.south and other.north <= @north
}

// Cuts across its longer side. A single square centimeter has no halves.
pub fn Rect.halves(self) -> (Rect, Rect)? {
  (width, depth) = (@east - @west, @north - @south)
  if width > depth {
    middle = @west + width / 2
    return (Rect { ..self, east: middle }, Rect { ..self, west: middle })
  }

  if depth == 1 { return none }
  middle = @south + depth / 2
  (Rect { ..self, north: middle }, Rect { ..self, south: middle })
}

// Whether the line passes through its inside. Touching it isn't enough.
fn Rect.is_crossed_by(self, line: Segment) -> Bool {
  corners = @corners()
  min(line.from.x, line.to.x) < @east
    and max(line.from.x, line.to.x) > @west
    and min(line.from.y, line.to.y) < @north
    and max(line.from.y, line.to.y) > @south
    and corners.any(corner => line.leftward(corner) > 0)
    and corners.any(corner => line.leftward(corner) < 0)
}

// The square of the distance from a spot on the line to the rectangle, at the spot's scale.
pub spec fn squared_gap(rect: Rect, line: Segment, along: Int, steps: Int) -> Int {
  spot = spot_on(line, along, steps)
  squared(spot.x - max(steps * rect.west, min(spot.x, steps * rect.east)))
    + squared(spot.y - max(steps * rect.south, min(spot.y, steps * rect.north)))
}

// Rounded down, so it's below a limit exactly when the true distance is.
pub fn Rect.distance_to(self, line: Segment) -> Int {
  claim never panics
  claim result >= 0

  // **Distance.** No spot on the line is closer than this, and one is less than a centimeter
  // further.
  claim every steps: Int {
    every along in 0..=steps {
      squared_gap(self, line, along, steps) >= squared(steps * result)
    }
  }

  claim any steps: Int {
    any along in 0..=steps {
      squared_gap(self, line, along, steps) < squared(steps * (result + 1))
    }
  }

  if @is_crossed_by(line) {
    proof crossing_touches(self, line)
    return 0
  }

  // The shortest way between the two starts at an end of the line or at a corner.
  var least = min(@distance_to_point(line.from), @distance_to_point(line.to))
  for corner in @corners() { least = min(least, line.distance_to(corner)) }
  proof none_is_closer(self, line, least)
  proof one_is_as_close(self, line, least)
  least
}

fn Rect.distance_to_point(self, point: Point) -> Int {
  claim result >= 0 and is_root(result, norm(nearest_in(seen_from(point, self))))

  nearest = Point { x: point.x.clamp(@west, @east), y: point.y.clamp(@south, @north) }
  nearest.squared_distance_to(point).isqrt()
}

// Whether it has the square centimeter whose south-west corner is (x, y).
pub spec fn has_cell(rect: Rect, x: Int, y: Int) -> Bool {
  rect.west <= x < rect.east and rect.south <= y < rect.north
}

// Whether `cell` is one of the rectangle's square centimeters.
pub spec fn is_cell_of(cell: Rect, rect: Rect) -> Bool {
  cell.east == cell.west + 1 and cell.north == cell.south + 1 and rect.contains(cell)
}

pub spec fn times_covered(rects: [Rect], x: Int, y: Int) -> Int {
  rects.count(rect => has_cell(rect, x, y))
}

// What's left of the rectangle outside `hole`, in pieces that don't overlap.
fn Rect.without(self, hole: Rect) -> List<Rect> {
  claim every piece in result { @contains(piece) and not hole.contains(piece) }
  claim every x: Int {
    every y: Int {
      times_covered(result, x, y) == Int(has_cell(self, x, y) and not has_cell(hole, x, y))
    }
  }

  (west, east) = (max(@west, hole.west), min(@east, hole.east))
  (south, north) = (max(@south, hole.south), min(@north, hole.north))
  if west >= east or south >= north { return [self] }

  var pieces = List<Rect>()
  if @west < west { pieces.push(Rect { ..self, east: west }) }
  if east < @east { pieces.push(Rect { ..self, west: east }) }
  if @south < south {
    pieces.push(Rect { west, south: @south, east, north: south })
  }

  if north < @north {
    pieces.push(Rect { west, south: north, east, north: @north })
  }

  pieces
}

pub fn cut_out(rects: [Rect], hole: Rect) -> List<Rect> {
  claim every piece in result {
    not hole.contains(piece) and any rect in rects { rect.contains(piece) }
  }

  claim every x: Int {
    every y: Int {
      times_covered(result, x, y)
        == if has_cell(hole, x, y) { 0 } else { times_covered(rects, x, y) }
    }
  }

  var pieces = List<Rect>()
  for rect in rects { pieces.append(rect.without(hole)) }

  pieces
}

// ## Outlines
// An outline is a polygon's corners, in order either way round.

pub fn edges(outline: [Point]) -> List<Segment> {
  List.filled_by(outline.size, i => Segment {
    from: outline[i],
    to: outline[(i + 1) % outline.size],
  })
}

// Whether the outline encloses one area, without crossing or touching itself.
pub fn is_simple(outline: [Point]) -> Bool {
  if outline.size < 3 { return false }
  all = edges(outline)
  for i, edge in all {
    next = all[(i + 1) % all.size]
    if edge.has(next.to) or next.has(edge.from) { return false }
    for j in i + 2..all.size {
      is_previous = i == 0 and j == all.size - 1
      if not is_previous and edge.meets(all[j]) { return false }
    }
  }

  true
}

// Whether all of `rect` is within a simple outline, which it may touch.
pub fn encloses(outline: [Point], rect: Rect) -> Bool {
  claim never panics

  if edges(outline).any(edge => rect.is_crossed_by(edge)) { return false }

  // It's now all on one side, so ask about its center.
  edges(outline).count(edge => edge.passes_east_of_center(rect)) % 2 == 1
}

// The center is halfway between two corners, so doubling makes its numbers whole.
fn Segment.passes_east_of_center(self, rect: Rect) -> Bool {
  y = rect.south + rect.north
  left = @leftward(rect.corners()[0]) + @leftward(rect.corners()[2])
  (2 * @from.y <= y < 2 * @to.y and left > 0) or (2 * @to.y <= y < 2 * @from.y and left < 0)
}

// ## Between two outlines

// Whether `rect` covers any ground, however little, that's inside one simple outline and outside
// another. Touching that ground isn't enough.
pub fn Rect.covers_ground(self, inside: [Point], outside: [Point]) -> Bool {
  claim never panics
  claim if result { not encloses(outside, self) }

  if encloses(outside, self) { return false }

  // An outline has no holes, so `outside` can't surround such ground by itself. It also borders on
  // a wall or on an edge of `inside`, so it's enough to look along those. The walls have it on
  // their left.
  edges(@corners()).any(wall => wall.has_ground_on_left(self, inside, outside))
    or edges(inside).any(edge => {
      @is_crossed_by(edge)
        and [edge, edge.reversed()].any(line => line.has_ground_on_left(self, inside, outside))
    })
}

// Whether any ground just to the left of the line is under `rect`, inside one outline and outside
// the other.
fn Segment.has_ground_on_left(self, rect: Rect, inside: [Point], outside: [Point]) -> Bool {
  rect_crossings = @crossings(rect.corners())
  inside_crossings = @crossings(inside)
  outside_crossings = @crossings(outside)
  [rect_crossings, inside_crossings, outside_crossings].any(places => places.any(at => {
    is_within_after(at, rect_crossings)
      and is_within_after(at, inside_crossings)
      and not is_within_after(at, outside_crossings)
  }))
}

// A place that's `along / steps` of the way along a line. It may be beyond either end.
data Fraction { along: Int, steps: Int } where steps > 0

// Where the line would cross the outline, if it had no ends and ran just to the left of here.
fn Segment.crossings(self, outline: [Point]) -> List<Fraction> {
  edges(outline)
    .filter(edge => (@leftward(edge.from) > 0) != (@leftward(edge.to) > 0))
    .map(edge => {
      along = edge.leftward(@from)
      steps = along - edge.leftward(@to)
      Fraction { along: along * steps.sign(), steps: steps.abs() }
    })
}

// Whether that line is within the outline just after `at`. Each crossing leads in or out.
fn is_within_after(at: Fraction, crossings: [Fraction]) -> Bool {
  crossings_up_to(at, crossings) % 2 == 1
}

fn crossings_up_to(at: Fraction, crossings: [Fraction]) -> Int {
  crossings.count(it => i128(it.along) * at.steps <= i128(at.along) * it.steps)
}

// ## Along an outline

// Whether each spot on the line is inside a simple outline, or at most `tolerance` from it, rounded
// down. The spots are evenly spread from end to end, and at most a centimeter apart.
pub fn Segment.keeps_to(self, outline: [Point], tolerance: Int) -> Bool {
  require @from != @to

  steps = (@from.squared_distance_to(@to) - 1).isqrt() + 1
  SideCheck {
    line: self,
    steps,
    edges: edges(outline),
    crossings: @crossings(outline),
    tolerance,
  }.passes(0, steps)
}

// The line's spots are numbered from 0 to `steps`.
data SideCheck {
  line: Segment,
  steps: Int,
  edges: List<Segment>,
  crossings: List<Fraction>,
  tolerance: Int,
}

// A line can have millions of spots, so this settles a whole stretch at once where it can.
fn SideCheck.passes(self, first: Int, last: Int) -> Bool {
  require 0 <= first <= last
  decreases last - first

  // The ground near one edge is convex, so it has all that's between two of its spots.
  if @edges.any(edge => @is_near(first, edge) and @is_near(last, edge)) { return true }

  crossed = @crossed_by(first)
  if crossed % 2 == 1 and crossed == @crossed_by(last) { return true }
  if first == last { return false }

  middle = (first + last) / 2

  // allow(deep-input): a line can only be halved 24 times.
  @passes(first, middle) and @passes(middle + 1, last)
}

fn SideCheck.crossed_by(self, spot: Int) -> Int {
  crossings_up_to(Fraction { along: spot, steps: @steps }, @crossings)
}

// As `Segment.distance_to` would say, but a spot needn't be at whole centimeters. Multiplying by
// `steps` makes it exact.
fn SideCheck.is_near(self, spot: Int, edge: Segment) -> Bool {
  Segment { from, to } = @line
  x: i128 = @steps * (from.x - edge.from.x) + spot * (to.x - from.x)
  y: i128 = @steps * (from.y - edge.from.y) + spot * (to.y - from.y)
  (edge_x, edge_y) = (edge.to.x - edge.from.x, edge.to.y - edge.from.y)
  too_far: i128 = @steps * (@tolerance + 1)

  forward = x * edge_x + y * edge_y
  if forward <= 0 { return x * x + y * y < too_far * too_far }

  squared_length = edge.from.squared_distance_to(edge.to)
  if forward >= i128(@steps) * squared_length {
    (past_x, past_y) = (x - @steps * edge_x, y - @steps * edge_y)
    return past_x * past_x + past_y * past_y < too_far * too_far
  }

  // Between Coordinates, this is at most 1.2e19, so its square fits.
  offset = y * edge_x - x * edge_y
  offset * offset < too_far * too_far * squared_length
}
