// Whether a shared side runs along a neighbor's plot.
part of geometry

// Whether each spot on the line is inside a simple outline, or at most `tolerance` from it, rounded
// down. The spots are evenly spread from end to end, and at most a centimeter apart.
pub fn Segment.keeps_to(self, outline: [Point], tolerance: Int) -> Bool {
  require @from != @to

  steps = (@from.squared_distance_to(@to) - 1).isqrt() + 1
  SideCheck {
    line: self,
    steps,
    edges: edges(outline),
    crossings: @crossings(outline),
    tolerance,
  }.passes(0, steps)
}

// The line's spots are numbered from 0 to `steps`.
data SideCheck {
  line: Segment,
  steps: Int,
  edges: List<Segment>,
  crossings: List<Fraction>,
  tolerance: Int,
}

// A line can have millions of spots, so this settles a whole stretch at once where it can.
fn SideCheck.passes(self, first: Int, last: Int) -> Bool {
  require 0 <= first <= last
  decreases last - first

  // The ground near one edge is convex, so it has all that's between two of its spots.
  if @edges.any(edge => @is_near(first, edge) and @is_near(last, edge)) { return true }

  crossed = @crossed_by(first)
  if crossed % 2 == 1 and crossed == @crossed_by(last) { return true }
  if first == last { return false }

  middle = (first + last) / 2

  // allow(deep-input): a line can only be halved 24 times.
  @passes(first, middle) and @passes(middle + 1, last)
}

fn SideCheck.crossed_by(self, spot: Int) -> Int {
  crossings_up_to(Fraction { along: spot, steps: @steps }, @crossings)
}

// As `Segment.distance_to` would say, but a spot needn't be at whole centimeters. Multiplying by
// `steps` makes it exact.
fn SideCheck.is_near(self, spot: Int, edge: Segment) -> Bool {
  Segment { from, to } = @line
  x: i128 = @steps * (from.x - edge.from.x) + spot * (to.x - from.x)
  y: i128 = @steps * (from.y - edge.from.y) + spot * (to.y - from.y)
  (edge_x, edge_y) = (edge.to.x - edge.from.x, edge.to.y - edge.from.y)
  too_far: i128 = @steps * (@tolerance + 1)

  forward = x * edge_x + y * edge_y
  if forward <= 0 { return x * x + y * y < too_far * too_far }

  squared_length = edge.from.squared_distance_to(edge.to)
  if forward >= i128(@steps) * squared_length {
    (past_x, past_y) = (x - @steps * edge_x, y - @steps * edge_y)
    return past_x * past_x + past_y * past_y < too_far * too_far
  }

  // Between Coordinates, this is at most 1.2e19, so its square fits.
  offset = y * edge_x - x * edge_y
  offset * offset < too_far * too_far * squared_length
}
