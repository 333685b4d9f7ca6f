// An outline is a polygon's corners, in order either way round.
part of geometry

pub fn edges(outline: [Point]) -> List<Segment> {
  List.filled_by(outline.size, i => Segment {
    from: outline[i],
    to: outline[(i + 1) % outline.size],
  })
}

// Whether the outline encloses one area, without crossing or touching itself.
pub fn is_simple(outline: [Point]) -> Bool {
  if outline.size < 3 { return false }
  all = edges(outline)
  for i, edge in all {
    next = all[(i + 1) % all.size]
    if edge.has(next.to) or next.has(edge.from) { return false }
    for j in i + 2..all.size {
      is_previous = i == 0 and j == all.size - 1
      if not is_previous and edge.meets(all[j]) { return false }
    }
  }

  true
}

fn Segment.has(self, point: Point) -> Bool {
  @leftward(point) == 0
    and min(@from.x, @to.x) <= point.x <= max(@from.x, @to.x)
    and min(@from.y, @to.y) <= point.y <= max(@from.y, @to.y)
}

fn Segment.separates(self, other: Segment) -> Bool {
  @leftward(other.from).sign() * @leftward(other.to).sign() < 0
}

fn Segment.meets(self, other: Segment) -> Bool {
  (@separates(other) and other.separates(self))
    or @has(other.from)
    or @has(other.to)
    or other.has(@from)
    or other.has(@to)
}

// Whether all of `rect` is within a simple outline, which it may touch.
pub fn encloses(outline: [Point], rect: Rect) -> Bool {
  claim never panics

  if edges(outline).any(edge => rect.is_crossed_by(edge)) { return false }

  // It's now all on one side, so ask about its center.
  edges(outline).count(edge => edge.passes_east_of_center(rect)) % 2 == 1
}

// The center is halfway between two corners, so doubling makes its numbers whole.
fn Segment.passes_east_of_center(self, rect: Rect) -> Bool {
  y = rect.south + rect.north
  left = @leftward(rect.corners()[0]) + @leftward(rect.corners()[2])
  (2 * @from.y <= y < 2 * @to.y and left > 0) or (2 * @to.y <= y < 2 * @from.y and left < 0)
}

// ## Where a line leads in and out

// A place that's `along / steps` of the way along a line. It may be beyond either end.
data Fraction { along: Int, steps: Int } where steps > 0

// Where the line would cross the outline, if it had no ends and ran just to the left of here.
fn Segment.crossings(self, outline: [Point]) -> List<Fraction> {
  edges(outline)
    .filter(edge => (@leftward(edge.from) > 0) != (@leftward(edge.to) > 0))
    .map(edge => {
      along = edge.leftward(@from)
      steps = along - edge.leftward(@to)
      Fraction { along: along * steps.sign(), steps: steps.abs() }
    })
}

// Whether that line is within the outline just after `at`. Each crossing leads in or out.
fn is_within_after(at: Fraction, crossings: [Fraction]) -> Bool {
  crossings_up_to(at, crossings) % 2 == 1
}

fn crossings_up_to(at: Fraction, crossings: [Fraction]) -> Int {
  crossings.count(it => i128(it.along) * at.steps <= i128(at.along) * it.steps)
}
