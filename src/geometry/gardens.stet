// Whether a block covers ground that's on one plot and outside another, as a garden is.
part of geometry

// Whether `rect` covers any ground, however little, that's inside one simple outline and outside
// another. Touching that ground isn't enough.
pub fn Rect.covers_ground(self, inside: [Point], outside: [Point]) -> Bool {
  claim never panics
  claim if result { not encloses(outside, self) }

  if encloses(outside, self) { return false }

  // An outline has no holes, so `outside` can't surround such ground by itself. It also borders on
  // a wall or on an edge of `inside`, so it's enough to look along those. The walls have it on
  // their left.
  edges(@corners()).any(wall => wall.has_ground_on_left(self, inside, outside))
    or edges(inside).any(edge => {
      @is_crossed_by(edge)
        and [edge, edge.reversed()].any(line => line.has_ground_on_left(self, inside, outside))
    })
}

// Whether any ground just to the left of the line is under `rect`, inside one outline and outside
// the other.
fn Segment.has_ground_on_left(self, rect: Rect, inside: [Point], outside: [Point]) -> Bool {
  rect_crossings = @crossings(rect.corners())
  inside_crossings = @crossings(inside)
  outside_crossings = @crossings(outside)
  [rect_crossings, inside_crossings, outside_crossings].any(places => places.any(at => {
    is_within_after(at, rect_crossings)
      and is_within_after(at, inside_crossings)
      and not is_within_after(at, outside_crossings)
  }))
}
