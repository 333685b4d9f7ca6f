// What a neighbor has agreed to, and whether a block stays within it.
//
// The building is "beside" a neighbor where it's closer to their shared boundary than the office's
// limit. Each spot of it there has to be in or behind an agreed block that's at least as tall.
// Their garden is beside them too, but nothing there can be agreed to, so a Review checks that.
part proofs/cells, proofs/screens

import ./building { Solid }
import ./geometry {
  Frame, Point, Rect, Segment, Vector, has_cell, is_cell_of, spot_on, squared, squared_gap,
}
import ./site { Limit }

// The ground that's less than `width` from any of the lines.
pub data Strip { lines: List<Segment>, width: Int }

pub fn Strip.reaches(self, footprint: Rect) -> Bool {
  @lines.any(line => footprint.distance_to(line) < @width)
}

pub fn Strip.runs_along(self, line: Segment) -> Bool {
  @lines.has(line) or @lines.has(line.reversed())
}

// The order and the direction of the lines make no difference.
pub fn Strip.is_same_as(self, other: Strip) -> Bool {
  @width == other.width
    and @lines.all(line => other.runs_along(line))
    and other.lines.all(line => @runs_along(line))
}

// The blocks that reached into a neighbor's strip when they agreed.
pub data Envelope { strip: Strip, solids: List<Solid> }

// The rule at the top of this file, for each square centimeter and each side.
pub spec fn Envelope.covers(self, solid: Solid) -> Bool {
  opaque
  every line in @strip.lines {
    every cell: Rect {
      if is_cell_of(cell, solid.footprint) and cell.distance_to(line) < @strip.width {
        any agreed in @solids {
          agreed.top >= solid.top and is_behind(cell, agreed.footprint, line, @strip.width)
        }
      }
    }
  }
}

pub fn Envelope.allows(self, solid: Solid) -> Bool {
  claim result == @covers(solid)

  // A block that doesn't reach the strip is allowed, whatever its size.
  claim if not @strip.reaches(solid.footprint) { result }

  // So is one that they agreed to, or any part of it.
  claim if any agreed in @solids {
    agreed.top >= solid.top and agreed.footprint.contains(solid.footprint)
  } {
    result
  }

  // No block is allowed too close to a side, unless they agreed to one that was at least as close
  // to that side and at least as tall.
  claim if result {
    every line in @strip.lines {
      solid.footprint.distance_to(line) >= @strip.width or any agreed in @solids {
        agreed.top >= solid.top and is_as_close(agreed.footprint, solid.footprint, line)
      }
    }
  }

  as_tall = @solids.filter(agreed => agreed.top >= solid.top).map(agreed => agreed.footprint)
  @strip.lines.all(line => is_screened(solid.footprint, as_tall, line, @strip.width))
}

pub fn Envelope.allows_all(self, solids: [Solid]) -> Bool { solids.all(solid => @allows(solid)) }

spec fn is_as_close(agreed: Rect, footprint: Rect, line: Segment) -> Bool {
  agreed.contains(footprint) or agreed.distance_to(line) <= footprint.distance_to(line)
}

// Whether all of `footprint` that's within `width` of the line is in or behind the screens.
fn is_screened(footprint: Rect, screens: [Rect], line: Segment, width: Limit) -> Bool {
  decreases footprint.east - footprint.west + footprint.north - footprint.south
  claim result == screens_all(footprint, screens, line, width)
  claim if footprint.distance_to(line) >= width { result }
  claim if any screen in screens { screen.contains(footprint) } { result }
  claim if result and footprint.distance_to(line) < width {
    any screen in screens { is_as_close(screen, footprint, line) }
  }

  distance = footprint.distance_to(line)
  proof settled_early(footprint, screens, line, width)
  if distance >= width or screens.any(screen => screen.contains(footprint)) { return true }
  if screens.all(screen => screen.distance_to(line) > distance) { return false }

  // A wall can also come closer to just a part of the line, by getting longer or by sliding along.
  exposed = exposed_pieces(footprint, screens, line, width)
  if exposed.all(piece => screens.any(screen => is_square_behind(piece, screen, line))) {
    proof pieces_are_behind(exposed, screens, line, width)
    return true
  }

  // A piece may be partly behind a screen, and partly behind another or outside the strip.
  (first, second) = footprint.halves() else return false

  // allow(deep-input): a footprint can only be halved 46 times.
  is_screened(first, screens, line, width) and is_screened(second, screens, line, width)
}

// The pieces of `footprint` that reach into the strip, and aren't behind a screen along an axis.
fn exposed_pieces(footprint: Rect, screens: [Rect], line: Segment, width: Limit) -> List<Rect> {
  claim holds_the_rest(result, footprint, screens, line, width)
  claim every piece in result { footprint.contains(piece) }
  claim if result.has(footprint) {
    every screen in screens {
      not stretched_back(screen, footprint, line, width).contains(footprint)
    }
  }

  var exposed: List<Rect> = [footprint]
  for at, screen in screens {
    invariant holds_the_rest(exposed, footprint, screens, line, width)
    invariant every piece in exposed { footprint.contains(piece) }
    invariant if exposed.has(footprint) {
      every done in screens[..at] {
        not stretched_back(done, footprint, line, width).contains(footprint)
      }
    }

    spec before = exposed
    exposed = geometry.cut_out(exposed, stretched_back(screen, footprint, line, width))
    proof cut_out_is_behind(before, exposed, footprint, screens, screen, line, width)
    proof far_pieces_can_go(exposed, footprint, screens, line, width)
    exposed.retain(piece => piece.distance_to(line) < width)
  }

  exposed
}

// ## Behind a screen
// There are two ways to be behind one: along an axis, as blocks are moved, or square to the line.
// They're the same unless the line is slanted. Neither comes closer to any point of it.

pub spec fn is_behind(piece: Rect, screen: Rect, line: Segment, width: Int) -> Bool {
  opaque
  Limit.of(width) is some(limit)
    and (stretched_back(screen, piece, line, limit).contains(piece)
      or is_square_behind(piece, screen, line))
}

// Stretches the screen as far as `footprint` goes, in each direction that leads away from all of
// the line that's within `width` of the footprint.
fn stretched_back(screen: Rect, footprint: Rect, line: Segment, width: Limit) -> Rect {
  claim never panics

  (line_west, line_east) = x_range(line, footprint.south - width, footprint.north + width)
  (line_south, line_north) =
    x_range(transposed(line), footprint.west - width, footprint.east + width)
  Rect {
    west: if line_west > screen.west { min(screen.west, footprint.west) } else { screen.west },
    south: if line_south > screen.south {
      min(screen.south, footprint.south)
    } else {
      screen.south
    },
    east: if line_east < screen.east { max(screen.east, footprint.east) } else { screen.east },
    north: if line_north < screen.north {
      max(screen.north, footprint.north)
    } else {
      screen.north
    },
  }
}

// The least and greatest x of the part of the line between two values of y, rounded down.
fn x_range(line: Segment, south: Int, north: Int) -> (Int, Int) {
  Segment { from, to } = line
  if from.y == to.y { return (min(from.x, to.x), max(from.x, to.x)) }
  (first, second) = (x_nearest(line, south), x_nearest(line, north))
  (min(first, second), max(first, second))
}

fn x_nearest(line: Segment, y: Int) -> Int {
  Segment { from, to } = line
  along = y.clamp(min(from.y, to.y), max(from.y, to.y)) - from.y
  from.x + ((to.x - from.x) * along).floor_div(to.y - from.y)
}

fn transposed(line: Segment) -> Segment {
  Segment {
    from: Point { x: line.from.y, y: line.from.x },
    to: Point { x: line.to.y, y: line.to.x },
  }
}

// Whether the shortest way from each point of `piece` to the line leads through the screen.
fn is_square_behind(piece: Rect, screen: Rect, line: Segment) -> Bool {
  claim never panics

  corners = screen.corners()
  is_on_left = corners.any(corner => line.leftward(corner) > 0)
  if is_on_left == corners.any(corner => line.leftward(corner) < 0) { return false }

  side = if is_on_left { 1 } else { -1 }
  (away_x, away_y) = (side * (line.from.y - line.to.y), side * (line.to.x - line.from.x))
  is_past_the_front = (away_x <= 0 or piece.west >= screen.west)
    and (away_x >= 0 or piece.east <= screen.east)
    and (away_y <= 0 or piece.south >= screen.south)
    and (away_y >= 0 or piece.north <= screen.north)

  is_past_the_front and piece.corners().all(point => {
    corners.any(corner => line.forward(corner) <= line.forward(point))
      and corners.any(corner => line.forward(corner) >= line.forward(point))
  })
}

// ## What the rule means to a neighbor

// The building that they agree to is allowed.
pub proof fn covers_what_was_agreed(agreed: Envelope, solid: Solid) {
  require Limit.of(agreed.strip.width) is not none
  require agreed.solids.has(solid) or not agreed.strip.reaches(solid.footprint)
  claim agreed.covers(solid)

  screens: [Rect] = if agreed.solids.has(solid) { [solid.footprint] } else { [] }
  prove every line in agreed.strip.lines {
    screens_all(solid.footprint, screens, line, agreed.strip.width)
  } by {
    settled_early(solid.footprint, screens, line, agreed.strip.width)
  }
}

// **Elsewhere.** If a building was allowed, so is any block whose every square centimeter beside
// the neighbor was already built at least as tall.
pub proof fn survives_changes_elsewhere(agreed: Envelope, before: [Solid], now: Solid) {
  require every was in before { agreed.covers(was) }
  require every cell: Rect {
    if is_cell_of(cell, now.footprint) and agreed.strip.reaches(cell) {
      any was in before { was.top >= now.top and was.footprint.contains(cell) }
    }
  }

  claim agreed.covers(now)
}

// **Closer or taller.** From no spot on the boundary is an allowed block too close, unless one that
// they agreed to was at least as close to that very spot, and at least as tall.
pub proof fn comes_no_closer(agreed: Envelope, now: Solid, line: Segment, along: Int, steps: Int) {
  require agreed.covers(now), agreed.strip.lines.has(line), agreed.strip.width >= 0
  require 0 <= along <= steps <= Int.max_value()
  require squared_gap(now.footprint, line, along, steps) < squared(steps * agreed.strip.width)
  claim any was in agreed.solids {
    was.top >= now.top
      and squared_gap(was.footprint, line, along, steps)
        <= squared_gap(now.footprint, line, along, steps)
  }

  cell = nearest_cell(now.footprint, line, along, steps)
  nearest_cell_is_close(now.footprint, line, agreed.strip.width, along, steps)
  prove every was in agreed.solids {
    if is_behind(cell, was.footprint, line, agreed.strip.width) {
      squared_gap(was.footprint, line, along, steps) <= squared_gap(cell, line, along, steps)
    }
  } by {
    behind_is_no_closer(cell, was.footprint, line, agreed.strip.width, along, steps)
  }
}
