// Why deciding about whole pieces gives the answer that their square centimeters would get.
part of envelope

spec fn screens_cell(cell: Rect, screens: [Rect], line: Segment, width: Int) -> Bool {
  cell.distance_to(line) >= width or any screen in screens { is_behind(cell, screen, line, width) }
}

spec fn screens_all(footprint: Rect, screens: [Rect], line: Segment, width: Int) -> Bool {
  every cell: Rect {
    if is_cell_of(cell, footprint) { screens_cell(cell, screens, line, width) }
  }
}

// Whatever isn't screened is in one of the pieces.
spec fn holds_the_rest(
  pieces: [Rect],
  footprint: Rect,
  screens: [Rect],
  line: Segment,
  width: Int,
) -> Bool {
  every cell: Rect {
    if is_cell_of(cell, footprint) {
      screens_cell(cell, screens, line, width) or any piece in pieces { piece.contains(cell) }
    }
  }
}

// ## Distances

proof fn part_is_no_closer_to_spot(whole: Rect, part: Rect, line: Segment, along: Int, steps: Int) {
  require whole.contains(part), steps > 0
  claim squared_gap(whole, line, along, steps) <= squared_gap(part, line, along, steps)

  spot = spot_on(line, along, steps)
  axis_is_no_closer((whole.west, whole.east), (part.west, part.east), spot.x, steps)
  axis_is_no_closer((whole.south, whole.north), (part.south, part.north), spot.y, steps)
}

proof fn is_closer_than(limit: Int, rect: Rect, line: Segment, along: Int, steps: Int) {
  require limit >= 0, 0 <= along <= steps <= Int.max_value()
  require squared_gap(rect, line, along, steps) < squared(steps * limit)
  claim rect.distance_to(line) < limit

  if rect.distance_to(line) >= limit {
    geometry.squares_grow(steps * limit, steps * rect.distance_to(line))
  }
}

proof fn part_is_no_closer(whole: Rect, part: Rect, line: Segment) {
  require whole.contains(part)
  claim whole.distance_to(line) <= part.distance_to(line)

  limit = part.distance_to(line) + 1
  prove every steps: Int {
    every along in 0..=steps {
      if squared_gap(part, line, along, steps) < squared(steps * limit) {
        whole.distance_to(line) < limit
      }
    }
  } by {
    part_is_no_closer_to_spot(whole, part, line, along, steps)
    is_closer_than(limit, whole, line, along, steps)
  }
}

spec fn nearest_start(low: Int, high: Int, at: Int, steps: Int) -> Int {
  if steps > 0 { max(low, min(at.floor_div(steps), high - 1)) } else { low }
}

proof fn nearest_start_is_as_close(low: Int, high: Int, at: Int, steps: Int) {
  require low < high, steps > 0
  claim offset(
    at,
    steps * nearest_start(low, high, at, steps),
    steps * (nearest_start(low, high, at, steps) + 1),
  ) == offset(at, steps * low, steps * high)
}

spec fn nearest_cell(rect: Rect, line: Segment, along: Int, steps: Int) -> Rect {
  opaque

  claim is_cell_of(result, rect)

  spot = spot_on(line, along, steps)
  west = nearest_start(rect.west, rect.east, spot.x, steps)
  south = nearest_start(rect.south, rect.north, spot.y, steps)
  Rect { west, south, east: west + 1, north: south + 1 }
}

proof fn nearest_cell_is_close(rect: Rect, line: Segment, width: Int, along: Int, steps: Int) {
  require width >= 0, 0 <= along <= steps <= Int.max_value()
  require squared_gap(rect, line, along, steps) < squared(steps * width)
  claim squared_gap(nearest_cell(rect, line, along, steps), line, along, steps)
    == squared_gap(rect, line, along, steps)
  claim nearest_cell(rect, line, along, steps).distance_to(line) < width

  spot = spot_on(line, along, steps)
  nearest_start_is_as_close(rect.west, rect.east, spot.x, steps)
  nearest_start_is_as_close(rect.south, rect.north, spot.y, steps)
  is_closer_than(width, nearest_cell(rect, line, along, steps), line, along, steps)
}

proof fn a_screen_is_as_close(
  footprint: Rect,
  screens: [Rect],
  line: Segment,
  width: Limit,
  along: Int,
  steps: Int,
) {
  require screens_all(footprint, screens, line, width), footprint.distance_to(line) < width
  require 0 <= along <= steps <= Int.max_value()
  require squared_gap(footprint, line, along, steps)
    < squared(steps * (footprint.distance_to(line) + 1))
  claim any screen in screens { screen.distance_to(line) <= footprint.distance_to(line) }

  limit = footprint.distance_to(line) + 1
  cell = nearest_cell(footprint, line, along, steps)
  nearest_cell_is_close(footprint, line, limit, along, steps)
  prove every screen in screens {
    if is_behind(cell, screen, line, width) { screen.distance_to(line) < limit }
  } by {
    behind_is_no_closer(cell, screen, line, width, along, steps)
    is_closer_than(limit, screen, line, along, steps)
  }
}

proof fn settled_early(footprint: Rect, screens: [Rect], line: Segment, width: Limit) {
  claim if footprint.distance_to(line) >= width
      or any screen in screens { screen.contains(footprint) } {
    screens_all(footprint, screens, line, width)
  }

  claim if footprint.distance_to(line) < width and screens_all(footprint, screens, line, width) {
    any screen in screens { screen.distance_to(line) <= footprint.distance_to(line) }
  }

  prove every cell: Rect {
    if is_cell_of(cell, footprint) { footprint.distance_to(line) <= cell.distance_to(line) }
  } by {
    part_is_no_closer(footprint, cell, line)
  }

  prove every screen in screens {
    every cell: Rect {
      if screen.contains(cell) { is_behind(cell, screen, line, width) }
    }
  }

  if footprint.distance_to(line) < width and screens_all(footprint, screens, line, width) {
    prove every steps: Int {
      every along in 0..=steps {
        if squared_gap(footprint, line, along, steps)
            < squared(steps * (footprint.distance_to(line) + 1)) {
          any screen in screens { screen.distance_to(line) <= footprint.distance_to(line) }
        }
      }
    } by {
      a_screen_is_as_close(footprint, screens, line, width, along, steps)
    }
  }
}

// ## A part of what's behind a screen is behind it too

proof fn quotient_is_between(dx: Int, dy: Int, low: Int, middle: Int, high: Int) {
  require dy != 0, low <= middle <= high
  claim min((dx * low).floor_div(dy), (dx * high).floor_div(dy))
    <= (dx * middle).floor_div(dy)
    <= max((dx * low).floor_div(dy), (dx * high).floor_div(dy))

  mul_monotonic(low, middle, dx.abs())
  mul_monotonic(middle, high, dx.abs())
}

proof fn nearest_is_in_range(line: Segment, south: Reach, y: Reach, north: Reach) {
  require line.from.y != line.to.y, south <= y <= north
  claim x_range(line, south, north).0 <= x_nearest(line, y) <= x_range(line, south, north).1

  Segment { from, to } = line
  (least, most) = (min(from.y, to.y), max(from.y, to.y))
  quotient_is_between(
    to.x - from.x,
    to.y - from.y,
    south.clamp(least, most) - from.y,
    y.clamp(least, most) - from.y,
    north.clamp(least, most) - from.y,
  )
}

proof fn range_narrows(line: Segment, south: Reach, north: Reach, low: Reach, high: Reach) {
  require south <= low <= high <= north
  claim x_range(line, south, north).0 <= x_range(line, low, high).0
  claim x_range(line, south, north).1 >= x_range(line, low, high).1

  if line.from.y != line.to.y {
    nearest_is_in_range(line, south, low, north)
    nearest_is_in_range(line, south, high, north)
  }
}

proof fn part_is_stretched_over(
  whole: Rect,
  part: Rect,
  screen: Rect,
  line: Segment,
  width: Limit,
) {
  require whole.contains(part), stretched_back(screen, whole, line, width).contains(part)
  claim is_behind(part, screen, line, width)

  range_narrows(
    line,
    whole.south - width,
    whole.north + width,
    part.south - width,
    part.north + width,
  )
  range_narrows(
    transposed(line),
    whole.west - width,
    whole.east + width,
    part.west - width,
    part.east + width,
  )
}

proof fn part_is_within(whole: Rect, part: Rect, v: Vector) {
  require whole.contains(part)
  claim is_within(part, whole, v)
}

proof fn part_is_square_behind(whole: Rect, part: Rect, screen: Rect, line: Segment, width: Limit) {
  require whole.contains(part), is_square_behind(whole, screen, line)
  claim is_behind(part, screen, line, width)

  square_behind_means(whole, screen, line)
  square_behind_means(part, screen, line)
  part_is_within(whole, part, geometry.way(line))
}

proof fn pieces_are_behind(pieces: [Rect], screens: [Rect], line: Segment, width: Limit) {
  require every piece in pieces {
    any screen in screens { is_square_behind(piece, screen, line) }
  }

  claim every piece in pieces { screens_all(piece, screens, line, width) }

  prove every piece in pieces {
    every screen in screens {
      every cell: Rect {
        if is_cell_of(cell, piece) and is_square_behind(piece, screen, line) {
          is_behind(cell, screen, line, width)
        }
      }
    }
  } by {
    part_is_square_behind(piece, cell, screen, line, width)
  }
}

proof fn cut_out_is_behind(
  before: [Rect],
  after: [Rect],
  footprint: Rect,
  screens: [Rect],
  screen: Rect,
  line: Segment,
  width: Limit,
) {
  require screens.has(screen), holds_the_rest(before, footprint, screens, line, width)
  require every x: Int {
    every y: Int {
      geometry.times_covered(after, x, y)
        == if has_cell(stretched_back(screen, footprint, line, width), x, y) {
          0
        } else {
          geometry.times_covered(before, x, y)
        }
    }
  }

  claim holds_the_rest(after, footprint, screens, line, width)

  prove every cell: Rect {
    if is_cell_of(cell, footprint) and not screens_cell(cell, screens, line, width) {
      any piece in after { piece.contains(cell) }
    }
  } by {
    if stretched_back(screen, footprint, line, width).contains(cell) {
      part_is_stretched_over(footprint, cell, screen, line, width)
    }

    prove geometry.times_covered(after, cell.west, cell.south) > 0
  }
}

proof fn far_pieces_can_go(
  pieces: [Rect],
  footprint: Rect,
  screens: [Rect],
  line: Segment,
  width: Limit,
) {
  require holds_the_rest(pieces, footprint, screens, line, width)
  claim holds_the_rest(
    pieces.filter(piece => piece.distance_to(line) < width),
    footprint,
    screens,
    line,
    width,
  )

  prove every piece in pieces {
    every cell: Rect {
      if piece.contains(cell) { piece.distance_to(line) <= cell.distance_to(line) }
    }
  } by {
    part_is_no_closer(piece, cell, line)
  }
}
