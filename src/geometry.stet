// Exact geometry on the plan, in whole centimeters. x runs east, and y runs north. This file has
// the shapes, and its parts answer questions about them.
part geometry/distances, geometry/gardens, geometry/outlines, geometry/sides, proofs/distance

// 10 km either way, which is far beyond any real plot.
pub type Coordinate = Int where -1_000_000 <= it <= 1_000_000

// The far wall of a block can be at twice a Coordinate, which this has room to spare for.
pub type Position = Int where -4_000_000 <= it <= 4_000_000

pub data Point { x: Position, y: Position }
pub data Segment { from: Point, to: Point }

pub data Rect { west: Position, south: Position, east: Position, north: Position }
  where west < east and south < north

// ## Points and segments

fn Point.squared_distance_to(self, other: Point) -> Int {
  (@x - other.x) * (@x - other.x) + (@y - other.y) * (@y - other.y)
}

pub fn Segment.reversed(self) -> Segment { Segment { from: @to, to: @from } }

// How far `point` is to the left of the segment's line, times the segment's length.
pub fn Segment.leftward(self, point: Point) -> Int {
  (@to.x - @from.x) * (point.y - @from.y) - (@to.y - @from.y) * (point.x - @from.x)
}

// How far `point` is along the segment's line, times the segment's length.
pub fn Segment.forward(self, point: Point) -> Int {
  (@to.x - @from.x) * (point.x - @from.x) + (@to.y - @from.y) * (point.y - @from.y)
}

// ## Rectangles

pub fn Rect.area(self) -> Int { (@east - @west) * (@north - @south) }

pub fn Rect.corners(self) -> [Point; 4] {
  [
    Point { x: @west, y: @south },
    Point { x: @east, y: @south },
    Point { x: @east, y: @north },
    Point { x: @west, y: @north },
  ]
}

pub fn Rect.contains(self, other: Rect) -> Bool {
  @west <= other.west and other.east <= @east and @south <= other.south and other.north <= @north
}

// Cuts across its longer side. A single square centimeter has no halves.
pub fn Rect.halves(self) -> (Rect, Rect)? {
  (width, depth) = (@east - @west, @north - @south)
  if width > depth {
    middle = @west + width / 2
    return (Rect { ..self, east: middle }, Rect { ..self, west: middle })
  }

  if depth == 1 { return none }
  middle = @south + depth / 2
  (Rect { ..self, north: middle }, Rect { ..self, south: middle })
}

// Whether the line passes through its inside. Touching it isn't enough.
fn Rect.is_crossed_by(self, line: Segment) -> Bool {
  corners = @corners()
  min(line.from.x, line.to.x) < @east
    and max(line.from.x, line.to.x) > @west
    and min(line.from.y, line.to.y) < @north
    and max(line.from.y, line.to.y) > @south
    and corners.any(corner => line.leftward(corner) > 0)
    and corners.any(corner => line.leftward(corner) < 0)
}

// Whether it has the square centimeter whose south-west corner is (x, y).
pub spec fn has_cell(rect: Rect, x: Int, y: Int) -> Bool {
  rect.west <= x < rect.east and rect.south <= y < rect.north
}

// Whether `cell` is one of the rectangle's square centimeters.
pub spec fn is_cell_of(cell: Rect, rect: Rect) -> Bool {
  cell.east == cell.west + 1 and cell.north == cell.south + 1 and rect.contains(cell)
}

pub spec fn times_covered(rects: [Rect], x: Int, y: Int) -> Int {
  rects.count(rect => has_cell(rect, x, y))
}

// What's left of the rectangle outside `hole`, in pieces that don't overlap.
fn Rect.without(self, hole: Rect) -> List<Rect> {
  claim every piece in result { @contains(piece) and not hole.contains(piece) }
  claim every x: Int {
    every y: Int {
      times_covered(result, x, y) == Int(has_cell(self, x, y) and not has_cell(hole, x, y))
    }
  }

  (west, east) = (max(@west, hole.west), min(@east, hole.east))
  (south, north) = (max(@south, hole.south), min(@north, hole.north))
  if west >= east or south >= north { return [self] }

  var pieces = List<Rect>()
  if @west < west { pieces.push(Rect { ..self, east: west }) }
  if east < @east { pieces.push(Rect { ..self, west: east }) }
  if @south < south {
    pieces.push(Rect { west, south: @south, east, north: south })
  }

  if north < @north {
    pieces.push(Rect { west, south: north, east, north: @north })
  }

  pieces
}

pub fn cut_out(rects: [Rect], hole: Rect) -> List<Rect> {
  claim every piece in result {
    not hole.contains(piece) and any rect in rects { rect.contains(piece) }
  }

  claim every x: Int {
    every y: Int {
      times_covered(result, x, y)
        == if has_cell(hole, x, y) { 0 } else { times_covered(rects, x, y) }
    }
  }

  var pieces = List<Rect>()
  for rect in rects { pieces.append(rect.without(hole)) }

  pieces
}
