// What the tests of several modules share.
import json
import ./building { Block, Floors, Length, Solid }
import ./geometry { Coordinate, Point, Rect, is_simple }
import ./names { Name }
import ./site { Corner, Site }

// Keller is to the west, Rossi is uphill to the north, and Meier is beyond a slanted side to the
// east. The south side is a street.
pub const site_file: [u8] = embed "../example/site.json"

pub fn hillside() -> Site {
  json.decode<Site>(site_file) catch _ { panic("the example is valid") }
}

pub fn points_at(corners: [(Int, Int)]) -> List<Point> { corners.map(((x, y)) => Point { x, y }) }

// The outline as a site file has it.
pub fn as_plot(outline: [Point]) -> List<Corner> { outline.map(it => Corner { x: it.x, y: it.y }) }

// Rossi's plot goes around Keller's, and touches both ends of the west side.
pub fn with_rossi_around_keller(west_neighbor: Name) -> Site {
  var site = hillside()
  site.boundary[3].neighbor = west_neighbor
  site.neighbors[2].plot = as_plot(points_at([
    (-2000, 2000),
    (5500, 2000),
    (5500, 4500),
    (-2500, 4500),
    (-2500, -500),
    (0, -500),
    (0, 0),
    (-2000, 0),
  ]))
  site
}

pub fn block(
  name: Name,
  x: Coordinate,
  y: Coordinate,
  width: Length,
  depth: Length,
  floors: Floors,
) -> Block {
  Block { name, x, y, width, depth, floors }
}

pub fn solid(west: Int, south: Int, east: Int, north: Int, top: Int) -> Solid {
  Solid { footprint: Rect { west, south, east, north }, top }
}

// Few lists of corners are simple, so this leaves out each corner that would spoil the outline.
pub fn grown(start: [Point], corners: [Point]) -> List<Point> {
  var outline = copy start
  for i, corner in corners {
    at = i * 5 % outline.size
    outline.insert(at, corner)
    if not is_simple(outline) { outline.remove(at) }
  }

  outline
}
