// What the tests of several modules share.
import json
import ./building { Block, Floors, Length }
import ./geometry { Coordinate }
import ./names { Name }
import ./site { Site }

// Keller is to the west, Rossi is uphill to the north, and Meier is beyond a slanted side to the
// east. The south side is a street.
pub const site_file: [u8] = embed "../example/site.json"

pub fn hillside() -> Site {
  json.decode<Site>(site_file) catch _ { panic("the example is valid") }
}

pub fn block(
  name: Name,
  x: Coordinate,
  y: Coordinate,
  width: Length,
  depth: Length,
  floors: Floors,
) -> Block {
  Block { name, x, y, width, depth, floors }
}
