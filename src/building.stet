// The blocks that a building is made of. Lengths are whole centimeters.
import ./geometry { Coordinate }
import ./names { Name }

// These ranges are far beyond any real building.
pub type Length = Int where 1 <= it <= 1_000_000
pub type Level = Int where -100 <= it <= 100
pub type Floors = Int where 1 <= it <= 100
pub type RoofHeight = Int where 0 <= it <= 1_000

// A box whose walls follow the site's axes. It is solid from its top down to the ground.
pub data Block {
  name: Name,
  x: Coordinate,  // The west wall.
  y: Coordinate,  // The south wall.
  width: Length,
  depth: Length,
  level: Level = 0,  // The storey of its lowest floor.
  floors: Floors,
  roof: RoofHeight = 0,  // What the roof adds to the height. It has no floor area.
}

// New values for some of a block's fields. They take effect together, so a wall can be moved
// without the building passing through a shape that nobody meant.
pub data Reshaping {
  x: Coordinate? = none,
  y: Coordinate? = none,
  width: Length? = none,
  depth: Length? = none,
  level: Level? = none,
  floors: Floors? = none,
  roof: RoofHeight? = none,
}

pub fn Block.reshaped(self, to: Reshaping) -> Block {
  Block {
    name: @name,
    x: to.x else @x,
    y: to.y else @y,
    width: to.width else @width,
    depth: to.depth else @depth,
    level: to.level else @level,
    floors: to.floors else @floors,
    roof: to.roof else @roof,
  }
}
