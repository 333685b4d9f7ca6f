// The blocks that a building is made of. Lengths are whole centimeters.
import ./geometry { Coordinate }
import ./names { Name }

// These ranges are far beyond any real building.
pub type Length = Int where 1 <= it <= 1_000_000
pub type Level = Int where -100 <= it <= 100
pub type Floors = Int where 1 <= it <= 100
pub type RoofHeight = Int where 0 <= it <= 1_000

// A box whose walls follow the site's axes. It is solid from its top down to the ground.
pub data Block {
  name: Name,
  x: Coordinate,  // The west wall.
  y: Coordinate,  // The south wall.
  width: Length,
  depth: Length,
  level: Level = 0,  // The storey of its lowest floor.
  floors: Floors,
  roof: RoofHeight = 0,  // What the roof adds to the height. It has no floor area.
}
