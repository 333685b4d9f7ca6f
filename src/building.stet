// The blocks that a building is made of. Lengths are whole centimeters.

pub type Name = Text where is_name(it), "must be 1 to 32 lower-case letters, digits or dashes"

fn is_name(text: Str) -> Bool {
  1 <= text.size <= 32 and text.bytes.all(c => c is 'a'..='z' | '0'..='9' | '-')
}

// These ranges are far beyond any real plot: 10 km, and 100 storeys.
pub type Coordinate = Int where -1_000_000 <= it <= 1_000_000
pub type Length = Int where 1 <= it <= 1_000_000
pub type Level = Int where -100 <= it <= 100
pub type Floors = Int where 1 <= it <= 100
pub type RoofHeight = Int where 0 <= it <= 1_000

// A box whose walls follow the site's axes. It is solid from its top down to the ground.
pub data Block {
  name: Name,
  x: Coordinate,  // The west wall.
  y: Coordinate,  // The south wall.
  width: Length,
  depth: Length,
  level: Level = 0,  // The storey of its lowest floor.
  floors: Floors,
  roof: RoofHeight = 0,  // What the roof adds to the height. It has no floor area.
}
