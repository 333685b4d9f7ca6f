// The blocks that a building is made of. Lengths are whole centimeters.
import ./geometry { Coordinate, Rect }
import ./names { Name }
import ./site { Ground, StoreyHeight }

// These ranges are far beyond any real building.
pub type Length = Int where 1 <= it <= 1_000_000
pub type Level = Int where -100 <= it <= 100
pub type Floors = Int where 1 <= it <= 100
pub type RoofHeight = Int where 0 <= it <= 1_000

// A box whose walls follow the site's axes. It is solid from its top down to the ground.
pub data Block {
  name: Name,
  x: Coordinate,  // The west wall.
  y: Coordinate,  // The south wall.
  width: Length,
  depth: Length,
  level: Level = 0,  // The storey of its lowest floor.
  floors: Floors,
  roof: RoofHeight = 0,  // What the roof adds to the height. It has no floor area.
}

// The space that a block takes up, which is all that matters to its height, distance and shadow.
pub data Solid { footprint: Rect, top: Int }

pub fn Block.footprint(self) -> Rect {
  Rect { west: @x, south: @y, east: @x + @width, north: @y + @depth }
}

pub fn Block.solid(self, storey_height: StoreyHeight) -> Solid {
  Solid { footprint: @footprint(), top: (@level + @floors) * storey_height + @roof }
}

// In thousandths of a centimeter, which makes it exact.
pub spec fn clearance(solid: Solid, ground: Ground, x: Int, y: Int) -> Int {
  1000 * (solid.top - ground.height) - ground.east_slope * x - ground.north_slope * y
}

// From the top down to the lowest ground under it, rounded up.
pub fn Solid.height_above(self, ground: Ground) -> Int {
  // Nowhere is the top further above the ground, and at one corner it's within a centimeter of
  // that.
  claim every x in @footprint.west..=@footprint.east {
    every y in @footprint.south..=@footprint.north {
      clearance(self, ground, x, y) <= 1000 * result
    }
  }

  claim any x in [@footprint.west, @footprint.east] {
    any y in [@footprint.south, @footprint.north] {
      clearance(self, ground, x, y) > 1000 * (result - 1)
    }
  }

  low_x = if ground.east_slope > 0 { @footprint.west } else { @footprint.east }
  low_y = if ground.north_slope > 0 { @footprint.south } else { @footprint.north }
  rise = ground.east_slope * low_x + ground.north_slope * low_y
  (1000 * (@top - ground.height) - rise).ceil_div(1000)
}

// New values for some of a block's fields. They take effect together, so a wall can be moved
// without the building passing through a shape that nobody meant.
pub data Reshaping {
  x: Coordinate? = none,
  y: Coordinate? = none,
  width: Length? = none,
  depth: Length? = none,
  level: Level? = none,
  floors: Floors? = none,
  roof: RoofHeight? = none,
}

pub fn Block.reshaped(self, to: Reshaping) -> Block {
  Block {
    name: @name,
    x: to.x else @x,
    y: to.y else @y,
    width: to.width else @width,
    depth: to.depth else @depth,
    level: to.level else @level,
    floors: to.floors else @floors,
    roof: to.roof else @roof,
  }
}
