// Floor area. All blocks share the same storeys, so where they overlap on one, they share a floor.
import ./building { Block }
import ./geometry { Rect, has_cell, times_covered }

pub data Storey { level: Int, area: Int }

spec fn has_floor_at(block: Block, level: Int, x: Int, y: Int) -> Bool {
  block.level <= level < block.level + block.floors
    and block.x <= x < block.x + block.width
    and block.y <= y < block.y + block.depth
}

// One storey's floor, as rectangles whose areas can be added up.
fn tiles(blocks: [Block], level: Int) -> List<Rect> {
  // **Floor area.** Each square centimeter is in exactly one tile if any block has a floor there,
  // and otherwise in none.
  claim every x: Int {
    every y: Int {
      times_covered(result, x, y) == Int(any block in blocks { has_floor_at(block, level, x, y) })
    }
  }

  var laid = List<Rect>()
  for block in blocks {
    if block.level <= level < block.level + block.floors {
      laid = geometry.cut_out(laid, block.footprint())
      laid.push(block.footprint())
    }
  }

  laid
}

// The storeys that have any floor, from the lowest up.
pub fn storeys(blocks: [Block]) -> List<Storey> {
  lowest = blocks.map(block => Int(block.level)).min() else return []
  end = blocks.map(block => block.level + block.floors).max() else return []
  var found = List<Storey>()
  for level in lowest..end {
    area = tiles(blocks, level).sum(tile => tile.area())
    if area > 0 { found.push(Storey { level, area }) }
  }

  found
}
