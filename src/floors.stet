// Floor area. All blocks share the same storeys, so where they overlap on one, they share a floor.
part proofs/area

import ./building { Block }
import ./geometry { Rect, has_cell, times_covered }

pub data Storey { level: Int, area: Int }

spec fn has_floor_at(block: Block, level: Int, x: Int, y: Int) -> Bool {
  block.level <= level < block.level + block.floors
    and block.x <= x < block.x + block.width
    and block.y <= y < block.y + block.depth
}

// Every x or y, and every level, at which a block could have a floor.
spec fn positions() -> List<Int> { range_list(-4_000_000, 4_000_000) }

pub spec fn levels() -> List<Int> { range_list(-100, 200) }

// Counts the square centimeters one by one, so none can count twice.
pub spec fn area_at(blocks: [Block], level: Int) -> Int {
  opaque
  positions()
    .sum(x => positions().sum(y => Int(any block in blocks { has_floor_at(block, level, x, y) })))
}

pub spec fn total_area(blocks: [Block]) -> Int { levels().sum(level => area_at(blocks, level)) }

// One storey's floor, as rectangles whose areas can be added up.
fn tiles(blocks: [Block], level: Int) -> List<Rect> {
  // Each square centimeter is in one tile if any block has a floor there, and otherwise in none.
  claim every x: Int {
    every y: Int {
      times_covered(result, x, y) == Int(any block in blocks { has_floor_at(block, level, x, y) })
    }
  }

  var laid = List<Rect>()
  for block in blocks {
    if block.level <= level < block.level + block.floors {
      laid = geometry.cut_out(laid, block.footprint())
      laid.push(block.footprint())
    }
  }

  laid
}

// **Floor area.** Each storey that has any floor is listed once, from the lowest up, with the area
// that counting gives.
pub spec fn are_storeys_of(listed: [Storey], blocks: [Block]) -> Bool {
  listed.map(it => it.level) == levels().filter(level => area_at(blocks, level) > 0)
    and every storey in listed { storey.area == area_at(blocks, storey.level) }
}

pub fn storeys(blocks: [Block]) -> List<Storey> {
  claim are_storeys_of(result, blocks)
  claim result.sum(it => it.area) == total_area(blocks)

  proof if blocks.is_empty() { none_between(blocks, -100, 200) }
  lowest = blocks.map(block => Int(block.level)).min() else return []
  end = blocks.map(block => block.level + block.floors).max() else return []
  var found = List<Storey>()
  proof none_between(blocks, -100, lowest)
  for level in lowest..end {
    invariant found.map(it => it.level)
      == range_list(-100, level).filter(it => area_at(blocks, it) > 0)
    invariant found.sum(it => it.area) == range_list(-100, level).sum(it => area_at(blocks, it))
    invariant every storey in found { storey.area == area_at(blocks, storey.level) }

    laid = tiles(blocks, level)
    area = laid.sum(tile => tile.area())
    proof tiles_add_up(laid, blocks, level)
    if area > 0 { found.push(Storey { level, area }) }
  }

  proof none_between(blocks, end, 200)
  proof levels_split_at(blocks, end)
  found
}
