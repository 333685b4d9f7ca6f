// Why adding up the tiles' areas counts each square centimeter of floor once.
part of floors

proof fn run_adds_up(low: Int, high: Int, amount: Int, from: Int, to: Int) {
  decreases to - from
  claim range_list(from, to).sum(at => if low <= at < high { amount } else { 0 })
    == max(min(high, to) - max(low, from), 0) * amount

  if from < to { run_adds_up(low, high, amount, from, to - 1) }
}

spec fn cells_of(rect: Rect) -> Int {
  positions().sum(x => positions().sum(y => Int(has_cell(rect, x, y))))
}

proof fn area_counts_cells(rect: Rect) {
  claim cells_of(rect) == rect.area()

  depth = rect.north - rect.south
  prove every x in positions() {
    positions().sum(y => Int(has_cell(rect, x, y)))
      == if rect.west <= x < rect.east { depth } else { 0 }
  } by {
    run_adds_up(rect.south, rect.north, Int(rect.west <= x < rect.east), -4_000_000, 4_000_000)
  }

  run_adds_up(rect.west, rect.east, depth, -4_000_000, 4_000_000)
}

spec fn layers(rects: [Rect]) -> Int {
  positions().sum(x => positions().sum(y => times_covered(rects, x, y)))
}

proof fn areas_count_layers(rects: [Rect]) {
  decreases rects.size
  claim rects.sum(rect => rect.area()) == layers(rects)

  if rects.last() is some(last) {
    earlier = rects[..rects.size - 1]
    areas_count_layers(earlier)
    area_counts_cells(last)
    prove every x in positions() {
      positions().sum(y => times_covered(rects, x, y))
        == positions().sum(y => times_covered(earlier, x, y))
          + positions().sum(y => Int(has_cell(last, x, y)))
    }
  }
}

proof fn tiles_add_up(laid: [Rect], blocks: [Block], level: Int) {
  require every x: Int {
    every y: Int {
      times_covered(laid, x, y) == Int(any block in blocks { has_floor_at(block, level, x, y) })
    }
  }

  claim laid.sum(tile => tile.area()) == area_at(blocks, level)
  claim area_at(blocks, level) >= 0

  areas_count_layers(laid)
}

proof fn none_between(blocks: [Block], from: Int, to: Int) {
  require every block in blocks { to <= block.level or block.level + block.floors <= from }
  claim every level in from..to { area_at(blocks, level) == 0 }
  claim range_list(from, to).sum(it => area_at(blocks, it)) == 0
  claim range_list(from, to).filter(it => area_at(blocks, it) > 0).is_empty()
}

proof fn levels_split_at(blocks: [Block], end: Int) {
  require -100 <= end <= 200
  claim levels().filter(it => area_at(blocks, it) > 0)
    == range_list(-100, end).filter(it => area_at(blocks, it) > 0)
      + range_list(end, 200).filter(it => area_at(blocks, it) > 0)

  prove levels() == range_list(-100, end) + range_list(end, 200)
}
