import ./samples { block }

fn areas(blocks: [Block]) -> List<(Int, Int)> { storeys(blocks).map(it => (it.level, it.area)) }

expect areas([]) == []

test "blocks share a floor only on the storeys where they overlap" {
  house = block("house", 0, 0, 10, 10, 2)
  expect areas([house, Block { ..house, name: "twin" }]) == [(0, 100), (1, 100)]
  expect areas([house, block("wing", 5, 5, 10, 10, 1)]) == [(0, 175), (1, 100)]
  expect areas([house, Block { ..block("cellar", 0, 0, 5, 5, 1), level: -2 }])
    == [(-2, 25), (0, 100), (1, 100)]
}

test "the largest block's area is exact" {
  largest = block("largest", 1_000_000, 1_000_000, 1_000_000, 1_000_000, 100)
  expect storeys([largest, largest]).sum(it => it.area) == 100_000_000_000_000
}

type Small = Int where 1 <= it <= 5
data SmallBlock { x: Small, y: Small, width: Small, depth: Small, level: Small, floors: Small }

test "the areas are those of painting each block onto graph paper" (drawn: List<SmallBlock>) {
  var painted = Set<(Int, Int, Int)>(), blocks = List<Block>()
  for it in drawn {
    blocks.push(Block {
      ..block("b", it.x, it.y, it.width, it.depth, it.floors),
      level: it.level - 3,
    })

    for floor in 0..it.floors {
      for x in it.x..it.x + it.width {
        for y in it.y..it.y + it.depth { painted.add((it.level - 3 + floor, x, y)) }
      }
    }
  }

  counted = List.filled_by(12, i => (i - 3, painted.count(cell => cell.0 == i - 3)))
  expect areas(blocks) == counted.filter(it => it.1 > 0).map(it => (it.0, Int(it.1)))
}
