import random
import ./maps

test "paints every field, and no neighbors match" (seed: u32) {
  neighbors = maps.bricks(5, 6)
  var rng = random.new(seed)
  for _ in 0..100 {
    painted = try_coloring(neighbors, edit rng) else continue
    expect painted.size == 30 and not painted.has(none)
    expect not maps.has_clash(neighbors, painted)
    return
  }

  panic("a hundred dead ends")
}

test "five fields that all border each other can't be painted" (seed: u32) {
  var neighbors = Neighbors.new(5), rng = random.new(seed)
  for a in 0..5 {
    for b in 0..a { neighbors.add_border(a, b) }
  }

  expect try_coloring(neighbors, edit rng) is none
}
