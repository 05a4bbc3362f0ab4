import ./maps

test "a paint is free unless a neighbor has it" {
  neighbors = maps.with_borders(4, [(0, 1), (0, 2), (2, 3)])
  painted = maps.painting(".rgb")
  expect neighbors.free_paints(painted, 0) == [:yellow, :blue]
  expect neighbors.free_paints(painted, 1) == [:red, :yellow, :green, :blue]
}

test "a border counts once, from both sides" {
  expect maps.with_borders(3, [(0, 2), (2, 0)]).of == [[2], [], [0]]
}
