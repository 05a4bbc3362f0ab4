import ./maps { painting }

test "one forced field forces the next" {
  neighbors = maps.with_borders(5, [(0, 1), (0, 4), (0, 3), (4, 1), (4, 2), (4, 3)])
  expect solve(neighbors, painting(".rgb.")) == Solution {
    answer: painting("grgby"),
    steps: [Step { field: 4, paint: :yellow }, Step { field: 0, paint: :green }],
  }
}

test "it doesn't guess between two paints" {
  expect solve(maps.with_borders(3, [(0, 1), (0, 2)]), painting(".rg")) is none
}

test "a field with no paint left has no answer" {
  neighbors = maps.with_borders(5, [(0, 1), (0, 2), (0, 3), (0, 4)])
  expect solve(neighbors, painting(".rygb")) is none
}

test "a finished sheet takes no steps" {
  expect solve(maps.with_borders(2, [(0, 1)]), painting("rg"))?.steps == []
  expect solve(maps.with_borders(0, []), [])?.steps == []
}

test "what it solves, trying everything solves in just the same way" (paints: [Paint?; 12]) {
  neighbors = maps.bricks(4, 3)
  var clues = List<Paint?>.filled(12, none)
  for field, paint in paints {
    clues[field] = paint
    if maps.has_clash(neighbors, clues) { clues[field] = none }
  }

  if solve(neighbors, clues) is some(solution) {
    expect maps.answers(neighbors, clues) == [solution.answer]
  }
}
