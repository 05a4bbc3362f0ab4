import ./maps { painting }

test "one forced field forces the next" {
  neighbors = maps.with_borders(5, [(0, 1), (0, 4), (0, 3), (4, 1), (4, 2), (4, 3)])
  expect solve(neighbors, painting(".rgb.")) == Solution {
    answer: painting("grgby"),
    steps: [Step { field: 4, paint: :yellow }, Step { field: 0, paint: :green }],
  }
}

// Fields 1 and 2 can only be red or blue. Field 0 borders both, and it settles field 3, then
// field 7, and so the pair.
const around_a_pair: List<(Size, Size)> = [
  (0, 1),
  (0, 2),
  (0, 4),
  (1, 4),
  (1, 5),
  (2, 4),
  (2, 5),
  (3, 0),
  (3, 4),
  (3, 6),
  (3, 7),
  (7, 1),
  (7, 0),
  (7, 4),
]

test "a pair uses up two paints" {
  neighbors = maps.with_borders(8, around_a_pair + [(1, 2)])
  solution = solve(neighbors, painting("....gyr.")) else panic("it's stuck")
  pair = Pair { first: 1, second: 2, paints: (:red, :blue) }
  expect solution.steps[0] == Step { field: 0, paint: :yellow, pair }
  expect solution.answer == painting("ybrbgyrr")
  expect solution.pair_count() == 1
}

test "two fields that don't border each other are no pair" {
  neighbors = maps.with_borders(8, around_a_pair)
  expect next_step(neighbors, painting("....gyr."), none) is none
}

test "it doesn't guess between two paints" {
  expect solve(maps.with_borders(3, [(0, 1), (0, 2)]), painting(".rg")) is none
}

test "a field with no paint left has no answer" {
  neighbors = maps.with_borders(5, [(0, 1), (0, 2), (0, 3), (0, 4)])
  expect solve(neighbors, painting(".rygb")) is none
}

test "a finished sheet takes no steps" {
  expect solve(maps.with_borders(2, [(0, 1)]), painting("rg"))?.steps == []
  expect solve(maps.with_borders(0, []), [])?.steps == []
}

test "what it solves, trying everything solves in just the same way" (paints: [Paint?; 12]) {
  neighbors = maps.bricks(4, 3)
  var clues = List<Paint?>.filled(12, none)
  for field, paint in paints {
    clues[field] = paint
    if maps.has_clash(neighbors, clues) { clues[field] = none }
  }

  if solve(neighbors, clues) is some(solution) {
    expect maps.answers(neighbors, clues) == [solution.answer]
  }
}
