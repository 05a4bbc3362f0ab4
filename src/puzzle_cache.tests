test "it gives each recipe's own puzzle, and keeps one for each" {
  easy = Recipe { seed: 1, field_count: 15, level: :easy }
  other = each(
    Recipe { ..easy, seed: 2 },
    Recipe { ..easy, field_count: 16 },
    Recipe { ..easy, level: :medium },
  )
  var cache = PuzzleCache.new()
  for recipe in [easy, other, easy, other] { expect cache.make(recipe) == maker.make(recipe) }
  expect cache.puzzles.size == 2
}
