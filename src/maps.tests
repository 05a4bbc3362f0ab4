// Small maps for tests, with no shapes.
import ./paints { Neighbors, Paint }

pub fn with_borders(field_count: Size, borders: [(Size, Size)]) -> Neighbors {
  var neighbors = Neighbors.new(field_count)
  for (a, b) in borders { neighbors.add_border(a, b) }
  neighbors
}

// Fields that are laid like the bricks in a wall.
pub fn bricks(columns: Size, rows: Size) -> Neighbors {
  var neighbors = Neighbors.new(columns * rows)
  for row in 0..rows {
    for column in 0..columns {
      field = row * columns + column
      if column > 0 { neighbors.add_border(field, field - 1) }
      if row == 0 { continue }

      neighbors.add_border(field, field - columns)
      beside = if row % 2 == 0 { column - 1 } else { column + 1 }
      if 0 <= beside < columns { neighbors.add_border(field, (row - 1) * columns + beside) }
    }
  }

  neighbors
}

// Reads a letter for each field, as in "rg.b", where a dot is a blank field.
pub fn painting(letters: Str) -> List<Paint?> {
  letters.bytes.map(letter => Paint.all.filter(paint => paint.name[0] == letter).first())
}

pub fn has_clash(neighbors: Neighbors, painted: [Paint?]) -> Bool {
  for field, others in neighbors.of {
    if painted[field] is not none and others.any(other => painted[other] == painted[field]) {
      return true
    }
  }

  false
}

// Lists the ways to finish a sheet by trying every paint in every blank field. It stops at two.
pub fn answers(neighbors: Neighbors, painted: [Paint?]) -> List<List<Paint?>> {
  if has_clash(neighbors, painted) { return [] }

  // The order doesn't change what's found, but the most hemmed-in field reaches a clash soonest.
  blanks = List.filled_by(painted.size, field => field).filter(field => painted[field] is none)
  blank = blanks.max_by(
    field => Paint.all.count(paint => neighbors.of[field].any(other => painted[other] == paint))
  ) else return [copy painted]

  var found = List<List<Paint?>>()
  for paint in Paint.all {
    var tried = copy painted
    tried[blank] = paint
    found += answers(neighbors, tried)
    if found.size >= 2 { break }
  }

  found
}
