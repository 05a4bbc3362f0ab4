import ./maker { Recipe }
import ./paints { Neighbors, Paint }
import ./puzzle { Level }
import ./reader
import ./reader/borders
import ./reader/hatchings
import ./reader/key_labels
import ./reader/layout
import ./roster
import ./samples { key_of, sample, sheet_of }
import ./sheet
import ./svg

fn choices(neighbors: Neighbors, painted: [Paint?], field: Size) -> List<Text> {
  around = neighbors.of[field].filter_map(other => painted[other])
  Paint.all.filter(paint => not around.has(paint)).map(paint => Text(paint.name))
}

test "a child with the sheet can follow the key's numbers and words to its answer" {
  level = each(Level.all)
  made = sample(level, field_count: each(15, 30, 80), seed: u64(each(4..8)))
  page = key_of(made)
  fields = reader.patches(sheet_of(made))
  neighbors = borders.neighbors(fields)
  labels = key_labels.of(page)
  lines = reader.texts(page)
  var painted = fields.map(field => field.paint)

  for at, label in labels {
    expect label.number == at + 1 and painted[label.field] is none
    var left = choices(neighbors, painted, label.field)
    notes = lines.filter(line => line.starts_with("For {label.number}:"))
    expect notes.size == if label.is_square { 1 } else { 0 }

    for note in notes {
      // The pair is really needed, since no field can be painted without one.
      expect labels[at..].all(later => choices(neighbors, painted, later.field).size > 1)

      note_words = note.replace(",", "").words().map(word => Text(word))
      [a, b] = note_words.filter_map(word => word.to_int()).map(number => labels[number - 1].field)
        else panic("{note} doesn't name two fields")
      both = note_words.filter(word => Paint.from_name(word) is not none)
      expect neighbors.of[label.field].has(a) and neighbors.of[label.field].has(b)
      expect neighbors.of[a].has(b) and both.size == 2
      expect choices(neighbors, painted, a) == both and choices(neighbors, painted, b) == both
      left.retain(paint => not both.has(paint))
      expect note.ends_with("That leaves {left.join(" ")}.")
    }

    expect left.size == 1
    painted[label.field] = Paint.from_name(left[0])
  }

  expect not painted.has(none)
  expect painted == reader.patches(page).map(field => field.paint)
  expect page.contains(full_page.legend().xml()) and not reader.is_half_page(page)
  expect layout.faults(page) == []
  expect not labels[0].is_square
  squares = labels.count(label => label.is_square)
  expect match level {
    :easy => squares == 0
    :medium => 1 <= squares <= 2
    :hard => 3 <= squares <= 6
  }
}

fn with_six_pairs() -> Puzzle {
  for seed in 5..50 {
    made = sample(:hard, field_count: 80, seed: u64(seed))
    if made.solution.pair_count() == 6 { return made }
  }

  panic("no hard puzzle has six pairs")
}

test "the longest key fits on its page, with nothing in the way of anything else" {
  made = with_six_pairs()
  options = Recipe { seed: u64.max_value(), field_count: 80, level: :medium }.options()
  page = draw("Gooseberry Meadow Farm", options, made)
  expect reader.texts(page).count(line => line.starts_with("For ")) == 6
  expect layout.faults(page) == []
}

test "it says what a round number means, and a square one if there is one" {
  level = each(Level.all)
  lines = reader.texts(key_of(sample(level)))
  expect lines.has(
    "Go in order. When you reach a round number, its neighbors already have the other three paints."
  )
  expect lines.has("A square number needs a pair of its neighbors, which also border each other:")
    == (level != :easy)
}

// The small key has the map, the numbers and the words of the full one, which is tested above.
fn check_half_page(half: Str, entry: Entry) {
  full = draw(entry.farm_name, entry.recipe.options(), entry.made)
  expect reader.is_half_page(half) and layout.faults(half) == []
  expect key_labels.of(half) == key_labels.of(full)

  (small, large) = (reader.patches(half), reader.patches(full))
  expect small.map(field => field.paint) == large.map(field => field.paint)
  expect small.map(field => field.corners) == large.map(field => {
    field.corners.map(((x, y)) => (30.0 + 0.65 * (x - 50.0), 130.0 + 0.65 * (y - 220.0)))
  })

  var lines = reader.texts(half)
  expect lines.remove(2) == entry.child.name
  expect lines.join(" ") == reader.texts(full).join(" ")
  expect reader.boxes(half).map(swatch => swatch.paint) == [:red, :yellow, :green, :blue]
  for paint in Paint.all {
    usual = hatchings.of(full, paint)
    expect hatchings.of(half, paint) == hatchings.Hatching {
      ..usual,
      tile: 0.65 * usual.tile,
      stroke_width: 0.65 * usual.stroke_width,
    }
  }
}

test "a set's keys go two to a page, in the list's order" {
  lines = ["Ada, easy, 15", "Ben", "Chloe, hard, 80", "Ada, hard"]
  count = each(1..5)
  set = class_set.make(7, roster.parse(lines[..count].join("\n"), :medium, 30))
  pages = svg.pages(draw_set(set))
  expect pages.map(page => page.size) == List.filled(count / 2, 2) + List.filled(count % 2, 1)
  for at, entry in set.entries { check_half_page(pages[at / 2][at % 2], entry) }
}

// A browser takes the first clip with an id, whichever picture it's in.
test "clips that share an id in a document have the same outline" {
  set = class_set.make(7, roster.parse("Ada\nBen\nChloe\nDev", :medium, 80))
  html = if each(true, false) { draw_set(set) } else { sheet.draw_set(set) }
  clips = Set.of(html.lines().filter(line => line.starts_with("<clipPath")).map(line => Text(line)))
  expect clips.size > 80 and Set.of(clips.map(clip => Text(clip.cut('>').0))).size == clips.size
}

test "the longest key fits on half a page, with nothing in the way of anything else" {
  entry = Entry {
    child: roster.Child {
      line: 1,
      name: each("W", "李").repeat(40),
      level: :hard,
      field_count: 80,
    },
    recipe: Recipe { seed: u64.max_value(), field_count: 80, level: :medium },
    farm_name: "Gooseberry Meadow Farm",
    made: with_six_pairs(),
  }

  half = draw_small(entry).into_text()
  check_half_page(half, entry)

  // It would still fit if every explanation were as long as one can be.
  made = entry.made
  longest =
    "For 80: fields 78 and 79 can only be yellow or green, so they use up both. That leaves yellow."
  fullest = half_page.draw(
    entry.child.name,
    "Key to {entry.farm_name}",
    entry.recipe.options(),
    half_page.map(made.farm, made.solution.answer, labels(made)),
    explanation(made.solution.steps)[..2] + List.filled(6, longest),
  )
  expect layout.faults(fullest.text()) == []
}
