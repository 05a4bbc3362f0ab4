import ./maps
import ./paints { Paint }
import ./puzzle { Level }
import ./reader
import ./reader/borders
import ./reader/hatchings
import ./reader/key_labels
import ./reader/layout
import ./reader/pair_picture
import ./roster
import ./samples { sample, sheet_of }
import ./svg

test "what's drawn has clear borders, few clues and one answer" {
  made = sample(each(Level.all), field_count: each(15, 30, 80), seed: u64(each(0..4)))
  fields = reader.patches(sheet_of(made))
  clues = fields.map(field => field.paint)
  expect 2 * clues.count(clue => clue is not none) < fields.size
  expect maps.answers(borders.neighbors(fields), clues) == [made.solution.answer]
}

// This carries what's proved about a farm's borders and gaps over to the paper.
test "the farm is drawn corner for corner, at full size, with nothing on top" {
  made = sample(:easy, field_count: each(15, 80), seed: 2)
  page = sheet_of(made)
  expect reader.patches(page).map(field => field.corners) == made.farm.fields.map(field => {
    field.corners.map(corner => (F64(50 + corner.x), F64(220 + corner.y)))
  })

  expect key_labels.of(page).is_empty()
}

test "it has no numbers, and explains pairs only if they're needed" {
  level = each(Level.all)
  text = reader.texts(sheet_of(sample(level))).join(" ")
  expect text.starts_with("Test Farm")
  expect not text.bytes.any(byte => byte.is_digit())
  expect text.contains("the same two paints") == (level != :easy)
}

test "it has the legend, and the pictures of the rules show what their words say" {
  page = sheet_of(sample(:easy, field_count: 15))
  boxes = reader.boxes(page)
  expect boxes.size == 10 and page.contains(full_page.legend().xml())
  (two, four) = (boxes[4..6], boxes[6..])
  expect boxes.all(drawn => drawn.paint is not none)

  expect reader.caption(page, two[1]).join(" ")
    == "Fields that share a border must have different paints."
  expect borders.neighbors(two).of == [[1], [0]] and two[0].paint != two[1].paint

  expect reader.caption(page, four[3]).join(" ")
    == "Fields that only meet at a point may have the same paint."
  expect borders.neighbors(four).of == [[1, 2], [0, 3], [0, 3], [1, 2]]
  expect not maps.has_clash(borders.neighbors(four), four.map(drawn => drawn.paint))
  expect four[0].paint == four[3].paint
}

test "it fits on its page, with nothing in the way of anything else" {
  expect layout.faults(sheet_of(sample(each(Level.all)))) == []
}

test "it says what to do, and its tips are the steps that the key is proved to take" {
  level = each(Level.all)
  lines = reader.texts(sheet_of(sample(level)))
  expect lines[1] == "Paint every white field. There is just one way, and you never need to guess."

  first_tip = "Look for a white field whose neighbors already have three different paints."
  if level == :easy {
    expect lines.last_items(2) == [first_tip, "Only one paint is left for it!"]
  } else {
    expect lines.last_items(4).join(" ")
      == [
        first_tip,
        "Stuck? Find two white neighbors that can only have the same two paints.",
        "They use up both, so a field that borders the two of them can't have either.",
      ].join(" ")
  }
}

test "the pair tip has a picture, which is true" {
  level = each(Level.all)
  page = sheet_of(sample(level))
  picture = pair_picture.of(page)
  expect picture.is_empty() == (level == :easy)
  if level == :easy { return }

  neighbors = borders.neighbors(picture.map(field => field.patch))
  painted = picture.map(field => field.patch.paint)
  blanks = List.filled_by(painted.size, at => at).filter(at => painted[at] is none)
  [a, b, third] = blanks else panic("it should have three white fields")
  expect picture.filter(field => field.note != "").size == 3
  expect neighbors.of[a].has(b) and neighbors.of[third].has(a) and neighbors.of[third].has(b)

  for field in [a, b] {
    expect neighbors.free_paints(painted, field) == [:red, :blue]
    expect picture[field].note == "red or blue"
  }

  // Elimination would allow the third field either paint, but no right answer does.
  expect picture[third].note == "not red or blue"
  expect neighbors.free_paints(painted, third) == [:red, :green, :blue]
  for paint in Paint.all {
    var tried = copy painted
    tried[third] = paint
    expect maps.answers(neighbors, tried).is_empty() == (paint != :green)
  }
}

test "a set has a page for each child, which is the usual sheet and the child's name" {
  set = class_set.make(7, roster.parse("Ada, easy, 15\nBen\nChloe, hard, 80\nAda", :medium, 30))
  pages = svg.pages(draw_set(set))
  expect pages.size == 4
  for at, entry in set.entries {
    [page] = pages[at] else panic("a page should have one sheet")
    expect not reader.is_half_page(page)
    usual = draw(entry.farm_name, entry.recipe.options(), entry.made)
    expect page.cut_text("<desc>").1 == usual.trim().cut_text("<desc>").1
    expect Paint.all.all(paint => hatchings.of(page, paint) == hatchings.of(usual, paint))

    var lines = reader.texts(page)
    expect lines.remove(2) == entry.child.name and lines == reader.texts(usual)
    expect not Level.all.any(level => lines.any(line => line.lower_ascii().contains(level.name)))
    expect layout.faults(page) == []
  }
}

test "any name is written as it's given, and fits" {
  name: Text = each(
    "Zoë <Zo> O'Neil & Co",
    "</text><script>\"&amp;",
    "Mary  Ann",
    "W".repeat(40),
    "Ǆ".repeat(40),
    "李".repeat(40),
    "\u{fdfd}".repeat(40),
  )
  child = roster.Child { line: 1, name, level: :easy, field_count: 15 }
  page = svg.pages(draw_set(class_set.make(1, [child])))[0][0]
  expect reader.texts(page)[2] == name
  expect layout.faults(page) == []
}
