// The teacher's page: the answer, with the blank fields numbered in an order that solves them.
import markup
import ./class_set { ClassSet, Entry }
import ./document
import ./drawing { ink, words }
import ./farm { label_room }
import ./full_page
import ./half_page
import ./puzzle { Puzzle }
import ./shapes { Point }
import ./solver { Step }

// `options` are those that make the puzzle again.
pub fn draw(name: Str, options: Str, made: Puzzle) -> Text {
  lines = explanation(made.solution.steps)
  page = full_page.draw("Key to {name}", options, [
    full_page.map(made.farm, made.solution.answer, labels(made)),
    full_page.legend(),
    Html.join(List.filled_by(lines.size, at => words(70, 2130 + 49 * at, 33, lines[at]))),
  ])
  page.xml()
}

// A document with the keys two to a page.
pub fn draw_set(set: ClassSet) -> Text {
  pages = set.entries.map(draw_small).chunks(2).map(two => Html.join(two))
  document.html("Keys to Four Paints for the Fields", pages)
}

fn draw_small(entry: Entry) -> Html {
  made = entry.made
  half_page.draw(
    entry.child.name,
    "Key to {entry.farm_name}",
    entry.recipe.options(),
    half_page.map(made.farm, made.solution.answer, labels(made)),
    explanation(made.solution.steps),
  )
}

fn labels(made: Puzzle) -> List<Html> {
  steps = made.solution.steps
  List.filled_by(steps.size, at => {
    label(made.farm.fields[steps[at].field].center(), at + 1, is_square: steps[at].pair is not none)
  })
}

// Both shapes fit in the room that each field keeps for them.
fn label(center: Point, number: Int, is_square: Bool) -> Html {
  (x, y) = (center.x, center.y)
  half = label_room * 7 / 10
  plate: Html = if is_square {
    "<rect x='{x - half}' y='{y - half}' width='{2 * half}' height='{2 * half}' fill='{ink}'/>"
  } else {
    "<circle cx='{x}' cy='{y}' r='{label_room - 6}' fill='white' stroke='{ink}' stroke-width='3'/>"
  }

  color = if is_square { "white" } else { ink }
  """
    {plate}
    <text x='{x}' y='{y + 13}' font-size='36' font-weight='bold' text-anchor='middle' fill='{color}'>{number}</text>

    """
}

fn explanation(steps: [Step]) -> List<Text> {
  var lines: List<Text> = [
    "Go in order. When you reach a round number, its neighbors already have the other three paints.",
  ]
  pair_lines = steps.filter_map(step => explain_pair(steps, step))
  if not pair_lines.is_empty() {
    lines.push("A square number needs a pair of its neighbors, which also border each other:")
    lines += pair_lines
  }

  lines
}

fn explain_pair(steps: [Step], step: Step) -> Text? {
  pair = try step.pair
  (first, second) = (number_of(steps, pair.first), number_of(steps, pair.second))
  fields = "{min(first, second)} and {max(first, second)}"
  paints = "{pair.paints.0.name} or {pair.paints.1.name}"
  "For {number_of(steps, step.field)}: fields {fields} can only be {paints}, so they use up both. That leaves {step.paint.name}."
}

fn number_of(steps: [Step], field: Size) -> Int {
  at = steps.find_where(step => step.field == field) else panic("every blank field has a step")
  at + 1
}
