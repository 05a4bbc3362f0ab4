// The child's page. It has no numbers on it.
import markup
import ./drawing { box, words }
import ./puzzle { Puzzle }

// `options` aren't shown. They're kept in the file so that a lost key can be made again.
pub fn draw(name: Str, options: Str, made: Puzzle) -> Text {
  description: Html = "<desc>{options}</desc>\n"
  drawing.page(
    name,
    "Paint every white field. There is just one way, and you never need to guess.",
    [
      description,
      drawing.map(made.farm, made.clues, []),
      drawing.legend(),
      rules(),
      if made.solution.pair_count() == 0 { elimination_tip() } else { pair_tip() },
    ],
  )
}

fn rules() -> Html {
  Html.join([
    box(70, 2130, 64, 128, :red),
    box(134, 2130, 64, 128, :blue),
    words(225, 2182, 38, "Fields that share a border"),
    words(225, 2232, 38, "must have different paints."),
    box(990, 2130, 64, 64, :yellow),
    box(1054, 2130, 64, 64, :blue),
    box(990, 2194, 64, 64, :green),
    box(1054, 2194, 64, 64, :yellow),
    words(1145, 2182, 38, "Fields that only meet at a point"),
    words(1145, 2232, 38, "may have the same paint."),
  ])
}

fn elimination_tip() -> Html {
  tip([
    "Look for a white field whose neighbors already have three different paints.",
    "Only one paint is left for it!",
  ])
}

fn pair_tip() -> Html {
  tip([
    "Look for a white field whose neighbors already have three different paints.",
    "Stuck? Find two white neighbors that can only have the same two paints.",
    "They use up both, so a field that borders the two of them can't have either.",
  ])
}

fn tip(lines: [Str]) -> Html {
  Html.join(List.filled_by(lines.size, at => words(70, 2345 + 55 * at, 38, lines[at])))
}
