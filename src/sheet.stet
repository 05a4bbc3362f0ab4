// The child's page. It has no numbers on it.
import markup
import ./class_set { ClassSet }
import ./document
import ./drawing { box, dab, words }
import ./full_page
import ./puzzle { Puzzle }

const task = "Paint every white field. There is just one way, and you never need to guess."

pub fn draw(name: Str, options: Str, made: Puzzle) -> Text {
  full_page.draw(name, task, body(options, made)).xml()
}

// A document with a page for each child.
pub fn draw_set(set: ClassSet) -> Text {
  pages = set.entries.map(entry => {
    parts = body(entry.recipe.options(), entry.made)
    full_page.draw_for(entry.child.name, entry.farm_name, task, parts)
  })

  document.html("Four Paints for the Fields", pages)
}

// `options` aren't shown. They're kept in the file so that a lost key can be made again.
fn body(options: Str, made: Puzzle) -> List<Html> {
  description: Html = "<desc>{options}</desc>\n"
  [
    description,
    full_page.map(made.farm, made.clues, []),
    full_page.legend(),
    rules(),
    if made.solution.pair_count() == 0 { elimination_tip() } else { pair_tip() },
  ]
}

fn rules() -> Html {
  Html.join([
    box(70, 2130, 64, 128, :red),
    box(134, 2130, 64, 128, :blue),
    words(225, 2182, 38, "Fields that share a border"),
    words(225, 2232, 38, "must have different paints."),
    box(990, 2130, 64, 64, :yellow),
    box(1054, 2130, 64, 64, :blue),
    box(990, 2194, 64, 64, :green),
    box(1054, 2194, 64, 64, :yellow),
    words(1145, 2182, 38, "Fields that only meet at a point"),
    words(1145, 2232, 38, "may have the same paint."),
  ])
}

const elimination = "Look for a white field whose neighbors already have three different paints."

fn elimination_tip() -> Html {
  Html.join([
    words(70, 2345, 38, elimination),
    words(70, 2400, 38, "Only one paint is left for it!"),
  ])
}

fn pair_tip() -> Html {
  Html.join([
    words(70, 2310, 38, elimination),
    pair_picture(),
    words(625, 2372, 38, "Stuck? Find two white neighbors that can only have"),
    words(625, 2422, 38, "the same two paints. They use up both, so a field"),
    words(625, 2472, 38, "that borders the two of them can't have either."),
  ])
}

// Two white neighbors each border green and yellow, which leaves them red and blue. The white field
// below borders them both. Stripes and waves are the hatchings that show best in a small space.
fn pair_picture() -> Html {
  parts = [
    box(0, 0, 64, 76, :green),
    box(64, 0, 200, 76, none),
    box(264, 0, 200, 76, none),
    box(464, 0, 64, 76, :green),
    box(0, 76, 124, 76, :yellow),
    box(124, 76, 280, 76, none),
    box(404, 76, 124, 76, :yellow),
    red_or_blue(164, 38),
    red_or_blue(364, 38),
    words(142, 124, 30, "not"),
    red_or_blue(302, 114),
  ]
  "<g id='pair' transform='translate(70 2334)'>\n{Html.join(parts)}</g>\n"
}

// `x` and `y` are its middle.
fn red_or_blue(x: Int, y: Int) -> Html {
  Html.join([dab(x - 54, y, :red), words(x - 16, y + 10, 30, "or"), dab(x + 54, y, :blue)])
}
