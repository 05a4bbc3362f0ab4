# Four Paints for the Fields

A maker of map-coloring puzzles, where a few painted fields force the color of all the rest.

It draws two SVG pages. The **sheet** is for the child: a farm with about a third of its fields
painted, and no numbers. Each paint has a hatching too, so a black and white copy and a pencil will
do. The **key** is for the teacher: it numbers the blank fields in an order that solves them, and
explains the harder steps.

## Running it
Build it with `stet build`, which writes tmp/main. Then:

    tmp/main --out sheet.svg --key key.svg
    tmp/main --fields 18 --level easy --seed 7 > sheet.svg

| Option | Meaning |
|-|-|
| `-n`, `--fields` | How many fields, from 15 to 80. The default is 30. |
| `-l`, `--level` | `easy`, `medium` or `hard`. The default is `medium`. |
| `-s`, `--seed` | Which puzzle to make. Without it, each run makes a new one. |
| `-o`, `--out` | Where to save the sheet. Without it, the sheet goes to standard output. |
| `-k`, `--key` | Where to save the key. Without it, there's no key. |

The options that make the same puzzle again go to standard error, and are on the key. Print the
pages from a browser at full size. They're 190 by 250 mm, to fit both A4 and Letter.

## Solving a puzzle
Fields that share a border have different paints. Meeting at a point doesn't count.
- **Elimination.** If a field's neighbors have three different paints, it gets the fourth.
- **A pair.** If two neighbors can each only have the same two paints, they use up both. So a field
  that borders the two of them has neither.

An easy puzzle needs only elimination. The key to a medium one uses a pair once or twice, and the key
to a hard one three to six times.

## What's proved
For every puzzle that's made:
- Two fields are neighbors exactly when their outlines have a side in common. The sides join each
  corner to the next, and the last to the first. Fields that only meet at a point aren't neighbors.
- No corner is within 4 mm of a side that doesn't end there. No sides cross, or part at under 36
  degrees, and at most four meet at a corner.
- The answer paints every field, keeps the given ones, and has no neighbors that match.
- No other coloring does that.
- Each of the key's steps follows from the given fields and the earlier steps, by elimination or by
  a pair, and the steps end at the answer.
- The key uses a pair only when elimination is stuck, and elimination alone can't finish a medium or
  a hard puzzle in any order.

These are checked on every run, and a farm or a puzzle that fails is thrown away:
- No border is under 5 mm, more than half of the fields are blank, the first step needs no pair, and
  the number of pairs suits the level. It's proved that no puzzle gets past these checks.
- Each field has room for its number. This check is only tested.

These are only tested:
- The drawing. Tests read the SVG back, measure its borders, count its answers by trying every
  paint, and follow the key's numbers and words.
- That the farm has as many fields as were asked for, and that they fit together.
- That a puzzle is found at all. A script makes one at every size and level.
