# Four Paints for the Fields

A maker of map-coloring puzzles, where a few painted fields force the color of all the rest.

It draws two SVG pages. The **sheet** is for the child: a farm with about a third of its fields
painted, and no numbers. Each paint has a hatching too, so a black and white copy and a pencil will
do. The **key** is for the teacher: it numbers the blank fields in an order that solves them, and
explains the harder steps. For a whole class, it makes a set of each, as two HTML documents.

## Running it
Build it with `stet build`, which writes tmp/main. Then:

    tmp/main --out sheet.svg --key key.svg
    tmp/main --fields 18 --level easy --seed 7 > sheet.svg

| Option | Meaning |
|-|-|
| `-n`, `--fields` | How many fields, from 15 to 80. The default is 30. |
| `-l`, `--level` | `easy`, `medium` or `hard`. The default is `medium`. |
| `-s`, `--seed` | Which puzzle to make. Without it, each run makes a new one. |
| `-o`, `--out` | Where to save the sheet. Without it, the sheet goes to standard output. |
| `-k`, `--key` | Where to save the key. Without it, there's no key. |
| `--class` | A list of children to make a set for. |

The options that make the same puzzle again go to standard error, and are on the key. Print the
pages from a browser at full size. They're 190 by 250 mm, to fit both A4 and Letter. On A4,
side margins of over 10 mm make the browser shrink them.

A seed needn't keep its puzzle in a later version, so make a lost key with the version that made
the sheet.

## A set for a class
    tmp/main --class class.txt --out sheets.html --key keys.html

The list is UTF-8 text, with a line for each of 1 to 40 children:

    Ada, easy, 18
    Ben
    Chloe, hard
    Dev, , 50
    Eve, , , 7

A line has a name of up to 40 characters, and then may have a level, a number of fields and a seed.
A level or a size that it leaves out comes from `--level` and `--fields`. If a line is wrong, the
program says which, and writes nothing. A name can't have a semicolon, so a spreadsheet's `Ada;easy;18`
is wrong. The program guesses no further: a lone heading such as `Name` is taken as a child.

Print the two documents from a browser, with its default margins. Each sheet has a page of its own,
with the child's name and no level, and the keys go two to a page. No two children get the same map
or the same farm name. Most sets take a few seconds, and forty hard puzzles of 15 fields about 15.

Standard error gets the set's options, and then each child's:

    Class: --seed 7 --fields 30 --level medium
    Ada: Buttercup Meadow Farm: --seed 700576482179 --fields 18 --level easy

With the same list, the first line's options make the same set again, and children with no seed who
are added at the end don't change the others' puzzles. To replace a spoiled sheet, run that child's
options without `--class`.

### Choosing a child's puzzle
To hand out a missed puzzle or a favorite, copy its level, size and seed from its key to a line:

    Ada, easy, 18, 700576482179

A line's seed is any number that `--seed` takes. The child gets the puzzle and the farm name that
those options make without `--class`, whatever the set's own seed is. Children with no seed get
puzzles from the set's seed, and the two kinds of line can be in any order.

Maps and farm names still differ within a set:
- If two lines choose the same map or the same farm name, the program names both lines, writes
  nothing and exits with 2. To give one puzzle to two children, put them in separate lists.
- If a line chooses a map or a farm name that the set's seed would give to another child, that other
  child gets a different puzzle. This can in turn change those of later children with no seed.

The set is still made when a child is moved like that, but its keys won't solve a sheet that the child
already holds. So after the children's lines, standard error gets one for each moved child:

    Moved by a line's seed: line 3, Chloe, would have had Hedgehog Corner Farm: --seed 694449126409 --fields 30 --level hard

Those options remake the lost key. Run them without `--class`:

    tmp/main --seed 694449126409 --fields 30 --level hard --out sheet.svg --key key.svg

A child is moved who would get another puzzle if the lines with seeds kept their places, but ruled out
no map or farm name. The program doesn't see the earlier set, so the warning has two limits:
- A line that's put in or taken out changes the puzzles of the children below it who have no seed, and
  that isn't reported. So add new lines at the end.
- If a seed had already moved a child in the earlier set, the puzzle that's named isn't the one that
  the child holds.

## Solving a puzzle
Fields that share a border have different paints. Meeting at a point doesn't count.
- **Elimination.** If a field's neighbors have three different paints, it gets the fourth.
- **A pair.** If two neighbors can each only have the same two paints, they use up both. So a field
  that borders the two of them has neither.

An easy puzzle needs only elimination. The key to a medium one uses a pair once or twice, and the key
to a hard one three to six times. That counts the pairs in the key's order, and another order may
need fewer. Medium and hard sheets explain a pair in words and a picture.

## What's proved
For every puzzle that's made:
- It has the number of fields and the level that were asked for.
- Two fields are neighbors exactly when they have a whole side in common, so meeting at a point
  doesn't count. This relies on the farm's shape, which is only tested (see below).
- The answer paints every field, keeps the given paints, and has no neighbors that match.
- No other coloring does that.
- Each of the key's steps follows from the given fields and the earlier steps, by elimination or by
  a pair, and the steps end at the answer.
- The key uses a pair only when elimination is stuck. Elimination alone can't finish a medium or a
  hard puzzle, in any order.
- The sheet and the key are drawn from the same puzzle.

For every set that's made:
- Each child has one puzzle, in the list's order, with that child's level and number of fields.
- A child whose line has a seed gets that seed.
- Each child's puzzle and farm name come from that child's seed, level and size alone. That a run
  without `--class` makes the same ones from those options is only tested.
- The sheets and the keys are drawn from the same children, farm names and puzzles.
- Neither document is written until every puzzle has been made.
- No child's name has a semicolon.
- The children who are found to be moved are just those who were, in the list's order, each with the
  puzzle that they'd have had. Putting that on standard error is only tested.

These are checked on every run, and it's proved that nothing gets past the checks. A farm or a puzzle
that fails is thrown away, and another is tried:
- The farm fits in 180 by 170 mm, and no side is under 5 mm.
- Each corner is at least 4 mm from any side that doesn't end there.
- No sides cross. At most four meet at a corner, and they're at least 36 degrees apart.
- More than half of the fields are blank, the first step needs no pair, and the number of pairs
  suits the level.
- No two children in a set have the same farm name or exactly the same map. A puzzle that a line chose
  is never thrown away for this. The list is refused as a repeat only if two of its lines choose the
  same map or farm name.

Apart from the rule on semicolons, the proofs begin once the options and the list have been read,
and they end before the pages are drawn. So they don't say that a line is read rightly, or that a page
shows the right fields, names and options. Their millimeters are only real ones if a page is drawn and
printed at full size. Nor do they say that a puzzle is ever found.

## What's only tested
- **The pages.** Tests read the SVG back at its printed size, measure its borders, count its answers
  by trying every paint, and follow the key's numbers and words. They check the legend, the pictures
  of the rules and of a pair, and that no words overlap or leave the page, by an estimate of their width.
- **A set's documents.** Tests check that each sheet is the usual one with a name, and that the key
  with that name solves it. test/screen.py measures the widest names and the smallest type in Chromium,
  and test/paper.py has it print forty children's pages as a PDF, on A4 and Letter. No other browser
  has been tried. A letter under a tall stack of accents may be cut off.
- **The list.** Reading it, that a line takes the same seeds as `--seed`, which lines a message names,
  and that it's never written over, which test/list.sh tries by links too.
- **A set's seeds.** That sets from different seeds differ, that adding children with no seed changes
  nothing for the others, and that a list with no seeds still makes the sets that were recorded before
  a line could have one. test/seeds.sh hands out the largest set again by its lines' seeds.
- **The lines about moved children.** Their words, and that they come before either document is
  written. Tests compare all of standard error with a slow model's, for lists whose seeds clash.
- **A black and white copy.** test/copies.py has Chromium print sheets and keys, single and in a set,
  as PDFs on Letter, and show them at 300%. It copies that so that a gray under 128 is black and the
  rest white. Then it finds each border, and in each painted field, box and dab, its own hatching and
  no other. test/screen.py does the same for pages on the screen. Both are skipped where there's no
  Chromium. Nothing has been tried on a real printer or copier.
- **The size of a print job.** test/paper.py checks that Chromium's PDF of a single sheet or key is
  under 2 MB, and of a document for forty children under 30 MB. The largest take about 0.2 and 5 MB.
- **Room for the numbers.** That each field has it is checked on every run, but the check isn't proved.
- **The farm's shape.** That the fields fit together with no holes or overlaps, that every outline
  goes clockwise, and which short borders are removed and which lengthened. A common side is only
  found if both of its fields go clockwise. No check on a run looks for a hole, or for a field inside
  another.
- **That a puzzle is found at all.** test/run.sh makes one at every size and level.
- **The command.** Its files, messages and exit codes, and that the same options give the same puzzle.
  test/outputs.sh checks that the key doesn't replace the sheet or get added to it, by files, links,
  pipes and standard output.
