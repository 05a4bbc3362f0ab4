# Four Paints for the Fields

This program makes logic puzzles for children who dislike numbers. Each puzzle is the map of a farm,
with about a third of its fields painted. The child paints the rest with four paints, so that
neighbors never match. There is just one answer, and it needs no guessing.

A puzzle has two pages. The **sheet** is for the child. Each paint has a hatching too, so a black and
white copy and a pencil will do. The **key** is for the teacher. It numbers the blank fields in an
order that solves them, and explains the harder steps.

## A puzzle for one child
Build the program, and then make a sheet and its key:

    stet build
    tmp/main --seed 7 --fields 18 --level easy --out sheet.svg --key key.svg

On standard error, it gives the farm's name and the options that make the same puzzle again. They're
on the key too.

    Gooseberry Spring Farm: --seed 7 --fields 18 --level easy

Open the two files in a browser, and print them at full size. They're 190 by 250 mm, to fit both A4
and Letter. On A4, side margins of over 10 mm make the browser shrink them.

| Option | Meaning |
|-|-|
| `-n`, `--fields` | The farm has this many fields, from 15 to 80. The default is 30. |
| `-l`, `--level` | The puzzle is `easy`, `medium` or `hard`. The default is `medium`. |
| `-s`, `--seed` | This number chooses the puzzle. Without it, each run makes a new one. |
| `-o`, `--out` | The sheet is saved here. Without it, the sheet goes to standard output. |
| `-k`, `--key` | The key is saved here. Without it, there's no key. |
| `--class` | The program makes a set for the children in this list. |

A seed needn't keep its puzzle in a later version, so make a lost key with the version that made
the sheet.

## A set for a class
Write a list with a line for each child, and give it to `--class`:

    cat > class.txt << END
    Ada, easy, 18
    Ben
    Chloe, hard
    END
    tmp/main --class class.txt --seed 7 --out sheets.html --key keys.html

Standard error gets the set's options, and then each child's:

    Class: --seed 7 --fields 30 --level medium
    Ada: Buttercup Meadow Farm: --seed 700576482179 --fields 18 --level easy
    Ben: Thistle Wood Farm: --seed 725568348601 --fields 30 --level medium
    Chloe: Hedgehog Corner Farm: --seed 694449126409 --fields 30 --level hard

Print the two documents from a browser, with its default margins. Each sheet has a page of its own,
with the child's name and no level, and the keys go two to a page. No two children get the same map
or the same farm name. Most sets take a few seconds, and forty hard puzzles of 15 fields about 15.

Leave out `--seed` to get a new set. With the same list, the first line's options make the same set
again, and children with no seed who are added at the end don't change the others' puzzles. To replace
a spoiled sheet, run that child's options without `--class`.

### The list
The list is UTF-8 text, for 1 to 40 children. A line has a name of up to 40 characters, and then may
have a level, a number of fields and a seed, with commas between them. A level or a size that's left
out or empty, as in `Eve, , 50`, comes from `--level` and `--fields`.

If a line is wrong, the program says which, and writes nothing. A name can't have a semicolon, so a
spreadsheet's `Ada;easy;18` is wrong. The program guesses no further, so it takes a lone heading such
as `Name` for a child.

### Choosing a child's puzzle
To hand out a missed puzzle or a favorite, copy its level, size and seed from its key to any line. The
seed can be any number that `--seed` takes. The child gets the puzzle and the farm name that those
options make without `--class`, whatever the set's own seed is.

If two lines choose the same map or farm name, the program names both lines, writes nothing and exits
with 2. To give one puzzle to two children, put them in separate lists.

If a line chooses a map or a farm name that the set's seed would give to another child, that child is
**moved** to a different puzzle. This can in turn move later children with no seed. For example, the
farm that this line chooses for Dev has the same name as Chloe's:

    echo "Dev, easy, 15, 15" >> class.txt
    tmp/main --class class.txt --seed 7 --out sheets.html --key keys.html

The set is still made, but its keys won't solve a sheet that Chloe already holds. So standard error
ends with a line for each moved child:

    Class: --seed 7 --fields 30 --level medium
    Ada: Buttercup Meadow Farm: --seed 700576482179 --fields 18 --level easy
    Ben: Thistle Wood Farm: --seed 725568348601 --fields 30 --level medium
    Chloe: Otter Bridge Farm: --seed 270473916032 --fields 30 --level hard
    Dev: Hedgehog Corner Farm: --seed 15 --fields 15 --level easy
    Moved by a line's seed: line 3, Chloe, would have had Hedgehog Corner Farm: --seed 694449126409 --fields 30 --level hard

Those options remake the lost key:

    tmp/main --seed 694449126409 --fields 30 --level hard --out sheet.svg --key key.svg

A child counts as moved who would get another puzzle if the lines with seeds kept their places, but
ruled out no map or farm name. The program doesn't see the earlier set, so the warning has two limits:
- A line that's put in or taken out changes the puzzles of the children below it who have no seed, and
  that isn't reported. So add new lines at the end.
- If a seed had already moved a child in the earlier set, the puzzle that's named isn't the one that
  the child holds.

## Solving a puzzle
Fields that share a border have different paints. Meeting at a point doesn't count.
- **Elimination.** If a field's neighbors have three different paints, it gets the fourth.
- **A pair.** If two neighbors can each only have the same two paints, they use up both. So a field
  that borders the two of them has neither.

An easy puzzle needs only elimination. The key to a medium one uses a pair once or twice, and the key
to a hard one three to six times. That counts the pairs in the key's order, and another order may
need fewer. Medium and hard sheets explain a pair in words and a picture.

## What's proved
Apart from the rule on semicolons, the proofs begin once the options and the list have been read. They
end before the pages are drawn, and `stet prove --thorough` checks them.
- **A puzzle has one answer.** Just one coloring paints every field, keeps the given paints and has no
  neighbors that match. Fields are neighbors exactly when they have a whole side in common.
- **The key needs no guessing.** It's drawn from the sheet's puzzle, and each step on the way to the
  answer follows from what's already painted, by elimination or by a pair. It uses a pair only when
  elimination is stuck, and elimination alone can't finish a medium or a hard puzzle in any order.
- **Everyone gets what was asked for.** A puzzle has the right level and size. In a set, each child has
  one, in the list's order. Its map, paints and farm name come from its level, size and seed alone, and
  a seed on the child's line is the one that's used.
- **A set holds together.** Its sheets and keys are drawn from the same children, farm names and
  puzzles, and neither is written until every puzzle has been made. Just the moved children are found,
  in the list's order, each with the puzzle that they'd have had.
- **A list is held to two rules.** It's refused as a repeat only if two of its lines choose the same map
  or farm name, and it's never accepted with a semicolon in a name.

The next rules are checked on every run, and it's proved that nothing gets past the checks. A farm or
a puzzle that fails is thrown away, and another is tried.
- **The map is clear.** It fits in 180 by 170 mm, no side is under 5 mm, and each corner is at least
  4 mm from any side that doesn't end there. No sides cross, and at most four meet at a corner, at least
  36 degrees apart. These are only real millimeters if the page is drawn and printed at full size.
- **The puzzle suits its level.** It has the right number of pairs, its first step needs none, and more
  than half of its fields are blank.
- **No two children in a set** have the same farm name or exactly the same map. A puzzle that a line
  chose is never thrown away for this.

## What's only tested
`stet test --thorough --scripts` runs the tests in src/ and the scripts in test/.
- **Making a puzzle.** Only tests show that one is ever found, which they try at every size and level.
  The same goes for which short borders are removed or lengthened, and for the fields going clockwise and
  fitting together with no holes or overlaps. The proof about neighbors relies on that shape, and no check
  on a run looks for a hole or for a field inside another. Room for the key's numbers is checked on every
  run, but that check isn't proved.
- **The command.** Tests cover reading the options and the list, the messages and the exit codes, and
  that neither the sheet nor the list is ever written over by mistake. They compare the lines about
  moved children with a slow model, and see that those come before anything is written.
- **Seeds.** Tests show that the same options give the same puzzle, in a set or alone, and that different
  seeds give different sets. They add children with no seed at the end, and remake a recorded set.
- **What the pages show.** Tests read sheets and keys back, alone and in a set. They check the fields,
  names, options, legend and pictures, count the answers and follow the key. They estimate that all the
  words fit, and test/screen.py measures that in Chromium. A letter under a tall stack of accents may
  still be cut off.
- **Printing and copying.** test/paper.py prints sets as PDFs on A4 and Letter. It checks their size on
  the paper, and that a single page's PDF is under 2 MB and a document for forty under 30 MB.
  test/copies.py views PDFs on Letter at 300%, and makes a gray under 128 black and the rest white. Then
  it finds every border, and the right hatching in every painted shape.

Those three scripts are skipped where there's no Chromium. No other browser has been tried, and no real
printer or copier.
