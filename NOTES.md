# Notes

## Open questions about the spec
None.

## Rules that must always hold
1. Fields that share a border never have the same paint. Meeting at a point doesn't count.
2. There is exactly one way to finish the sheet.
3. I never have to guess. In the key's order, each field follows from those before it, by
   elimination or by a pair.
4. I can see whether two fields are neighbors: no border is too short, and no gap too narrow.
5. Most of the fields are left for me to paint.
6. I can do the puzzle from a black and white copy of the printed page, since each paint has its own
   hatching. Every painted field, box and dab shows it, on sheets and keys, single or in a set.
7. Every sheet in a set, as printed, keeps every rule that a single sheet keeps.
8. No two children in a set get the same map or the same farm name.
9. Each child gets exactly one sheet, of the level and size asked for, and the very puzzle that any
   seed on the child's line chooses. The sheet has the child's name, and the key with that name and
   farm solves it.
10. Every child who's moved by a line's seed is named, with the puzzle that they'd have had, and nobody
    else is. A child is moved who has no seed, and would get another puzzle if the lines with seeds kept
    their places but ruled out no map or farm name.

## Other rules
### The puzzle and its pages
- A pair is the only reasoning beyond elimination. No puzzle needs longer chains, or notes that are
  carried from one step to the next.
- A border of up to 2 mm is shrunk to a point, so its fields stop being neighbors. It's lengthened
  to about 6.5 mm if it's longer, if more than four sides would meet there, or if it's a triangle's.
- In the key, a step that needs a pair has a square number. The key explains its pairs by the fields of
  its own map, and has no picture of one.
- Both pages have the farm's name, which comes from the options. Farms from separate runs may share one.
- Each sheet has its options in a `<desc>`, which isn't printed. No sheet prints its level.
- The picture of a pair is a true one, and works in black and white.
- The hatchings are stripes, dots, crosses and waves that nobody takes for borders.

### Writing them
These apply to a set's two documents too.
- The options go to standard error before either page is written, so they're there even if one fails.
- Existing files are replaced. The sheet is written first, and stays if the key can't be. The key is
  refused if it would go where the sheet went, whether that's `--out` or standard output.
- It exits with 2 for a wrong option, and with 1 if it can't write a page or finds no puzzle. If
  the sheet's pipe has been closed, it ends quietly with 141, and writes no key.

### A set for a class
- Tabs and other white space around a part of a line are ignored, as spaces are. Spaces inside a name
  are kept. A line with more than four parts is wrong, even if the last is empty.
- A name's characters are counted as a reader sees them, so a letter and its accents are one. It can't
  have any of Unicode's control characters, such as a tab.
- A line whose name has a semicolon is told so, whatever else is wrong with its parts.
- Of two lines that choose the same map or farm name, the later one is wrong. That's only looked for
  once every line can be read.
- Maps that only resemble each other, as seed 7's do at 30 and 31 fields, count as different.
- A name always fits on its sheet and its key. One that might be too wide is fitted to a set width.
- A set's keys have no type under 6.5 points. Their maps and hatchings are smaller than the sheets'.
- The puzzle of a child with no seed depends on the set's seed, the child's level, size and place in
  the list, the puzzles before it, and those that any line chooses. It doesn't depend on any child's name.
- A wrong or empty list, or one that isn't UTF-8, exits with 2. So does a document that would go to the
  list itself, even by standard output. A list that can't be read exits with 1. Neither these nor a
  puzzle that can't be found change any file.
