# Notes

## Open questions about the spec
- **May two lines choose the same map or farm name?** Taken as no, since rule 7 forbids it and rule 10
  forbids changing either puzzle. The list is refused, so one favorite can't go to two children in a
  set. Different seeds can share a farm name, and one seed can make the same map at two levels.
- **What if a line chooses a map or a farm name that the set's seed would give to another child?** The
  line's seed wins, wherever it is in the list, and the other child gets another puzzle. So a line with
  a seed that's added at the end can change earlier children's puzzles, though only after such a clash.

## Rules that must always hold
1. Fields that share a border never have the same paint. Meeting at a point doesn't count.
2. There is exactly one way to finish the sheet.
3. I never have to guess. In the key's order, each field follows from those before it, by
   elimination or by a pair.
4. I can see whether two fields are neighbors: no border is too short, and no gap too narrow.
5. Most of the fields are left for me to paint.
6. I can do the puzzle from a black and white copy, since each paint has its own hatching.
7. No two children in a set get the same map or the same farm name.
8. Each child gets exactly one sheet, of the level and size asked for, and the key with that child's
   name and farm solves it.
9. Every sheet in a set, as printed, keeps every rule that a single sheet keeps.
10. When a set is made, a child whose line has a seed gets that very puzzle, with the child's name on
    its sheet and its key.
11. A list with no seeds makes the same set as it did before a line could have one.

## Other rules
### Settled by the owner
- "Reasoning about pairs of colors" is one rule. If two neighbors can each only have the same two
  paints, they use up both, so a field that borders the two of them has neither. No puzzle needs
  longer chains, or notes that are carried from one step to the next.
- "Too short to see clearly" is under 5 mm on the printed sheet.
- A farm has 15 to 80 fields, on one page.
- A seed needn't keep its puzzle in a later version.
- "A few painted fields" is under half of them.
- A level counts the pairs in the key's order, though another order may need fewer.
- Farm names differ within a set. Farms from separate runs may share one.
- A key doesn't need the pair's picture. It explains its pairs by the fields of its own map.
- A name's characters are counted as a reader sees them, so a letter and its accents are one. The
  control characters are Unicode's, such as a tab.

### The puzzle and its pages
- A border of up to 2 mm is shrunk to a point, so its fields stop being neighbors. It's lengthened
  to about 6.5 mm if it's longer, if more than four sides would meet there, or if it's a triangle's.
- At most four sides meet at any corner.
- The farm's outer sides are held to the same 5 mm as its borders.
- The key uses a pair only when no field can be painted by elimination.
- In the key, the given fields have no number, and a step that needs a pair has a square one.
- Both pages have the farm's name, which comes from the options.
- Each sheet has its options in a `<desc>`, which isn't printed. No sheet prints its level.
- The pair tip has a small, true picture that works in black and white.

### Writing them
These apply to a set's two documents too.
- The options go to standard error before either page is written, so they're there even if one fails.
- Existing files are replaced. The sheet is written first, and stays if the key can't be. The key is
  refused if it would go where the sheet went, whether that's `--out` or standard output.
- It exits with 2 for a wrong option, and with 1 if it can't write a page or finds no puzzle. If
  the sheet's pipe has been closed, it ends quietly with 141, and writes no key.

### A set for a class
- Tabs and other white space around a part of a line are ignored, as spaces are. Spaces inside a name
  are kept. A line with more than four parts is wrong, even if the last is empty.
- If two lines choose the same map or farm name, the later one is wrong, and the message gives both.
  That's only looked for once every line can be read.
- A name always fits on its sheet and its key. One that might be too wide is fitted to a set width.
- A set's keys have no type under 6.5 points. Their maps are smaller than the sheets'.
- The puzzle of a child with no seed depends on the set's seed, the child's level, size and place in
  the list, the puzzles before it, and those that any line chooses. It doesn't depend on any child's name.
- A wrong or empty list, or one that isn't UTF-8, exits with 2. So does a document that would go to the
  list itself, even by standard output. A list that can't be read exits with 1. Neither these nor a
  puzzle that can't be found change any file.
