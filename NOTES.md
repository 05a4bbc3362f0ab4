# Notes

## Open questions about the spec
- **What is "reasoning about pairs of colors"?** Taken as one rule. If two neighbors can each only
  have the same two paints, they use up both, so a field that borders the two of them has neither.
  No puzzle needs longer chains, or notes that are carried from one step to the next.
- **How short is "too short to see clearly"?** Taken as under 5 mm on the printed page.
- **How big may a farm be?** The spec gives no sizes. It's 15 to 80 fields, on one page. Smaller
  farms almost never have a hard puzzle that's mostly blank, and larger ones are too cramped.
- **Must the same options make the same puzzle in a later version?** Taken as no, so no test holds a
  seed to its puzzle. A lost key should be made again by the version that made the sheet.
- **How few are "a few painted fields"?** Taken as under half, since the spec also says that most are
  cleared. About 35% are given, and from 23% to 49% in a sample. A lower limit would make a run slower,
  and might leave a small farm with no puzzle.
- **Must a hard puzzle need three pairs in any order?** Taken as no: a level counts the pairs in the
  key's order. With a luckier choice of pairs, about a third of hard puzzles need just one, and a
  third just two. The alternative is to count the fewest, which would change what each seed makes.
- **Must the farms in one class have different names?** Taken as no. There are 640 names, so among 30
  sheets it's even odds that two share one, and their keys have to be told apart by the map. The
  alternative is a longer name.

## Rules that must always hold
1. Fields that share a border never have the same paint. Meeting at a point doesn't count.
2. There is exactly one way to finish the sheet.
3. I never have to guess. In the key's order, each field follows from those before it, by
   elimination or by a pair.
4. I can see whether two fields are neighbors: no border is too short, and no gap too narrow.
5. Most of the fields are left for me to paint.
6. I can do the puzzle from a black and white copy, since each paint has its own hatching.

## Other rules
- A border of up to 2 mm is shrunk to a point, so its fields stop being neighbors. It's lengthened
  to about 6.5 mm if it's longer, if more than four sides would meet there, or if it's a triangle's.
- At most four sides meet at any corner.
- The farm's outer sides are held to the same 5 mm as its borders.
- The key uses a pair only when no field can be painted by elimination.
- In the key, the given fields have no number, and a step that needs a pair has a square one.
- Both pages have the farm's name, which comes from the options. Two farms may get the same name.
- The sheet's file has its options in a `<desc>`, which isn't printed.
- The options go to standard error before either page is written, so they're there even if one fails.
- Existing files are replaced. The sheet is written first, and stays if the key can't be. The key is
  refused if it would go where the sheet went, whether that's `--out` or standard output.
- It exits with 2 for a wrong option, and with 1 if it can't write a page or finds no puzzle. If
  the sheet's pipe has been closed, it ends quietly with 141, and writes no key.
