# Notes

## Open questions about the spec
- **What is "reasoning about pairs of colors"?** Taken as one rule. If two neighbors can each only
  have the same two paints, they use up both, so a field that borders the two of them has neither.
  No puzzle needs longer chains, or notes that are carried from one step to the next.
- **How short is "too short to see clearly"?** Taken as under 5 mm on the printed page.

## Rules that must always hold
1. Fields that share a border never have the same paint. Meeting at a point doesn't count.
2. There is exactly one way to finish the sheet.
3. I never have to guess. In the key's order, each field follows from those before it, by
   elimination or by a pair.
4. I can see whether two fields are neighbors: no border is too short, and no gap too narrow.
5. Most of the fields are left for me to paint.
6. I can do the puzzle from a black and white copy, since each paint has its own hatching.
