# Reviews

## 2027-01-09, at af35892
**No bug found.**

### What was tried
- **Puzzles.** 5,994, at every size and level, were read back from their SVG by a checker written for
  this review. It looked for holes, short borders, narrow gaps and a second answer, and followed each
  key's numbers and words. All passed, and the slowest took 2.3 s to make.
- **Sets.** 30 random lists of 1 to 40 children, with and without seeds. Two were refused for a
  repeat. In the rest, all 335 children's pages passed the same checker, had the right name, and
  matched a run without `--class`. Eight lists with no seeds made the same pages as at 1913f11.
- **Lists.** Odd spellings of seeds and sizes beside the same options, markup and invisible
  characters in names, other separators and line ends, UTF-16, 20 million blank lines, and the
  program's own output as a list.
- **Files.** Links, pipes, descriptors, a full disk, closed streams, and one file for both pages.
- **Pages.** Sheets and keys in Chromium, with Vietnamese, Cyrillic, Arabic and Georgian names. Indian
  and East Asian names weren't seen, for want of fonts. Nothing was put on paper.

### For the owner to decide
None of these breaks a rule, but each could hurt a teacher. The first two are NOTES.md's open questions.

1. **Adding a line with a seed can change an earlier child's puzzle, with no warning.** With
   `--seed 7`, the lines `Ada, easy, 18`, `Ben` and `Chloe, hard` give Chloe Hedgehog Corner Farm. Add
   `Dev, easy, 15, 15`, whose farm has that name too, and she gets Otter Bridge Farm. It exits with 0
   and replaces the saved keys, so they no longer have the key to a sheet that she was already
   given. In a class of 30, about one added seed in 20 does this. Should it say who was moved?
2. **Two children can't be given one puzzle, or two puzzles that happen to share a name.**
   `Ada, easy, 18, 7` with `Ben, easy, 18, 7` exits with 2, though the ticket's teacher has favorites
   to hand out. So does `Ada, easy, 18, 4` with `Ben, medium, 18, 57`, whose maps differ. Should chosen
   puzzles be allowed to repeat?
3. **A line with no commas is all name, whatever it looks like.** Spreadsheets in some countries save
   `Ada;easy;18`. That exits with 0, and makes a medium puzzle of 30 fields for a child called
   "Ada;easy;18". Should a name with a semicolon be refused?
4. **A single page makes a large print job.** With `--seed 1 --fields 80`, Chromium's PDF of the sheet
   is 12 MB, and of the key 21 MB. A whole set of forty is held to under 30 MB. It may be slow on a
   school's printer, which wasn't tried.
