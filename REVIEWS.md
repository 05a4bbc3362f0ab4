# Reviews

## 2027-01-09, at af35892
**No bug found.**

### What was tried
- **Puzzles.** 5,994, at every size and level, were read back from their SVG by a checker written for
  this review. It looked for holes, short borders, narrow gaps and a second answer, and followed each
  key's numbers and words. All passed, and the slowest took 2.3 s to make.
- **Sets.** 30 random lists of 1 to 40 children, with and without seeds. Two were refused for a
  repeat. In the rest, all 335 children's pages passed the same checker, had the right name, and
  matched a run without `--class`. Eight lists with no seeds made the same pages as at 1913f11.
- **Lists.** Odd spellings of seeds and sizes beside the same options, markup and invisible
  characters in names, other separators and line ends, UTF-16, 20 million blank lines, and the
  program's own output as a list.
- **Files.** Links, pipes, descriptors, a full disk, closed streams, and one file for both pages.
- **Pages.** Sheets and keys in Chromium, with Vietnamese, Cyrillic, Arabic and Georgian names. Indian
  and East Asian names weren't seen, for want of fonts. Nothing was put on paper.

### For the owner to decide
None of these breaks a rule, but each could hurt a teacher. The first two are NOTES.md's open questions.

1. **Adding a line with a seed can change an earlier child's puzzle, with no warning.** With
   `--seed 7`, the lines `Ada, easy, 18`, `Ben` and `Chloe, hard` give Chloe Hedgehog Corner Farm. Add
   `Dev, easy, 15, 15`, whose farm has that name too, and she gets Otter Bridge Farm. It exits with 0
   and replaces the saved keys, so they no longer have the key to a sheet that she was already
   given. In a class of 30, about one added seed in 20 does this. Should it say who was moved?
2. **Two children can't be given one puzzle, or two puzzles that happen to share a name.**
   `Ada, easy, 18, 7` with `Ben, easy, 18, 7` exits with 2, though the ticket's teacher has favorites
   to hand out. So does `Ada, easy, 18, 4` with `Ben, medium, 18, 57`, whose maps differ. Should chosen
   puzzles be allowed to repeat?
3. **A line with no commas is all name, whatever it looks like.** Spreadsheets in some countries save
   `Ada;easy;18`. That exits with 0, and makes a medium puzzle of 30 fields for a child called
   "Ada;easy;18". Should a name with a semicolon be refused?
4. **A single page makes a large print job.** With `--seed 1 --fields 80`, Chromium's PDF of the sheet
   is 12 MB, and of the key 21 MB. A whole set of forty is held to under 30 MB. It may be slow on a
   school's printer, which wasn't tried.

## 2027-01-09, at 95cf59d
**One bug found.** This review looked where the one above didn't.

### The bug: a black and white copy of a printed sheet can lose a given yellow field
- **Input.** Put `Ada, easy, 80, 147` in class.txt, and run `tmp/main --class class.txt --out sheets.html`.
  Have Chromium (156, headless) print that as a PDF on Letter, and view the PDF at 300%. Then copy it
  by test/print.js's own rule, that a gray under 128 is black and the rest is white.
- **The right answer.** All seven yellow fields show dots, and the green ones crosses. NOTES.md's rule 6
  says that the puzzle can be done from a black and white copy, and rule 9 that this holds for each
  sheet of a set "as printed". A copy of the same SVG, made without printing it, does show them.
- **What it did.** The yellow field whose first corner is `1187,467`, right of a blue one and above
  the middle, comes out white but for a speck or two at its edge. A child would take it for blank, and
  the sheet then has 31 answers, though it says that there's just one. The other yellow fields keep
  only patches of tiny dots, and many green crosses become blobs that look more like dots than
  yellow's do. In the picture for "may have the same paint", both yellow boxes are blank.
- **How widely.** `Ada, easy, 80, 550406732934` loses a field too, and then has 66 answers. It was the
  worst of 19 random easy sheets of 80 fields. On 19 sheets of the default size, every yellow field
  kept some specks. Yellow fades on a single SVG sheet too (`--seed 5 --fields 80 --level hard`).

README.md says that the hatchings are "softer" in a PDF, but not that a clue can go. In color the pages
are easy to read. Nothing was put on paper, and a copier that keeps grays or copies darker may do better.

### What else was tried
- **Rare farms.** 2.1 million farms of every size were divided and mended by a caller that isn't
  committed. None panicked, and none of the 1.07 million that passed the checks had a hole or an island.
- **Seeds.** 207 sets of forty, from neighboring seeds and powers of two, gave 8,280 different seeds.
  For 200 puzzles, the release build made the same sheets as `stet build`'s.
- **Printing.** The PDFs were looked at, and not just measured. A key with six pairs fits its half
  page, and the browser's header and footer run into nothing.
- **Names.** Each character up to U+1FFFF, repeated as often as a name can have it without being fitted,
  stays on the page in this machine's fonts. Hebrew, Persian, Greek, Armenian, Lao, Inuktitut, Tifinagh,
  emoji and separate accents can all be read. Verdana, and Indian and East Asian fonts, aren't here.
- **Files.** A write that's cut short, or a run that's interrupted, leaves the old file whole and no
  stray one. A private key stays private. Two runs at once into the same files leave whole pages,
  though the sheet may be one run's and the key the other's.
- **Lists.** A spreadsheet's heading row, its empty `,,,` row and a seed of `7.00576E+11` are refused
  by line. A lone `Name` or `# away today` is taken as a child, as in the earlier review's third case.

### For the owner to decide
1. **One seed at two nearby sizes can give two children almost the same map.** README.md only rules
   out "exactly the same map". `Ben, easy, 30, 7` with `Cy, easy, 31, 7` exits with 0, and Cy's map is
   Ben's, bent a little, with one field cut in two. The given paints differ, so neither can copy the
   other. About half of the seeds from 1 to 100 do this at those sizes. Is that different enough for rule 7?
