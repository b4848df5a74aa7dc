# Reviews

## 2027-01-08, at 8c5624d: no bug found

### What I tried
All of it on the built program. The checkers were throwaway scripts that share no code with it.
- **Puzzles.** 6,000 random recipes in all grades, each with and without `--no-zeros`. The printout,
  the sheet and the key agreed, each rope tied a tent to a tree beside it, and the option hid only
  zeros. Nine in ten were up to 10 by 10, and a full search found the key to be their only answer.
  Only 2 by 2 (hard, expert) and 2 by 3 either way round (expert) gave no puzzle.
- **Grades.** On 800 puzzles of up to 7 by 7, a solver written from README's table agreed with the
  grade, and needed every count that a hard or expert puzzle shows, and every 0 that was kept.
- **Pages.** 1,000 random pages, of which 203 rightly didn't fit. The cell size and the places were as
  NOTES.md says, and each caption made the same puzzle alone. I looked at a page, a sheet and their
  keys in Chromium.
- **Odd input.** 37 names (markup, emoji, right-to-left, accents, 40 wide letters), malformed numbers
  and papers, repeated options, the same puzzle twice on a page, and the longest file name (241 bytes).
- **Files.** A linked folder, a link or a folder in a file's place, a file cut short, a write that
  fails midway, a full standard output, and 16 runs into one folder at once. No file was left half
  written, and each failure had its exit code.
- **Size.** An easy puzzle of every size up to 1,000 cells took at most a second, and so did 100 of
  20 by 20 in each grade. Seven of 50 by 50 took 18 to 58 s, with exact counts and matching files.

Not tried: a printer, software that reads only SVG 1.1, or the look of Chinese, Hindi and Thai names,
for which there was no font.

### For the owner to decide
README.md or NOTES.md allows each of these, so I don't count them as bugs.
1. **`--no-zeros` often leaves a 0,** though the ticket leaves out every one (NOTES.md's open question).
   The reason is real: without its zeros, 6 by 6, medium, no. 2 has two answers. Of numbers 0 to 199 at
   8 by 8, 25 easy, 93 medium, 83 hard and 73 expert puzzles keep a 0. Without any, 0, 53, 73 and 73 of
   those would have a second answer, and the rest would only be too hard for their grade. On a narrow
   site the advice to "try another number" seldom helps: at 2 by 50, hard, 198 of 200 keep a 0. The
   files are named `-no-zeros` and the exit code is 0, so only standard error tells you.
2. **One campground's page replaces another's without warning.** Run
   `--paper a4 --seed 1 --name North --out sheets`, and then the same with `--name South`. Only South's
   page and key are left, since the name isn't in the file's name. The first command makes North's again.
3. **A failed save can leave a key without its page.** If a folder has the page's file name, the key is
   saved, and then the command exits with 3.
4. **A single sheet can be wider than the paper, with no warning.** `--width 16 --out sheets` is 220 mm
   wide, and A4 is 210. `--paper` avoids this.
5. **A rare number gives a thin puzzle.** 3 by 12, easy, no. 4542 has 4 trees, where planting aims at 8.

## 2027-01-08, at 40ded02: a second look, and no bug found

### What I tried
I read the code, and ran the built program where the review above didn't.
- **Rare numbers,** since planting has no limit on its tries. 200,000 numbers at 8 by 8, hard, 5,000
  easy ones at each size up to 8 by 8, and 84,000 hard and expert ones on sites of up to 20 cells. None
  hung, failed or lacked trees, and the 200,000 were all different puzzles.
- **The slowest numbers.** 4,480 easy and expert puzzles from 2 by 50 to 30 by 37 took at most 32 s.
  Of 1,000 expert ones at 20 by 20, 842 took under a second, and the worst 8.5 s (no. 548). 24 expert
  ones at 50 by 50 took from 40 s to 5 min 39 s (no. 24). Both are a little past what README.md suggests.
- **Reprints.** I built four earlier versions, back to the first finished one (c20f49a). 600 recipes
  printed the same puzzle and answer in all of them. Their SVG is the same, byte for byte, as at c948f6e
  and 2c3a778, and that of 197 pages as at 2c3a778.
- **Grades on larger sites.** 800 puzzles of 8 by 8 to 20 by 20 (12 by 12 for expert), or narrow and up
  to 50 long, about half with `--no-zeros`. A throwaway solver reached each key with the grade's
  reasoning and not with less, and found no count left that should have been hidden.
- **Printing.** Pages on four papers, and sheets, printed to PDF from Chromium. A page's key and 24 names
  drawn by librsvg as well. Each name was in the SVG as typed.
- **Files and options.** 32 odd `--out` paths, 27 odd spellings of options, and a kill or Ctrl-C at each
  of five points in a save. No page or key was cut short, and the next run cleared what was left over.
- **Random numbers.** 8,000 pages of six puzzles with no number given.

Still not tried: a real printer, software that reads only SVG 1.1, or Chinese, Hindi and Thai fonts.

### For the owner to decide
The five above stand. I don't count these as bugs either, since the program does as NOTES.md says.
1. **A browser shrinks a page unless its margins are set to none.** With its usual margins, Chromium
   prints A4 and Letter at 91% and A5 at 87%, where a 6 mm cell would be 5.2 mm. It adds a blank second
   sheet to `--paper 297x210`. Nor does it take the paper's size from the file. With the right paper and
   no margins, all four came out on one sheet at full size. README.md says only "ready to print".
2. **A single sheet can be too tall for the paper,** and NOTES.md warns only of its width.
   `--width 8 --height 20 --out sheets` is 300 mm high, and A4 is 297. With its usual margins, Chromium
   takes two sheets from 19 rows on A4, and from 17 on Letter.
3. **A single sheet doesn't say what a blank in the margin means,** though a page does. On an easy sheet
   with `--no-zeros`, every blank is a 0. A camper who learns that will go wrong on a medium one.
4. **A page can show the same tiny puzzle twice, under two numbers.** Try
   `--paper a4 --width 4 --grade easy --seed 424219 --also 4x4-easy-516937`. Of 2,000 pages of six random
   easy puzzles, 14 had a repeat at 4 by 4, and none at 5 by 5. At 3 by 3, expert, 2,000 numbers gave
   only four puzzles.
5. **A bad `--out` is noticed only after the work.** With a file in the folder's path,
   `--width 50 --grade easy` ran for 40 s and then exited with 3, without printing the puzzle or its number.
6. **One uncommon character reshapes a whole name.** In Chromium, `Hawaiʻi Volcanoes` is about a quarter
   wider than its letters should be, and `WILLOW MEADOW™` a quarter narrower. Both can be read. Rarer
   still, a name that's just U+200B is taken and shows nothing, and librsvg breaks a name at U+2028 and
   cuts off part of its second line.
