# Reviews

## 2027-01-08, at 8c5624d: no bug found

### What I tried
All of it on the built program. The checkers were throwaway scripts that share no code with it.
- **Puzzles.** 6,000 random recipes in all grades, each with and without `--no-zeros`. The printout,
  the sheet and the key agreed, each rope tied a tent to a tree beside it, and the option hid only
  zeros. Nine in ten were up to 10 by 10, and a full search found the key to be their only answer.
  Only 2 by 2 (hard, expert) and 2 by 3 either way round (expert) gave no puzzle.
- **Grades.** On 800 puzzles of up to 7 by 7, a solver written from README's table agreed with the
  grade, and needed every count that a hard or expert puzzle shows, and every 0 that was kept.
- **Pages.** 1,000 random pages, of which 203 rightly didn't fit. The cell size and the places were as
  NOTES.md says, and each caption made the same puzzle alone. I looked at a page, a sheet and their
  keys in Chromium.
- **Odd input.** 37 names (markup, emoji, right-to-left, accents, 40 wide letters), malformed numbers
  and papers, repeated options, the same puzzle twice on a page, and the longest file name (241 bytes).
- **Files.** A linked folder, a link or a folder in a file's place, a file cut short, a write that
  fails midway, a full standard output, and 16 runs into one folder at once. No file was left half
  written, and each failure had its exit code.
- **Size.** An easy puzzle of every size up to 1,000 cells took at most a second, and so did 100 of
  20 by 20 in each grade. Seven of 50 by 50 took 18 to 58 s, with exact counts and matching files.

Not tried: a printer, software that reads only SVG 1.1, or the look of Chinese, Hindi and Thai names,
for which there was no font.

### For the owner to decide
README.md or NOTES.md allows each of these, so I don't count them as bugs.
1. **`--no-zeros` often leaves a 0,** though the ticket leaves out every one (NOTES.md's open question).
   The reason is real: without its zeros, 6 by 6, medium, no. 2 has two answers. Of numbers 0 to 199 at
   8 by 8, 25 easy, 93 medium, 83 hard and 73 expert puzzles keep a 0. Without any, 0, 53, 73 and 73 of
   those would have a second answer, and the rest would only be too hard for their grade. On a narrow
   site the advice to "try another number" seldom helps: at 2 by 50, hard, 198 of 200 keep a 0. The
   files are named `-no-zeros` and the exit code is 0, so only standard error tells you.
2. **One campground's page replaces another's without warning.** Run
   `--paper a4 --seed 1 --name North --out sheets`, and then the same with `--name South`. Only South's
   page and key are left, since the name isn't in the file's name. The first command makes North's again.
3. **A failed save can leave a key without its page.** If a folder has the page's file name, the key is
   saved, and then the command exits with 3.
4. **A single sheet can be wider than the paper, with no warning.** `--width 16 --out sheets` is 220 mm
   wide, and A4 is 210. `--paper` avoids this.
5. **A rare number gives a thin puzzle.** 3 by 12, easy, no. 4542 has 4 trees, where planting aims at 8.
