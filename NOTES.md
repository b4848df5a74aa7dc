# Notes

## Open questions
- Should a name be refused if it shows nothing, though it has more than spaces and format characters?
  One of just U+FE0F (a variation selector) or U+2800 (a blank Braille cell) is taken, since the
  owner's list of what to refuse leaves those out.

## Rules that must always hold
A page and its key are sheets too.
1. Every tree has its own tent directly beside it, and every tent has its own tree.
2. No two tents touch, even at a corner.
3. Every printed count is exact.
4. There is only one arrangement of tents. Tying the same tents to other trees is the same answer.
5. I can finish a puzzle by the reasoning that its grade names, and the harder grades leave no count
   that this reasoning could have done without.
6. The key is the answer to my puzzle, with a rope from each tent to its tree, and the puzzle itself
   gives nothing away.
7. For sides of up to 50, the size, grade and number on my sheet make the same puzzle and key again,
   in any later version. To get the same margins, I give `--no-zeros` again if I gave it before.
8. All that's on a sheet can be seen, and lies on its page.
9. The rules on my sheet are all that I need. If my tents obey them, they stand where the key's do.
10. A site with a side over 50 is refused at once, and leaves nothing behind.
11. Every tree and tent is there in software that reads only SVG 1.1.
12. On a page and its key, no puzzle, heading or rule overlaps another or comes within 10 mm of an
    edge, and no cell is under 6 mm.
13. I'm told that puzzles won't fit only if no cell size fits, and else I get the largest.
14. The caption of any puzzle on a page makes that same puzzle and answer in a run of its own.
15. With `--no-zeros`, the trees, the tents, the ropes and every count other than 0 are just as they
    are without it.
16. In one run, the printout, the sheet or page, and its key all show the same counts.
17. Saving a page never changes a page or key that's already there.
18. A number that I give is never changed.

## Other rules
- `--out` makes its folder, and saves `tents-8x8-hard-7-key.svg` and then `tents-8x8-hard-7.svg`, named
  for the size, grade and seed. It replaces files of those names.
- If `--out`'s folder, or one above it, exists but is neither a folder nor a link to one, the command
  names it and exits with 3, before it makes any puzzle. So it does if it can't look at one of them. A
  bad option or a page that won't fit comes first. Other failures to save come after the work.
- The exit code is 2 for a bad option, 3 if a sheet can't be saved, and 101 if the printout can't be
  written.
- If 2,000 plantings give no puzzle that's hard enough for its grade, the command exits with 1. It
  doesn't pass off an easier one. A 2 by 2 site has no hard or expert puzzle, and 2 by 3 no expert.
- A width or height that isn't 2 to 50 is a bad option, however short the other side is. The message
  names the option and the range, and nothing goes to standard output.
- The height is the width unless it's given.
- Each grade plants its own campsite from a seed, so one grade's key doesn't spoil another. On a tiny
  site, such as 4 by 4, two may match by chance.
- "As many counts as deduction allows" means that no count that's left could be erased too. It needn't
  be the fewest possible.
- Without `--no-zeros`, an easy puzzle hides no count.
- A grade goes by its reasoning, so a hard puzzle needn't hide more than a medium one.
- No grade reasons from the total of the counts, so a puzzle may show one that subtraction would give.
- A rare seed plants few tents for its site, and isn't passed over for that.
- A hard or expert puzzle may show no counts at all, if its trees alone decide it.
- The key shows the same counts as its puzzle. Where tents can be paired in two ways, it shows one.
- Without `--paper`, a sheet doesn't shrink. A cell prints 12 mm wide, so from 16 columns a sheet is
  wider than A4 or Letter. It's taller than Letter from 18 rows, and than A4 from 20.
- The rules on a sheet or a page end by saying that a line with no number may hold any number of tents,
  even if no count is hidden.

### With `--no-zeros`
- Every 0 is left out, as a hidden count is, if the grade's reasoning can still finish the puzzle. So an
  easy puzzle may hide counts, and a medium one more than half.
- Otherwise each 0 is tried in turn, rows from the top and then columns from the left, and stays only
  if that reasoning can't do without it. A hard or expert puzzle needs every count that it shows, so it
  doesn't change.
- Each puzzle that's given no number has its own 20 random ones to try. Nothing shows of those that are
  passed over. If one gives no puzzle, the command exits with 1, and tries no more.
- Each printed puzzle that keeps a 0 is named in a line on standard error. The exit code is still 0.
- Each file's name gains `-no-zeros`, once, just before `-key.svg` or `.svg`, even if no 0 was left out.

### A page
- A page is exactly the paper's size. Inside its 10 mm margin, the top 20 mm hold the title and any
  name, and the bottom 20 mm the rules, or on a key its notes. No type is under 2.5 mm.
- A puzzle's block is one cell wider than its grid, but at least 60 mm, and one cell and 8 mm higher.
  Its caption is centered in it, and so is its grid with the counts.
- Blocks are set in order, like words, in bands that are as high as their tallest block. Blocks are
  8 mm apart, and so are bands. Each band is centered across, with its blocks level at the top, and
  the bands together are centered between the heading and the rules.
- A cell size may fit where a smaller one doesn't, since the bands break in other places.
- With `--paper`, `--out` saves only `tents-page-210x297-8x8-hard-7+6x5-easy-42-key.svg` and then the
  same without `-key`, named for the paper and every puzzle.
- If either name is taken by anything but a file with exactly what the run would save there, neither is
  saved, nothing is printed, and the command exits with 3. The message names the key if both are taken.
  A link takes a name wherever it leads.
- A file that's already the same is left alone, and is still reported as saved. If the other is missing,
  it's saved.
- Each puzzle is printed as in a run of its own, with one blank line after it. The last line is like
  `Page: 210 by 297 mm, cells 9 mm`.
- If no cell size fits, the command exits with 2 before it makes any puzzle. If a puzzle isn't found,
  it exits with 1, and names the first such one's size and grade. Either way, nothing goes to standard
  output, and no folder or file is made.
- `--also` or `--name` without `--paper` is a bad option, and so is a sixth `--also`.
- A name's character is a Unicode code point, so an accent that's typed apart from its letter counts as
  one more, and a flag as two.
- A name is refused if it's all spaces of any kind and format characters (Unicode's Cf), or has a control
  character, U+2028, U+2029, U+FFFE, U+FFFF or bytes that aren't UTF-8. One that looks like an option
  has to be joined on, as in `--name=-Pines-`.
- A name is shown as typed, with all its spaces. A long name or caption is set in smaller type.
- A name with more than the characters that README.md calls common could be any size in the
  printer's fonts. So it's stretched or squeezed to a set width, and accents that are piled too high
  for its line are cut off.
