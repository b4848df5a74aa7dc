# Notes

## Rules that must always hold
A sheet has one puzzle, and a page is what `--paper` lays out. Each has a key.
1. Tents and trees pair off one to one, side by side, and no two tents touch, even at a corner.
2. Every printed count is exact.
3. There is only one arrangement of tents. Tying the same tents to other trees is the same answer.
4. I can finish a puzzle by the reasoning that its grade names, and the harder grades leave no count
   that this reasoning could have done without.
5. The rules on my sheet or page are all that I need. If my tents obey them, they stand where the
   key's do.
6. The key is the answer to my puzzle, with a rope from each tent to its tree, and the puzzle itself
   gives nothing away.
7. In one run, the printout, the sheet or page, and its key all show the same counts.
8. A number that I give is never changed. The size, grade and number in any caption, on a sheet or a
   page, make the same puzzle and answer in a run of their own, in any later version. To get the same
   margins, I give `--no-zeros` again if I gave it before.
9. With `--no-zeros`, the trees, the tents, the ropes and every count other than 0 are just as they
   are without it.
10. A site with a side over 50 is refused at once, and leaves nothing behind.
11. All that's on a sheet, a page or a key can be seen, and lies within its edges. Every tree and tent
    is there in software that reads only SVG 1.1.
12. On a page and its key, no puzzle, heading or rule overlaps another or comes within 10 mm of an
    edge, and no cell is under 6 mm.
13. I'm told that puzzles won't fit only if no cell size fits, and else I get the largest.
14. Saving a page never changes a page or key that's already there.

## Other rules

### Exit codes
A run stops at the first of these that it meets, in this order. Only the last prints anything to
standard output, and only the last two can leave a file or folder behind.

| Code | Cause |
|-|-|
| 2 | An option is bad. That includes a sixth `--also`, and `--also` or `--name` without `--paper`. For a width or height, the message names the option and the range |
| 2 | The puzzles don't fit the page at any cell size |
| 3 | `--out`'s folder, or one above it, can't be looked at, or exists but is neither a folder nor a link to one. The message names it |
| 1 | A number gives no puzzle that's hard enough for its grade in 2,000 plantings. No easier puzzle is passed off, and no other number is tried. For a page, the message names the first such puzzle's size and grade |
| 3 | A file can't be saved, or the name of a page or its key is taken. The message names the key if both are taken |
| 101 | The printout can't be written |

### Puzzles
- A 2 by 2 site has no hard or expert puzzle, and 2 by 3 no expert.
- Each grade plants its own campsite from a number, so one grade's key doesn't spoil another. On a
  tiny site, such as 4 by 4, two may match by chance.
- A rare number plants few tents for its site.
- A grade goes by its reasoning, and not by how much it hides. A hard or expert puzzle needn't show the
  fewest counts possible, or fewer than a medium one. It shows none if its trees alone decide it.
- No grade reasons from the total of the counts, so a puzzle may show one that subtraction would give.
- Where tents and trees can be paired in two ways, the key shows one.
- The rules on a sheet or a page end by saying that a line with no number may hold any number of tents,
  even if no count is hidden.

### With `--no-zeros`
- If the grade's reasoning can't finish a puzzle without all its zeros, each 0 is tried in turn, rows
  from the top and then columns from the left.
- Each puzzle on a page has its own 20 random numbers to try. Nothing shows of those passed over.
- Each printed puzzle that keeps a 0 is named in a line on standard error, and the run still succeeds.

### Files
- `--out` makes its folder, and any that are missing above it.
- A sheet is named for its size, grade and number, as in `tents-8x8-hard-7.svg`. A page is named for its
  paper and every puzzle, as in `tents-page-210x297-8x8-hard-7+6x5-easy-42.svg`. A key's name ends in
  `-key.svg`. With `--no-zeros`, `-no-zeros` comes just before either ending, even if no 0 was left out.
- The name of a page or its key is taken by anything but a file with exactly what the run would save
  there. A link takes a name wherever it leads. A file that's already the same is left alone, and is
  still reported as saved. If the other is missing, it's saved.

### A page
- A page is exactly the paper's size. Inside its 10 mm margin, the top 20 mm hold the title and any
  name, and the bottom 20 mm the rules, or on a key its notes. A long name or caption is set in
  smaller type, but none is under 2.5 mm.
- A puzzle's block is one cell wider than its grid, but at least 60 mm, and one cell and 8 mm higher.
  Its caption is centered in it, and so is its grid with the counts.
- Blocks are set in bands that are as high as their tallest block. Blocks are 8 mm apart, and so are
  bands. Each band is centered across, with its blocks level at the top, and the bands together are
  centered between the heading and the rules.
- A cell size may fit where a smaller one doesn't, since the bands break in other places.
- Each puzzle is printed as in a run of its own, with one blank line after it.

### A campground's name
- A character is a Unicode code point, so an accent that's typed apart from its letter counts as one
  more, and a flag as two.
- A name is refused if it's all spaces of any kind and format characters (Unicode's Cf), or has a control
  character, U+2028, U+2029, U+FFFE, U+FFFF or bytes that aren't UTF-8. One that looks like an option
  has to be joined on, as in `--name=-Pines-`.
- A name is shown as typed, with all its spaces. Accents that are piled too high for its line are cut
  off.
