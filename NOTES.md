# Notes

## Rules that must always hold
1. Every tree has its own tent directly beside it, and every tent has its own tree.
2. No two tents touch, even at a corner.
3. Every printed count is exact.
4. There is only one arrangement of tents. Tying the same tents to other trees is the same answer.
5. I can finish a puzzle by the reasoning that its grade names, and the harder grades leave no count
   that this reasoning could have done without.
6. The key is the answer to my puzzle, with a rope from each tent to its tree, and the puzzle itself
   gives nothing away.
7. For sides of up to 50, the size, grade and number on my sheet make the same puzzle and key again,
   in any later version.
8. All that's on a sheet can be seen, and lies on its page.
9. The rules on my sheet are all that I need. If my tents obey them, they stand where the key's do.
10. A site with a side over 50 is refused at once, and leaves nothing behind.
11. Every tree and tent is there in software that reads only SVG 1.1.

## Other rules
- `--out` makes its folder, and saves `tents-8x8-hard-7-key.svg` and then `tents-8x8-hard-7.svg`, named
  for the size, grade and seed. It replaces files of those names.
- The exit code is 2 for a bad option, 3 if a sheet can't be saved, and 101 if the printout can't be
  written.
- If 2,000 plantings give no puzzle that's hard enough for its grade, the command exits with 1. It
  doesn't pass off an easier one. A 2 by 2 site has no hard or expert puzzle, and 2 by 3 no expert.
- A width or height that isn't 2 to 50 is a bad option, however short the other side is. The message
  names the option and the range, and nothing goes to standard output.
- The height is the width unless it's given.
- Each grade plants its own campsite from a seed, so one grade's key doesn't spoil another. On a tiny
  site, such as 4 by 4, two may match by chance.
- "As many counts as deduction allows" means that no count that's left could be erased too. It needn't
  be the fewest possible.
- An easy puzzle hides no count.
- A grade goes by its reasoning, so a hard puzzle needn't hide more than a medium one.
- No grade reasons from the total of the counts, so a puzzle may show one that subtraction would give.
- A rare seed plants few tents for its site, and isn't passed over for that.
- A hard or expert puzzle may show no counts at all, if its trees alone decide it.
- The key shows the same counts as its puzzle. Where tents can be paired in two ways, it shows one.
- A sheet doesn't shrink by itself. A cell prints 12 mm wide, so from 16 columns a sheet is wider than
  A4 or Letter.
