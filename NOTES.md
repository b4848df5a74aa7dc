# Notes

## Open questions
- **Does "as many counts as deduction allows" mean the fewest possible?** It's taken to mean that no
  count that's left could be erased too. Erasing in another order might leave fewer.
- **Do all grades hide counts?** The spec erases them "for harder grades", so the easiest hides none.

## Rules that must always hold
1. Every tree has its own tent directly beside it, and every tent has its own tree.
2. No two tents touch, even at a corner.
3. Every printed count is exact.
4. There is only one arrangement of tents. Tying the same tents to other trees is the same answer.
5. I can finish a puzzle by the reasoning that its grade names, and the harder grades leave no count
   that I could have done without.
6. The key is the answer to my puzzle, with a rope from each tent to its tree, and the puzzle itself
   gives nothing away.
7. The size, grade and number on my sheet make the same puzzle and key again, in any later version.
8. All that's on a sheet can be seen, and lies on its page.
9. The rules on my sheet are all that I need. If my tents obey them, they stand where the key's do.

## Other rules
- `--out` makes its folder, and saves `tents-8x8-hard-7-key.svg` and then `tents-8x8-hard-7.svg`, named
  for the size, grade and seed. It replaces files of those names.
- The exit code is 2 for a bad option, and 3 if a sheet can't be saved.
- If 2,000 plantings give no puzzle that's hard enough for its grade, as on a 2 by 2 site, the command
  exits with 1. It doesn't pass off an easier one.
- A side has at least 2 cells. The height is the width unless it's given.
- The same seed gives a different campsite in each grade, so one grade's key doesn't spoil another.
- A hard or expert puzzle may show no counts at all, if its trees alone decide it.
- The key shows the same counts as its puzzle. Where tents can be paired in two ways, it shows one.
- A cell prints 12 mm wide.
