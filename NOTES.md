# Notes

## Open questions
- **Does "as many counts as deduction allows" mean the fewest possible?** It's taken to mean that no
  count that's left could be erased too. Erasing in another order might leave fewer.
- **Do all grades hide counts?** The spec erases them "for harder grades", so the easiest hides none.

## Rules that must always hold
1. Every tree has its own tent directly beside it, and every tent has its own tree.
2. No two tents touch, even at a corner.
3. Every printed count is exact.
4. There is only one arrangement of tents. Tying the same tents to other trees is the same answer.
5. I can finish a puzzle by the reasoning that its grade names, and the harder grades leave no count
   that I could have done without.
6. The key is the answer to my puzzle, with a rope from each tent to its tree, and the puzzle itself
   gives nothing away.
