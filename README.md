# A Tent for Every Tree

Makes campsite puzzles for the back of a site map. Each tree needs its own tent directly beside it,
and there are no other tents. Tents can't touch even at a corner, and a number in the margin counts
the tents in its line.

    stet build -o tmp/tents
    tmp/tents                                          # a new 8 by 8 puzzle, as text
    tmp/tents --width 10 --grade medium --out sheets   # also saves it and its key as SVG
    tmp/tents --width 6 --height 5 --seed 7 --answer

The last prints this puzzle, and then its answer. T is a tree, and A is a tent.

    T . . T . .           T . A T A .
    . . T . . .           A . T . . .
    . . . . . .  0        . . . . . .  0
    T . . . . T  1        T A . . . T  1
    . . T . . .           . . T A . A
        1                     1

Every sheet shows its size, grade and number. Pass the number as `--seed`, with the same size and
grade, to make that puzzle or its key again.

| `--grade` | Counts hidden | Reasoning needed |
|-|-|-|
| `easy` | none | Direct: a tent or grass on this cell would break a count, touch a tent, or leave too few partners for some trees or tents |
| `medium` | half, or as near as deduction allows | The same |
| `hard` (the default) | until no more can go | Also crowding: a tent here would clear cells around it that a tree or a line can't spare |
| `expert` | until no more can go | Also what-if: following a guess by direct steps ends in a contradiction |

A side has 2 to 50 cells, and any other width or height is refused. A site of up to 20 by 20 usually
takes under a second, and a rare expert one about five. The largest, 50 by 50, takes from half a
minute to a few minutes.

## What's proved
For every puzzle that's made, of any size, grade and seed, by the rules in src/rules.stet:
- In the key, tents and trees pair off one to one, side by side, and no two tents touch.
- Every count that's shown is exact.
- Every answer has its tents on the same cells as the key, however it pairs them with trees.

The last holds because no deduction ever rules out a real answer. One step in that is checked on
every call: when the search for a pairing fails, its reason is counted again by proved code, and the
program would stop if the reason were wrong.

These are proved too, each as far as it says:
- **Grades.** An easy puzzle hides no count, and a medium one at most half. The program's solver
  finishes each puzzle with no more than its grade's reasoning, and can't finish a hard or expert
  one with that of the grade below. That the solver reasons as the table says is only tested.
- **The command** makes at most one puzzle in a run, and passes just that one to be drawn as text, as
  a sheet and as a key. It passes the tents to be drawn as text only with `--answer`. What's drawn
  from them, and which file it goes in, is only tested.
- **The limit.** The command never starts making a puzzle with a side over 50, and touches no file or
  folder until it has made a puzzle. That it takes sides of 2 to 50, and how it refuses others, is
  only tested.
- **The layout** has room on the page for the whole grid and its counts, and its size in millimeters
  makes a cell 12 mm square. That the SVG follows the layout is only tested.

## What's only tested
- That a puzzle is found at all, that it has any trees, and that a large site has about one tent to
  five cells.
- That the rules printed on a sheet are the ones that the proofs go by. src/printed_rules.tests solves
  small puzzles by just those words.
- That each kind of reasoning deduces what the table says and no more, that medium hides as near to
  half as it can, and that a hard or expert puzzle needs each count that it shows. The judge is a
  second solver, src/camper.tests, which shares no code with the first.
- That a sheet's number still makes its key. src/reprints.tests pins some 230 recipes, in all grades.
  slow/largest.sh, which is run by hand, pins one of 50 by 50 in each grade.
- That the text and the SVG sheets draw the puzzle, its tents and its ropes in the right places, and
  that both sheets carry their size, grade and number.
- That the pictures, counts, ropes, grid lines and words can be seen, even in gray, that nothing runs
  off the page, and that a puzzle's empty cells are blank. test/visible.sh draws two puzzles and
  their keys in Chromium, and is skipped if that isn't installed. No test uses a printer.
- That both sheets use only elements and attributes of SVG 1.1, and place every tree and tent with
  them. src/print_shop.tests reads their markup. No test draws them in software that reads only 1.1.
- The options, the files and the exit codes.
