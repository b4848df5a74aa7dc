# A Tent for Every Tree

Makes campsite puzzles for the back of a site map. Each tree needs its own tent directly beside it,
and there are no other tents. Tents can't touch even at a corner, and a number in the margin counts
the tents in its line.

    stet build -o tmp/tents
    tmp/tents                                          # a new 8 by 8 puzzle, as text
    tmp/tents --width 10 --grade medium --out sheets   # also saves it and its key as SVG
    tmp/tents --width 6 --height 5 --seed 7 --answer

The last prints this puzzle, and then its answer. T is a tree, and A is a tent.

    T . . T . .           T . A T A .
    . . T . . .           A . T . . .
    . . . . . .  0        . . . . . .  0
    T . . . . T  1        T A . . . T  1
    . . T . . .           . . T A . A
        1                     1

Every sheet shows its size, grade and number. Pass the number as `--seed`, with the same size and
grade, to make that puzzle or its key again.

| `--grade` | Counts hidden | Reasoning needed |
|-|-|-|
| `easy` | none | Direct: a tent or grass on this cell would break a count, touch a tent, or leave too few partners for some trees or tents |
| `medium` | half, or as near as deduction allows | The same |
| `hard` (the default) | until no more can go | Also crowding: a tent here would clear cells around it that a tree or a line can't spare |
| `expert` | until no more can go | Also what-if: following a guess by direct steps ends in a contradiction |

A side has 2 to 50 cells, and any other width or height is refused. A site of up to 20 by 20 usually
takes under a second, and a rare expert one about five. The largest, 50 by 50, takes from half a
minute to a few minutes.

## Without zeros
    tmp/tents --width 6 --grade easy --seed 42 --no-zeros --out sheets

`--no-zeros` hides the counts of 0, on top of those in the table, and adds `-no-zeros` to each file's
name. A number's trees and answer are the same with or without it. To reprint the same margins, give it
again.

**A 0 stays if the puzzle needs it,** to have one answer that its grade's reasoning can find. The
command then says so, and you can try another number. At 8 by 8, about one easy puzzle in ten keeps a
0, and four in ten of the others. A hard or expert puzzle shows only counts that it needs, so it keeps
any 0 that it has.

Where you give no number, the command tries up to 20 random ones, and uses the first whose puzzle keeps
no 0, or else the last. **This can take longer,** up to 20 times as long. A number that you give is
never changed.

## A whole page
    tmp/tents --paper a4 --width 6 --grade easy --also 8x8-hard --also 12x12-expert-3 \
      --name "Pine Hollow" --out sheets

This saves a page that's ready to print, and its key, in place of the single sheets. Unlike them, it
never replaces a file. If either file's name is taken by something else, such as the same puzzles for
another campground, nothing is saved. Remove that file, or use another folder.

| Option | Value |
|-|-|
| `--paper` | `a4`, `a5`, `letter`, or a width and height such as `297x210`, in whole millimeters from 140 to 1000 |
| `--also`, up to five times | Another puzzle's width, height, grade and number, as in `6x5-easy-42`. `6x5-easy` gets a random number |
| `--name` | The campground's name, of 1 to 40 characters |

A name keeps its shape if it has only common characters. Those are Latin up to U+017F, Romanian's and
Vietnamese's letters, modern Greek, Cyrillic up to U+045F, dashes, quotes, ʻ, ʼ and ™. **Any other
character stretches or squeezes the whole name** to a set width, and so does an accent that's typed
apart from its letter.

The puzzles are set in order, like words, with the largest cell from 6 to 20 mm at which they all fit.
If there's none, the command says so before it makes any.

## What's proved
The proofs are about the puzzles and layouts that the program works out. The steps before and after
are only tested: that it uses the size, grade, number and paper that you ask for, that the text and
the SVG show what it worked out, and that each drawing goes in the right file.

For every puzzle that's made, with or without `--no-zeros`, by the rules in src/rules.stet:
- In its answer, tents and trees pair off one to one, side by side, and no two tents touch.
- Every count that isn't hidden is exact.
- There's only one arrangement of tents, however they're paired with trees.

The last holds because no deduction ever rules out a real answer. One step in that is checked on
every call: when the solver finds no way to pair trees and tents, proved code checks its reason, and
the program would stop if the reason were wrong.

These are proved too:
- **Grades.** The program's solver finishes each puzzle with no more than its grade's reasoning, and
  can't finish a hard or expert one with that of the grade below. Without `--no-zeros`, an easy puzzle
  hides no count, and a medium one at most half. That the solver reasons as the table says, and that
  medium, hard and expert hide as many counts as it says, is only tested.
- **`--no-zeros`** applies to every puzzle of a run, and changes no tree, tent, pairing or count other
  than 0. An easy or medium puzzle loses all its zeros if the solver can finish it at its grade without
  them. That each 0 that stays is needed is only tested.
- **Trying numbers.** A second number is tried only with `--no-zeros`, for a puzzle that has none of
  its own, and only if each one so far gave a puzzle with a 0. At most 20 are tried, the last is used,
  and it keeps a 0 only if it's the 20th. The number that's kept with a puzzle makes that puzzle and
  answer. That the numbers are random is only tested.
- **Sheets and keys.** Without `--paper`, a run settles on at most one puzzle, so its printout, sheet and
  key are drawn from the same one. A page and its key are drawn only from puzzles that the run settled on.
  That they have the same ones, in the same order, is only tested.
- **The printout** is drawn without the tents, unless you give `--answer`.
- **The limit.** The command never starts making a puzzle with a side over 50. That it takes sides of
  2 to 50, and how it refuses others, is only tested.
- **A single sheet's layout** has room for the whole grid and its counts, with cells 12 mm square.
- **A page's layout** has room for each puzzle with its counts and caption. Puzzles are at least 8 mm
  apart and 10 mm from each edge, and leave 20 mm more for the heading and for the rules. The cell is
  the largest from 6 to 20 mm at which they fit in the order given, and there's no layout only if none
  does. No puzzle is started until a layout is found. That they're centered is only tested.
- **If a puzzle isn't found,** no file or folder is changed, even if the page's other puzzles were
  found. The messages, and that nothing is printed, are only tested. A save that fails is another
  matter: the key is saved first, so it may be left without its sheet or page.
- **Saving a page** writes only by `io.save_new`, which refuses a name that's taken. That neither file
  is saved if one is refused, and that a command can be repeated, is only tested.
- **With `--out`,** no puzzle is started until the folder has passed its check. That this finds whatever
  is in the folder's way is only tested.

## What's only tested
- That a puzzle is found at all, that it has any trees, and that a large site has about one tent to
  five cells.
- That the rules printed on a sheet are the ones that the proofs go by. src/printed_rules.tests solves
  small puzzles by just those words.
- That each kind of reasoning deduces what the table says and no more, that medium hides as near to
  half as it can, that a hard or expert puzzle needs each count that it shows, and that `--no-zeros`
  keeps only a 0 that's needed. The judge is a second solver, src/camper.tests, which shares no code
  with the first.
- That with `--no-zeros` the printout, the sheet or page, and its key show the same counts, and that
  the SVG differs from the usual in nothing but zeros.
- That a sheet's number still makes its key. src/reprints.tests pins some 230 recipes, in all grades.
  slow/largest.sh, which is run by hand, pins one of 50 by 50 in each grade.
- That the text and the SVG sheets draw the puzzle, its tents and its ropes in the right places, and
  that both sheets carry their size, grade and number.
- That the pictures, counts, ropes, grid lines and words can be seen, even in gray, that nothing runs
  off the page, and that a puzzle's empty cells are blank. test/visible.sh draws two puzzles and
  their keys in Chromium, and is skipped if that isn't installed. No test uses a printer.
- That a page's words and puzzles keep out of its margins and off each other, and that no type is
  under 2.5 mm. test/visible.sh also draws six pages and their keys, with the widest names and
  captions, in the usual font and a wide one.
- Which names are refused, and that no common character stretches, squeezes or cuts off a name.
- That each caption on a page makes the same puzzle and answer in a run of its own.
- That sheets, pages and keys use only elements and attributes of SVG 1.1, and place every tree and
  tent with them. src/print_shop.tests reads their markup. No test draws them in software that reads
  only 1.1.
- The options, the files and the exit codes. test/paths.sh puts links and pipes in the way of a save.
