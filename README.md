# A Tent for Every Tree

This program makes a page of campsite puzzles for a campground to print on the back of its site map,
and a key with the answers.

A puzzle is a grid with some trees on it, and the camper has to find the tents. Each tree needs its own
tent directly beside it, and there are no other tents. Tents can't touch, even at a corner. A number in
the margin counts the tents in its row or column, and a line with no number may hold any number of tents.

## Making a page
Build the program, and ask it for an A4 page with an easy puzzle and a hard one:

    stet build -o tmp/tents
    tmp/tents --paper a4 --width 6 --grade easy --seed 42 --also 6x5-hard-7 \
      --name "Pine Hollow" --out sheets

It saves the key and the page as SVG files, and prints the puzzles, with T for a tree:

    saved "sheets/tents-page-210x297-6x6-easy-42+6x5-hard-7-key.svg"
    saved "sheets/tents-page-210x297-6x6-easy-42+6x5-hard-7.svg"
    6 by 6, easy, no. 42

    . . T . . T  2
    T . . . . .  1
    . T T . T .  1
    . . . . . .  2
    . . . . T .  0
    . T . . . .  2
    2 0 3 0 3 0

    6 by 5, hard, no. 7

    T . . T . .
    . . T . . .
    . . . . . .  0
    T . . . . T  1
    . . T . . .
        1

    Page: 210 by 297 mm, cells 16 mm

**Print a page on its own paper size, with no margins.** With its usual margins, Chromium shrinks A4 and
Letter to 91%.

Leave out the numbers 42 and 7 to get new puzzles. Every puzzle's caption shows its size, grade and
number, and you can give those to make that puzzle or its key again.

| Option | What it does |
|-|-|
| `--paper` | Lays out a page on `a4`, `a5`, `letter`, or a width and height such as `297x210`, in whole millimeters from 140 to 1000. |
| `--width`, `--height` | Set the first puzzle's size, from 2 to 50 cells each way. The width is 8 unless you give it, and the height is the same as the width. |
| `--grade` | Sets the first puzzle's grade, which is `hard` unless you give it. |
| `--seed` | Sets the first puzzle's number, which is random unless you give it. |
| `--also` | Adds a puzzle to the page, up to five times. Give its width, height, grade and number, as in `6x5-easy-42`. `6x5-easy` gets a random number. |
| `--name` | Heads the page with the campground's name, of 1 to 40 characters. |
| `--out`, `-o` | Saves the files in this folder. Without it, nothing is saved. |
| `--answer` | Prints each puzzle's answer below it, with A for a tent. |
| `--no-zeros` | Leaves the counts of 0 out of the margins, as described below. |

The puzzles are set in order, like words, with the largest cell from 6 to 20 mm at which they all fit.
If they don't fit, the command says so before it makes any.

A page never replaces a file. If its name or its key's is taken by something else, such as the same
puzzles for another campground, nothing is saved. Remove that file, or use another folder.

### The campground's name
A name keeps its shape if it has only common characters. Those are Latin up to U+017F, Romanian's and
Vietnamese's letters, modern Greek, Cyrillic up to U+045F, dashes, quotes, ʻ, ʼ and ™. **Any other
character stretches or squeezes the whole name** to a set width, and so does an accent that's typed
apart from its letter.

A blank name is refused, but a few names that show nothing, such as just U+FE0F or U+2800, are still
taken.

## Making a single sheet
Without `--paper`, the program makes one puzzle, and `--out` saves it on a sheet of its own, with a key.
These replace any files that have the same names.

    tmp/tents --width 10 --grade medium --out sheets

A sheet's cells are always 12 mm square. So **a sheet is wider than A4 or Letter from 16 columns,** and
taller than Letter from 18 rows and than A4 from 20. `--paper` avoids that.

## Grades
| Grade | Counts hidden | Reasoning needed |
|-|-|-|
| `easy` | none | Direct: a tent or grass on this cell would break a count, touch a tent, or leave too few partners for some trees or tents |
| `medium` | half, or as near as deduction allows | The same |
| `hard` | until no more can go | Also crowding: a tent here would clear cells around it that a tree or a line can't spare |
| `expert` | until no more can go | Also what-if: following a guess by direct steps ends in a contradiction |

A puzzle of up to 20 by 20 usually takes under a second to make, and one of 50 by 50 takes from half a
minute to a few minutes. The slowest expert puzzles seen took 8.5 seconds at 20 by 20, and 5 minutes
39 seconds at 50 by 50.

## Leaving out the zeros
`--no-zeros` hides the counts of 0, on top of those in the table, and adds `-no-zeros` to each file's
name. A number's trees and answer are the same with or without it. To reprint the same margins, give it
again.

**A 0 stays if the puzzle needs it** to have one answer that its grade's reasoning can find. The
command then says so, and you can try another number. At 8 by 8, about one easy puzzle in ten keeps a
0, and four in ten of the others. A hard or expert puzzle shows only counts that it needs, so it keeps
any 0 that it has.

Where you give no number, the command tries up to 20 random ones, and uses the first whose puzzle keeps
no 0, or else the last. **This can take up to 20 times as long.** A number that you give is never
changed.

## What's proved
The proofs are about the puzzles and layouts that the program works out, and when it draws and saves
them. They don't cover reading your options, or what the text and the SVG look like. `stet prove` checks
them.

These hold for every puzzle that's made, with or without `--no-zeros`, by the rules in src/rules.stet:
- In its answer, tents and trees pair off one to one, side by side, and no two tents touch.
- Every count that isn't hidden is exact.
- There's only one arrangement of tents, however they're paired with trees.

The last holds because no deduction ever rules out a real answer. One step in that is checked on
every call: when the solver finds no way to pair trees and tents, proved code checks its reason, and
the program would stop if the reason were wrong.

These are proved too:
- **Grades.** The program's solver finishes each puzzle with no more than its grade's reasoning, and
  can't finish a hard or expert one with that of the grade below. Without `--no-zeros`, an easy puzzle
  hides no count, and a medium one at most half.
- **Zeros.** `--no-zeros` applies to every puzzle of a run, and changes no tree, tent, pairing or count
  other than 0. An easy or medium puzzle loses all its zeros if the solver can finish it at its grade
  without them.
- **Numbers.** A second number is tried only with `--no-zeros`, for a puzzle that has none of its own,
  and only if each one so far gave a puzzle with a 0. At most 20 are tried, the last is used, and it
  keeps a 0 only if it's the 20th. The number that's kept with a puzzle makes that puzzle and answer.
- **Starting work.** No puzzle is started with a side over 50, or before a page's layout is found, or
  before `--out`'s folder has passed its check.
- **Drawing.** Without `--paper`, a run settles on at most one puzzle, so its printout, sheet and key are
  drawn from the same one. A page and its key are drawn only from puzzles that the run settled on. The
  printout is drawn without the tents, unless you give `--answer`.
- **A sheet's layout.** It has room for the whole grid and its counts, with cells 12 mm square.
- **A page's layout.** It has room for each puzzle with its counts and caption. Puzzles are at least 8 mm
  apart and 10 mm from each edge, and leave 20 mm more for the heading and for the rules. The cell is
  the largest from 6 to 20 mm at which they fit in the order given, and there's no layout only if none
  does.
- **Saving.** If a puzzle isn't found, no file or folder is changed, even if the page's other puzzles were
  found. A page and its key are written only by `io.save_new`, which refuses a name that's taken.
- **Reading.** No file outside `--out`'s folder is read. A change that added such a read anywhere would
  fail `stet check` or `stet prove`.

One function can't be held to `--out` in full. `saving.check_folder` has to look at the folders above
it. It's proved to open nothing, but nothing would stop it from asking whether some other path exists,
or for its kind, size and date. For its sake package.stet says `may read anything`, so reads aren't
limited again while the program runs, as writes are.

## What's only tested
`stet test --scripts` runs the tests. No test uses a printer.

- **Options.** The program uses the size, grade, number and paper that you ask for, and picks a random
  number if you give none. It takes sides of 2 to 50, and refuses bad options and names. It gives the
  right message and exit code, and prints no puzzle when it refuses a run.
- **Finding a puzzle.** A puzzle is found at all, it has trees, and a large site has about one tent to
  five cells.
- **Grades.** Each kind of reasoning deduces what the table says and no more. A medium puzzle hides as
  near to half as it can, a hard or expert one needs each count that it shows, and `--no-zeros` keeps
  only a 0 that's needed. The judge is a second solver, src/camper.tests, which shares no code with the
  first.
- **The printed rules.** They're the ones that the proofs go by. src/printed_rules.tests solves small
  puzzles by just those words.
- **Reprints.** A puzzle's number still makes its key, and each caption on a page makes the same puzzle
  and answer in a run of its own. src/reprints.tests pins some 230 puzzles, in all grades.
  slow/largest.sh, which is run by hand, pins one of 50 by 50 in each grade.
- **Drawing.** The text and the SVG show the puzzle, its caption, its tents and its ropes in the right
  places. A page and its key have the same puzzles in the same order, and they're centered. With
  `--no-zeros`, the printout and both files show the same counts, and the SVG differs from the usual in
  nothing but zeros.
- **Being seen.** The pictures, counts, ropes, grid lines and words can be seen, even in gray. Nothing
  runs off an edge, and a puzzle's empty cells are blank. A page's words and puzzles keep out of its
  margins and off each other, and no type is under 2.5 mm. No common character stretches, squeezes or
  cuts off a name. test/visible.sh draws two sheets, six pages and their keys in Chromium, with the
  widest names and captions, in the usual font and a wide one. It's skipped if Chromium isn't installed.
- **SVG 1.1.** Sheets, pages and keys use only its elements and attributes, and place every tree and tent
  with them. src/print_shop.tests reads their markup, but no test draws them in software that reads only
  1.1.
- **Saving.** Each drawing goes in the right file, and the folder's check finds whatever is in its way.
  If a page's name or its key's is taken, neither is saved, and a command can be repeated. The key is
  saved first, so a save that fails may leave it without its sheet or page. test/paths.sh puts links and
  pipes in the way of a save.
