import random
import ./puzzle { Site }

const trees = [Cell { row: 0, column: 1 }, Cell { row: 1, column: 2 }]
const tents = [Cell { row: 0, column: 0 }, Cell { row: 2, column: 2 }]

test "a puzzle shows its trees and counts, and no tents" {
  expect draw(Puzzle.counting(Site { width: 4, height: 3 }, trees, tents)) == """
    . T . .  1
    . . T .  0
    . . . .  1
    1 0 1 0

    """
}

test "an erased count is blank, and an answer shows the tents" {
  whole = Puzzle.counting(Site { width: 4, height: 3 }, trees, tents)
  expect draw(whole.without_count(:row(0)).without_count(:column(1)), tents) == """
    A T . .
    . . T .  0
    . . A .  1
    1   1 0

    """
}

test "the columns widen for a count of two digits" {
  tall = Puzzle.counting(
    Site { width: 2, height: 20 },
    List.filled_by(10, n => Cell { row: 2 * n, column: 0 }),
    List.filled_by(10, n => Cell { row: 2 * n, column: 1 }),
  )

  expect draw(tall).starts_with(" T  .  1\n") and draw(tall).ends_with("\n 0 10\n")
}

// What's written in this span of a line, which may have ended before it.
fn written(line: Str, start: Int, end: Int) -> Text { line.pad_end(end)[start..end].trim() }

// The cells are scattered with no regard to the rules, so that counts of two digits are common.
test "every symbol and count can be read back from its own row and column" {
  var rng = random.new(each(0..200))
  site = Site { width: rng.between(2, 30), height: rng.between(2, 30) }
  cells = rng.sample(site.cells(), rng.between(0, site.cells().size))
  (planted, pitched) = (cells[..cells.size / 2], cells[cells.size / 2..])
  var puzzle = Puzzle.counting(site, planted, pitched)
  for line in rng.sample(site.lines(), rng.between(0, site.lines().size)) {
    puzzle = puzzle.without_count(line)
  }

  lines = draw(puzzle, pitched).lines()
  expect lines.size == site.height + 1
  step = if puzzle.column_counts.any(count => (count else 0) >= 10) { 3 } else { 2 }
  for cell in site.cells() {
    expect written(lines[cell.row], cell.column * step, (cell.column + 1) * step)
      == if planted.has(cell) { "T" } else if pitched.has(cell) { "A" } else { "." }
  }

  for row, count in puzzle.row_counts {
    expect written(lines[row], site.width * step, site.width * step + 4).to_int() == count
  }

  for column, count in puzzle.column_counts {
    expect written(lines[site.height], column * step, (column + 1) * step).to_int() == count
  }
}
