// A slow and obvious solver, written from the spec. It calls none of the program's functions.
import ./puzzle { Cell, Puzzle }

// Tries every way to give each tree a tent, and returns the different arrangements that result.
pub fn arrangements(puzzle: Puzzle) -> List<Set<Cell>> {
  var found = List<Set<Cell>>()
  search(puzzle, [], edit found)
  found
}

fn search(puzzle: Puzzle, tents: [Cell], edit found: List<Set<Cell>>) {
  is_complete = tents.size == puzzle.trees.size
  for row, count in puzzle.row_counts {
    if not agrees(count, tents.count(tent => tent.row == row), is_complete) { return }
  }

  for column, count in puzzle.column_counts {
    if not agrees(count, tents.count(tent => tent.column == column), is_complete) { return }
  }

  if is_complete {
    found.push_unique(Set.of(tents))
    return
  }

  tree = puzzle.trees[tents.size]
  for (down, right) in [(0, 1), (1, 0), (0, -1), (-1, 0)] {
    row = tree.row + down
    column = tree.column + right
    if row < 0 or row >= puzzle.site.height or column < 0 or column >= puzzle.site.width {
      continue
    }

    if puzzle.trees.has(Cell { row, column }) { continue }
    if tents.any(tent => (tent.row - row).abs() < 2 and (tent.column - column).abs() < 2) {
      continue
    }

    search(puzzle, tents + [Cell { row, column }], edit found)
  }
}

fn agrees(count: Int?, so_far: Int, is_complete: Bool) -> Bool {
  printed = count else return true
  if is_complete { so_far == printed } else { so_far <= printed }
}

// Checks that these trees and tents pair off in order, that no tents touch, and every shown count.
pub fn expect_answer(puzzle: Puzzle, tents: [Cell]) {
  trees = puzzle.trees
  expect tents.size == trees.size > 0
  expect Set.of(trees + tents).size == 2 * trees.size
  for cell in trees + tents {
    expect 0 <= cell.row < puzzle.site.height and 0 <= cell.column < puzzle.site.width
  }

  for at, tent in tents {
    expect [(0, 1), (1, 0), (0, -1), (-1, 0)].has(
      (tent.row - trees[at].row, tent.column - trees[at].column)
    )
    for other in tents[..at] {
      expect (tent.row - other.row).abs() > 1 or (tent.column - other.column).abs() > 1
    }
  }

  expect puzzle.row_counts.size == puzzle.site.height
  expect puzzle.column_counts.size == puzzle.site.width
  for row, count in puzzle.row_counts {
    expect agrees(count, tents.count(tent => tent.row == row), true)
  }

  for column, count in puzzle.column_counts {
    expect agrees(count, tents.count(tent => tent.column == column), true)
  }
}
