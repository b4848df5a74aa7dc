// The rules of the puzzle, for claims to name. They're written from SPEC.md, and call none of the
// code that they judge.
import ./puzzle { Cell, Puzzle, Site }

// Whether these tents answer the puzzle, with tents[i] as the tent of trees[i].
pub spec fn is_answer(puzzle: Puzzle, tents: [Cell]) -> Bool {
  pair_off(puzzle.site, puzzle.trees, tents) and counts_are_exact(puzzle, tents)
}

// Any two answers have their tents on the same cells, though they may pair them with other trees.
pub spec fn has_at_most_one_arrangement(puzzle: Puzzle) -> Bool {
  every first: List<Cell>, second: List<Cell> {
    if is_answer(puzzle, first) and is_answer(puzzle, second) {
      every cell: Cell { first.has(cell) == second.has(cell) }
    }
  }
}

// Each tree has its own tent beside it, no tent stands on a tree, and no two tents touch.
pub spec fn pair_off(site: Site, trees: [Cell], tents: [Cell]) -> Bool {
  tents.size == trees.size
    and every i in 0..trees.size {
      is_on(site, trees[i]) and is_on(site, tents[i]) and are_beside(trees[i], tents[i])
    }
    and every i in 0..trees.size {
      every j in 0..trees.size {
        if i != j {
          trees[i] != trees[j] and tents[i] != trees[j] and are_apart(tents[i], tents[j])
        }
      }
    }
}

pub spec fn counts_are_exact(puzzle: Puzzle, tents: [Cell]) -> Bool {
  every row, count in puzzle.row_counts {
    if count is some(shown) { shown == tents.count(tent => tent.row == row) }
  }
    and every column, count in puzzle.column_counts {
      if count is some(shown) { shown == tents.count(tent => tent.column == column) }
    }
}

// The margins have one place for each line, whether or not it holds a count.
pub spec fn margins_fit(puzzle: Puzzle) -> Bool {
  puzzle.row_counts.size == puzzle.site.height and puzzle.column_counts.size == puzzle.site.width
}

pub spec fn hidden_counts(puzzle: Puzzle) -> Int {
  puzzle.row_counts.count(count => count is none)
    + puzzle.column_counts.count(count => count is none)
}

pub spec fn shows_no_zero(puzzle: Puzzle) -> Bool {
  not puzzle.row_counts.has(some(0)) and not puzzle.column_counts.has(some(0))
}

// Whether a puzzle is just the usual one, but for any counts of 0 that it hides.
pub spec fn lacks_only_zeros(puzzle: Puzzle, usual: Puzzle) -> Bool {
  puzzle.site == usual.site
    and puzzle.trees == usual.trees
    and hides_only_zeros(puzzle.row_counts, usual.row_counts)
    and hides_only_zeros(puzzle.column_counts, usual.column_counts)
}

spec fn hides_only_zeros(counts: [Int?], usual: [Int?]) -> Bool {
  counts.size == usual.size
    and every at, count in counts { count == usual[at] or (count is none and usual[at] == 0) }
}

pub spec fn is_on(site: Site, cell: Cell) -> Bool {
  0 <= cell.row < site.height and 0 <= cell.column < site.width
}

pub spec fn are_beside(a: Cell, b: Cell) -> Bool {
  (a.row == b.row and (a.column == b.column + 1 or b.column == a.column + 1))
    or (a.column == b.column and (a.row == b.row + 1 or b.row == a.row + 1))
}

pub spec fn are_apart(a: Cell, b: Cell) -> Bool {
  a.row > b.row + 1 or b.row > a.row + 1 or a.column > b.column + 1 or b.column > a.column + 1
}
