// Solves a puzzle by deduction. Every step has the same form: a cell can't be a tent, so it's
// grass, or the other way around. The kinds of reasoning differ in how far they look to rule a
// guess out.
import ./marks { Mark, Marks }
import ./matching { Matching }
import ./puzzle { Cell, Line, Puzzle }
import ./rules { is_answer, has_at_most_one_arrangement }

// Each kind includes those above it.
pub table Reasoning | simpler: Reasoning? {
  // The guess itself breaks a rule.
  direct            | none
  // A tent would clear the cells around it, and a tree or a line can't spare them.
  crowding          | :direct
  // Following the guess, by direct steps, ends in a contradiction.
  what_if           | :crowding
}

type Guess = Mark where it is :tent | :grass

spec fn is_right(guess: Mark, cell: Cell, tents: [Cell]) -> Bool {
  (guess == :tent) == tents.has(cell)
}

// Returns all that this reasoning can deduce, or none if it shows that there's no answer.
pub fn deduce(puzzle: Puzzle, reasoning: Reasoning) -> Marks? {
  claim every tents: List<Cell> {
    if is_answer(puzzle, tents) { result is some(marks) and marks.allow(puzzle, tents) }
  }

  var marks = Marks.new(puzzle), matching = Matching.new(puzzle.site)
  for line in puzzle.site.lines() {
    if not can_meet_count(puzzle, marks, line) { return none }
  }

  for tree in puzzle.trees {
    if not matching.pair(marks, tree) { return none }
  }

  if not settle(puzzle, edit matching, edit marks, reasoning) { return none }
  marks
}

// Whether this reasoning decides every cell.
pub fn can_solve(puzzle: Puzzle, reasoning: Reasoning) -> Bool {
  claim if result { has_at_most_one_arrangement(puzzle) }

  deduce(puzzle, reasoning) is some(marks) and marks.all(:open).is_empty()
}

// Marks cells until nothing more follows. Returns false on a contradiction.
//
// A matching that suits some marks also suits fewer, so the trials all share one, and never undo
// it.
fn settle(
  puzzle: Puzzle,
  edit matching: Matching,
  edit marks: Marks,
  reasoning: Reasoning,
) -> Bool {
  claim every tents: List<Cell> {
    if (old marks).allow(puzzle, tents) { result and marks.allow(puzzle, tents) }
  }

  loop {
    invariant every tents: List<Cell> {
      if (old marks).allow(puzzle, tents) { marks.allow(puzzle, tents) }
    }

    if reasoning.simpler is some(simpler)
        and not settle(puzzle, edit matching, edit marks, simpler) {
      return false
    }

    var has_progressed = false
    for cell in marks.all(:open) {
      mark = forced_mark(puzzle, edit matching, marks, cell, reasoning) else continue
      if not place(puzzle, edit matching, edit marks, cell, mark) { return false }
      has_progressed = true
    }

    if not has_progressed { return true }
  }
}

fn forced_mark(
  puzzle: Puzzle,
  edit matching: Matching,
  marks: Marks,
  cell: Cell,
  reasoning: Reasoning,
) -> Guess? {
  claim every tents: List<Cell> {
    if marks.allow(puzzle, tents) and result is some(guess) { is_right(guess, cell, tents) }
  }

  if is_ruled_out(puzzle, edit matching, marks, cell, :tent, reasoning) { return :grass }
  if is_ruled_out(puzzle, edit matching, marks, cell, :grass, reasoning) { return :tent }
  none
}

fn is_ruled_out(
  puzzle: Puzzle,
  edit matching: Matching,
  marks: Marks,
  cell: Cell,
  guess: Guess,
  reasoning: Reasoning,
) -> Bool {
  claim every tents: List<Cell> {
    if marks.allow(puzzle, tents) and is_right(guess, cell, tents) { not result }
  }

  var trial = copy marks
  if not place(puzzle, edit matching, edit trial, cell, guess) { return true }
  match reasoning {
    :direct => false
    :crowding => guess == :tent and not clear_around(puzzle, edit matching, edit trial, cell)
    :what_if => not settle(puzzle, edit matching, edit trial, :direct)
  }
}

// Marks the open cells around a tent as grass. Returns false if that breaks a rule.
fn clear_around(puzzle: Puzzle, edit matching: Matching, edit marks: Marks, tent: Cell) -> Bool {
  require marks.at(tent) == :tent
  claim every tents: List<Cell> {
    if (old marks).allow(puzzle, tents) { result and marks.allow(puzzle, tents) }
  }

  for cell in tent.surroundings() {
    invariant every tents: List<Cell> {
      if (old marks).allow(puzzle, tents) { marks.allow(puzzle, tents) }
    }

    if marks.at(cell) == :open and not place(puzzle, edit matching, edit marks, cell, :grass) {
      return false
    }
  }

  true
}

// Marks an open cell. Returns false if that breaks a rule.
fn place(
  puzzle: Puzzle,
  edit matching: Matching,
  edit marks: Marks,
  cell: Cell,
  guess: Guess,
) -> Bool {
  require marks.at(cell) == :open
  claim every other: Cell {
    marks.at(other) == if other == cell { guess } else { (old marks).at(other) }
  }

  claim every tents: List<Cell> {
    if (old marks).allow(puzzle, tents) and is_right(guess, cell, tents) {
      result and marks.allow(puzzle, tents)
    }
  }

  marks.set(cell, guess)
  if guess == :tent and cell.surroundings().any(other => marks.at(other) == :tent) { return false }
  if not can_meet_count(puzzle, marks, :row(cell.row)) { return false }
  if not can_meet_count(puzzle, marks, :column(cell.column)) { return false }
  if guess == :tent { return matching.pair(marks, cell) }

  // If a tree was counting on this cell, it has to find another.
  tree = matching.partner(cell) else return true
  matching.pair(marks, tree)
}

// Whether a line has no more tents than its count, and room for that many that don't touch.
fn can_meet_count(puzzle: Puzzle, marks: Marks, line: Line) -> Bool {
  claim every tents: List<Cell> {
    if marks.allow(puzzle, tents) { result }
  }

  count = puzzle.count(line) else return true
  var pitched = 0, room = 0, is_next_blocked = false
  for position in 0..puzzle.site.length(line) {
    // Pitching a tent at every chance, from one end, fits at least as many as any answer has.
    invariant every tents: List<Cell> {
      if marks.allow(puzzle, tents) {
        pitched <= tents_before(tents, line, position) <= room
          and (if is_next_blocked { tents_before(tents, line, position - 1) < room })
      }
    }

    cell = line.cell(position)
    if marks.at(cell) == :tent { pitched += 1 }
    is_next_blocked = marks.may_be_tent(cell) and not is_next_blocked
    if is_next_blocked { room += 1 }
  }

  prove every tents: List<Cell> {
    if marks.allow(puzzle, tents) { tents_before(tents, line, puzzle.site.length(line)) == count }
  } by {
    walk_meets_count(puzzle, tents, line)
  }

  pitched <= count <= room
}

// How many of a line's first cells hold tents.
spec fn tents_before(tents: [Cell], line: Line, end: Int) -> Int {
  if end <= 0 { return 0 }
  tents_before(tents, line, end - 1)
    + Int(tents.any(tent => line.has(tent) and position_on(line, tent) == end - 1))
}

spec fn position_on(line: Line, cell: Cell) -> Int {
  if line is :row(_) { cell.column } else { cell.row }
}

proof fn walk_counts_tents(tents: [Cell], line: Line, end: Int) {
  require tents.all_distinct(tent => tent)
  claim tents_before(tents, line, end)
    == tents.count(tent => line.has(tent) and 0 <= position_on(line, tent) < end)

  if end > 0 { walk_counts_tents(tents, line, end - 1) }
}

proof fn walk_meets_count(puzzle: Puzzle, tents: [Cell], line: Line) {
  require is_answer(puzzle, tents)
  claim if puzzle.count(line) is some(count) {
    tents_before(tents, line, puzzle.site.length(line)) == count
  }

  walk_counts_tents(tents, line, puzzle.site.length(line))
}
