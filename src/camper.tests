// A slow and obvious camper, who reasons just as README.md's table of grades says. It calls none of
// the program's functions, so it can judge whether a puzzle deserves its grade.
import ./puzzle { Cell, Puzzle }

pub type Skill = direct | crowding | what_if

// Any other cell is a tree or grass.
pub data Position { tents: Set<Cell>, open: Set<Cell> }

pub fn can_finish(puzzle: Puzzle, skill: Skill) -> Bool {
  work_out(puzzle, skill) is some(position) and position.open.is_empty()
}

// Returns the position at which the camper is done or stuck, or none after a contradiction.
pub fn work_out(puzzle: Puzzle, skill: Skill) -> Position? {
  var open = Set<Cell>()
  for row in 0..puzzle.site.height {
    for column in 0..puzzle.site.width {
      if not puzzle.trees.has(Cell { row, column }) { open.add(Cell { row, column }) }
    }
  }

  // The order makes no difference to where it ends, but taking the easy steps first is quicker.
  var position = Position { tents: Set(), open }
  for step in Skill.all[..Int(skill) + 1] { position = try follow(puzzle, position, step) }
  position
}

fn follow(puzzle: Puzzle, start: Position, skill: Skill) -> Position? {
  var position = start
  loop {
    if breaks_a_rule(puzzle, position) { return none }
    undecided = position.open.size
    for cell in position.open.keys() {
      if rules_out_tent(puzzle, position, cell, skill) {
        position = position.with_grass([cell])
      } else if is_hopeless(puzzle, position.with_grass([cell]), skill) {
        position = position.with_tent(cell)
      }
    }

    if position.open.size == undecided { return position }
  }
}

fn rules_out_tent(puzzle: Puzzle, position: Position, cell: Cell, skill: Skill) -> Bool {
  pitched = position.with_tent(cell)
  if skill == :direct { return is_hopeless(puzzle, pitched, skill) }
  crowded_out = pitched.open.keys().filter(other => touch(cell, other))
  is_hopeless(puzzle, pitched.with_grass(crowded_out), skill)
}

// Only what-if looks past the guess itself, and then only by direct steps.
fn is_hopeless(puzzle: Puzzle, guessed: Position, skill: Skill) -> Bool {
  match skill {
    :direct | :crowding => breaks_a_rule(puzzle, guessed)
    :what_if => follow(puzzle, guessed, :direct) is none
  }
}

fn Position.with_tent(self, cell: Cell) -> Position {
  var next = @with_grass([cell])
  next.tents.add(cell)
  next
}

fn Position.with_grass(self, cells: [Cell]) -> Position {
  var next = self
  for cell in cells { _ = next.open.swap_remove(cell) }
  next
}

fn breaks_a_rule(puzzle: Puzzle, position: Position) -> Bool {
  tents = position.tents.keys()
  if tents.any(tent => tents.any(other => other != tent and touch(tent, other))) { return true }
  for row, count in puzzle.row_counts {
    line = List.filled_by(puzzle.site.width, column => Cell { row, column })
    if count is some(shown) and not can_hold(position, line, shown) { return true }
  }

  for column, count in puzzle.column_counts {
    line = List.filled_by(puzzle.site.height, row => Cell { row, column })
    if count is some(shown) and not can_hold(position, line, shown) { return true }
  }

  not has_partners(puzzle.trees, position.tents.union(position.open))
    or not has_partners(tents, Set.of(puzzle.trees))
}

// Whether some way to fill in this line gives it that many tents, with a gap after each.
fn can_hold(position: Position, line: [Cell], count: Int) -> Bool {
  first = line.first() else return count == 0
  is_tent = position.tents.has(first)
  if not is_tent and can_hold(position, line[1..], count) { return true }
  if not is_tent and not position.open.has(first) { return false }
  next = line.get(1) else return count == 1
  not position.tents.has(next) and can_hold(position, line[2..], count - 1)
}

// Whether each seeker can have a different one of these cells, beside it. This tries every way.
fn has_partners(seekers: [Cell], free: Set<Cell>) -> Bool {
  seeker = seekers.min_by(seeker => beside(seeker).count(cell => free.has(cell))) else return true
  others = seekers.filter(other => other != seeker)
  beside(seeker).any(cell => {
    free.has(cell) and has_partners(others, free.difference(Set.of([cell])))
  })
}

fn beside(cell: Cell) -> [Cell; 4] {
  (row, column) = (cell.row, cell.column)
  [
    Cell { row: row - 1, column },
    Cell { row: row + 1, column },
    Cell { row, column: column - 1 },
    Cell { row, column: column + 1 },
  ]
}

fn touch(a: Cell, b: Cell) -> Bool {
  (a.row - b.row).abs() < 2 and (a.column - b.column).abs() < 2
}
