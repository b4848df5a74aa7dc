// A puzzle, and the geometry of its campsite.
import ./rules { lacks_only_zeros, shows_no_zero }

pub const min_side = 2

// The time to make a puzzle grows steeply with its site, and can be minutes at this size.
pub const max_side = 50

pub type Side = Int where min_side <= it <= max_side

// Rows and columns are numbered from 0, at the top left. A cell may lie outside the campsite.
pub data Cell { row: Int, column: Int }

pub fn Cell.is_beside(self, other: Cell) -> Bool {
  (@row - other.row).abs() + (@column - other.column).abs() == 1
}

// A cell touches the eight around it, and itself.
pub fn Cell.touches(self, other: Cell) -> Bool {
  (@row - other.row).abs() <= 1 and (@column - other.column).abs() <= 1
}

pub fn Cell.moved(self, down: Int, right: Int) -> Cell {
  Cell { row: @row + down, column: @column + right }
}

pub fn Cell.sides(self) -> [Cell; 4] { [@moved(-1, 0), @moved(0, -1), @moved(0, 1), @moved(1, 0)] }

pub fn Cell.surroundings(self) -> [Cell; 8] {
  [
    @moved(-1, -1),
    @moved(-1, 0),
    @moved(-1, 1),
    @moved(0, -1),
    @moved(0, 1),
    @moved(1, -1),
    @moved(1, 0),
    @moved(1, 1),
  ]
}

pub type Line = row(Int) | column(Int)

pub fn Line.has(self, cell: Cell) -> Bool {
  match self {
    :row(row) => cell.row == row
    :column(column) => cell.column == column
  }
}

// The cell that's this far from the line's left or top end.
pub fn Line.cell(self, position: Int) -> Cell {
  match self {
    :row(row) => Cell { row, column: position }
    :column(column) => Cell { row: position, column }
  }
}

// The extent of a campsite.
pub data Site { width: Side, height: Side }

pub fn Site.has(self, cell: Cell) -> Bool { 0 <= cell.row < @height and 0 <= cell.column < @width }

pub fn Site.length(self, line: Line) -> Side {
  if line is :row(_) { @width } else { @height }
}

// In reading order.
pub fn Site.cells(self) -> List<Cell> {
  claim every cell: Cell { result.has(cell) == @has(cell) }

  cells = List.filled_by(@width * @height, at => Cell { row: at / @width, column: at % @width })
  prove every cell: Cell {
    if @has(cell) { cells[@index(cell)] == cell }
  }

  cells
}

// A cell's position in reading order.
pub fn Site.index(self, cell: Cell) -> Int { cell.row * @width + cell.column }

pub fn Site.lines(self) -> List<Line> {
  List.filled_by(@height, row => Line.row(row))
    + List.filled_by(@width, column => Line.column(column))
}

// All that a camper is shown. A count is none if it has been erased.
pub data Puzzle { site: Site, trees: List<Cell>, row_counts: List<Int?>, column_counts: List<Int?> }

// Returns the puzzle that shows all the counts of these tents.
pub fn Puzzle.counting(site: Site, trees: [Cell], tents: [Cell]) -> Puzzle {
  Puzzle {
    site,
    trees,
    row_counts: List.filled_by(site.height, row => some(tents.count(tent => tent.row == row))),
    column_counts: List.filled_by(
      site.width,
      column => some(tents.count(tent => tent.column == column)),
    ),
  }
}

// The number in this line's margin, if it has one.
pub fn Puzzle.count(self, line: Line) -> Int? {
  match line {
    :row(row) => @row_counts[row]
    :column(column) => @column_counts[column]
  }
}

pub fn Puzzle.without_count(self, line: Line) -> Puzzle {
  var erased = self
  match line {
    :row(row) => erased.row_counts[row] = none
    :column(column) => erased.column_counts[column] = none
  }

  erased
}

pub fn Puzzle.shows_zero(self) -> Bool { (@row_counts + @column_counts).has(some(0)) }

pub fn Puzzle.without_zeros(self) -> Puzzle {
  claim lacks_only_zeros(result, self) and shows_no_zero(result)

  Puzzle {
    ..self,
    row_counts: blank_zeros(@row_counts),
    column_counts: blank_zeros(@column_counts),
  }
}

fn blank_zeros(counts: [Int?]) -> List<Int?> {
  counts.map(count => if count == 0 { none } else { count })
}
