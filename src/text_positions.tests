// Reads and writes a position as text, as in ["A T .  1", "_ . .  ?", "1 ? 0"]. T is a tree, A a
// tent, _ is grass and a period is open. The counts are on the right and at the bottom, with ? for
// none.
import ./marks { Mark, Marks }
import ./puzzle { Cell, Puzzle, Site }

pub table Symbol | mark: Mark | text: Str {
  open           | :open      | "."
  tree           | :tree      | "T"
  tent           | :tent      | "A"
  grass          | :grass     | "_"
}

pub fn read_position(drawing: [Str]) -> (Puzzle, Marks) {
  rows = drawing[..drawing.size - 1].map(row => row.words().list())
  column_counts = drawing[drawing.size - 1].words().map(word => word.to_int())
  site = Site { width: column_counts.size, height: rows.size }
  puzzle = Puzzle {
    site,
    trees: site.cells().filter(cell => rows[cell.row][cell.column] == "T"),
    row_counts: rows.map(row => row[site.width].to_int()),
    column_counts,
  }

  var marks = Marks.new(puzzle)
  for cell in site.cells() {
    symbol = Symbol.all.first_where(symbol => symbol.text == rows[cell.row][cell.column])
      else panic("unknown symbol")
    marks.set(cell, symbol.mark)
  }

  (puzzle, marks)
}

// Draws the cells, without the counts.
pub fn draw_marks(marks: Marks) -> List<Text> {
  symbols = marks.site.cells().map(cell => {
    symbol = Symbol.all.first_where(symbol => symbol.mark == marks.at(cell)) else panic("no symbol")
    "{symbol.text}"
  })

  symbols.chunks(marks.site.width).map(row => row.join(" "))
}
