// Draws a puzzle for a terminal, with T for a tree and A for a tent.
import ./puzzle { Cell, Puzzle }

// Pass no tents to draw the unsolved puzzle. The counts go on the right and at the bottom.
pub fn draw(puzzle: Puzzle, tents: [Cell] = []) -> Text {
  footer = puzzle.column_counts.map(count_label)
  cell_width = max(footer.map(label => label.size).max() else 0, 1)
  tree_cells = Set.of(puzzle.trees)
  tent_cells = Set.of(tents)
  var drawing = ""
  for row in 0..puzzle.site.height {
    symbols: List<Text> = List.filled_by(puzzle.site.width, column => {
      cell = Cell { row, column }
      if tree_cells.has(cell) { "T" } else if tent_cells.has(cell) { "A" } else { "." }
    })

    line = "{spaced(symbols, cell_width)}  {count_label(puzzle.count(:row(row)))}"
    drawing.add("{line.trim_end()}\n")
  }

  "{drawing}{spaced(footer, cell_width).trim_end()}\n"
}

fn count_label(count: Int?) -> Text {
  if count is some(shown) { "{shown}" } else { "" }
}

fn spaced(labels: [Text], width: Size) -> Text {
  labels.map(label => label.pad_start(width)).join(" ")
}
