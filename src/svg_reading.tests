// Reads an SVG sheet or page back as a camper would, by where things lie on its grid.
import ./planting { Pitch }
import ./puzzle { Cell, Puzzle, Site }

// Each element is on a line of its own.
pub fn elements(svg: Str, containing: Str) -> List<Text> {
  svg.lines().filter(line => line.contains(containing)).map(line => line.replace("'", "\""))
}

pub fn attribute(element: Str, name: Str) -> Text {
  rest = element.cut_text(" {name}=\"").1 else panic("no {name} in {element}")
  rest.cut('"').0
}

pub fn number(text: Str) -> Int { text.to_int() else panic("{text} isn't a number") }

pub fn grid_frame(svg: Str) -> Text { elements(svg, "rx=")[0] }

fn cell_at(svg: Str, x: Str, y: Str) -> Cell {
  frame = grid_frame(svg)
  Cell {
    row: (number(y) - number(attribute(frame, "y"))).floor_div(60),
    column: (number(x) - number(attribute(frame, "x"))).floor_div(60),
  }
}

fn cell_of(svg: Str, element: Str) -> Cell {
  cell_at(svg, attribute(element, "x"), attribute(element, "y"))
}

pub fn pictured(svg: Str, id: Str) -> List<Cell> {
  elements(svg, "href='#{id}'").map(element => cell_of(svg, element))
}

pub fn read_puzzle(svg: Str) -> Puzzle {
  site = Site {
    width: number(attribute(grid_frame(svg), "width")) / 60,
    height: number(attribute(grid_frame(svg), "height")) / 60,
  }

  var row_counts = List<Int?>.filled(site.height, none)
  var column_counts = List<Int?>.filled(site.width, none)
  for label in elements(svg, "class='count'") {
    cell = cell_of(svg, label)
    count = number((label.cut('>').1 else "").cut('<').0)
    if cell.column == site.width {
      row_counts[cell.row] = count
    } else {
      expect cell.row == site.height
      column_counts[cell.column] = count
    }
  }

  Puzzle { site, trees: pictured(svg, "tree"), row_counts, column_counts }
}

// A rope's path begins "M x y Q x y x y", from its tent by way of a bend to its tree.
pub fn read_rope(svg: Str, element: Str) -> Pitch {
  path = attribute(element, "d")
  steps = path.words().list()
  Pitch { tent: cell_at(svg, steps[1], steps[2]), tree: cell_at(svg, steps[6], steps[7]) }
}

// The width and height, in the units that everything in the file is placed by.
pub fn view_size(svg: Str) -> (Int, Int) {
  view_box = attribute(elements(svg, "<svg")[0], "viewBox")
  ["0", "0", width, height] = view_box.words().list() else panic("the view is at {view_box}")
  (number(width), number(height))
}

pub fn words_of(svg: Str, class: Str) -> List<Text> {
  lines = svg.lines().filter(line => line.contains("class='{class}'"))
  lines.map(line => "{(line.cut('>').1 else "").cut('<').0}")
}

// Cuts a page into its puzzles. Each begins with its transform.
pub fn figures_of(svg: Str) -> List<Text> {
  svg.split_text("<g transform='").list()[1..].map(figure => "{figure}")
}
