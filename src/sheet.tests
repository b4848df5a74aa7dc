// These tests read a sheet back as a camper would, by where things lie on its grid.
import ./maker { Grade }
import ./model

type SmallSide = Int where 5 <= it <= 11

fn made(width: Int, height: Int, grade: Grade, seed: u64) -> Edition {
  maker.make(Recipe { site: Site { width, height }, grade, seed }) else panic("no puzzle was made")
}

// Each element is on a line of its own.
fn elements(svg: Str, containing: Str) -> List<Text> {
  svg.lines().filter(line => line.contains(containing)).map(line => line.replace("'", "\""))
}

fn attribute(element: Str, name: Str) -> Text {
  rest = element.cut_text(" {name}=\"").1 else panic("no {name} in {element}")
  rest.cut('"').0
}

fn number(text: Str) -> Int { text.to_int() else panic("{text} isn't a number") }

fn grid_frame(svg: Str) -> Text { elements(svg, "rx=")[0] }

fn cell_at(svg: Str, x: Str, y: Str) -> Cell {
  frame = grid_frame(svg)
  Cell {
    row: (number(y) - number(attribute(frame, "y"))).floor_div(60),
    column: (number(x) - number(attribute(frame, "x"))).floor_div(60),
  }
}

fn cell_of(svg: Str, element: Str) -> Cell {
  cell_at(svg, attribute(element, "x"), attribute(element, "y"))
}

fn pictured(svg: Str, id: Str) -> List<Cell> {
  elements(svg, "href='#{id}'").map(element => cell_of(svg, element))
}

fn read_puzzle(svg: Str) -> Puzzle {
  site = Site {
    width: number(attribute(grid_frame(svg), "width")) / 60,
    height: number(attribute(grid_frame(svg), "height")) / 60,
  }

  var row_counts = List<Int?>.filled(site.height, none)
  var column_counts = List<Int?>.filled(site.width, none)
  for label in elements(svg, "class='count'") {
    cell = cell_of(svg, label)
    count = number((label.cut('>').1 else "").cut('<').0)
    if cell.column == site.width {
      row_counts[cell.row] = count
    } else {
      expect cell.row == site.height
      column_counts[cell.column] = count
    }
  }

  Puzzle { site, trees: pictured(svg, "tree"), row_counts, column_counts }
}

test "a sheet shows its puzzle, and no tent" (
  width: SmallSide,
  height: SmallSide,
  grade: Grade,
  seed: u64,
) {
  edition = made(width, height, grade, seed)
  svg = draw_puzzle(edition.recipe, edition.puzzle)
  expect read_puzzle(svg) == edition.puzzle
  expect elements(svg, "<use").size == edition.puzzle.trees.size
  expect svg.contains(">{width} by {height}, {grade.name}, no. {seed}<")
}

// A rope's path begins "M x y Q x y x y", from its tent by way of a bend to its tree.
fn read_rope(svg: Str, element: Str) -> Pitch {
  path = attribute(element, "d")
  steps = path.words().list()
  Pitch { tent: cell_at(svg, steps[1], steps[2]), tree: cell_at(svg, steps[6], steps[7]) }
}

test "a key shows the same puzzle, with a rope from each tent to a tree of its own" (
  width: SmallSide,
  height: SmallSide,
  grade: Grade,
  seed: u64,
) {
  edition = made(width, height, grade, seed)
  svg = draw_key(edition)
  ropes = elements(svg, "class=\"rope\"").map(element => read_rope(svg, element))
  expect read_puzzle(svg) == edition.puzzle
  expect ropes.map(rope => rope.tree) == pictured(svg, "tree")
  expect ropes.map(rope => rope.tent) == pictured(svg, "tent")
  model.expect_answer(read_puzzle(svg), pictured(svg, "tent"))
  expect pictured(svg, "tent") == edition.answer.tents()
}
