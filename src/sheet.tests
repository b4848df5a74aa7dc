// These tests read a sheet back as a camper would, by where things lie on its grid.
import ./maker { Grade }
import ./model

type SmallSide = Int where 5 <= it <= 11

fn made(width: Int, height: Int, grade: Grade, seed: u64) -> Edition {
  maker.make(Recipe { site: Site { width, height }, grade, seed }) else panic("no puzzle was made")
}

// Each element is on a line of its own.
fn elements(svg: Str, containing: Str) -> List<Text> {
  svg.lines().filter(line => line.contains(containing)).map(line => line.replace("'", "\""))
}

fn attribute(element: Str, name: Str) -> Text {
  rest = element.cut_text(" {name}=\"").1 else panic("no {name} in {element}")
  rest.cut('"').0
}

fn number(text: Str) -> Int { text.to_int() else panic("{text} isn't a number") }

fn grid_frame(svg: Str) -> Text { elements(svg, "rx=")[0] }

fn cell_at(svg: Str, x: Str, y: Str) -> Cell {
  frame = grid_frame(svg)
  Cell {
    row: (number(y) - number(attribute(frame, "y"))).floor_div(60),
    column: (number(x) - number(attribute(frame, "x"))).floor_div(60),
  }
}

fn cell_of(svg: Str, element: Str) -> Cell {
  cell_at(svg, attribute(element, "x"), attribute(element, "y"))
}

fn pictured(svg: Str, id: Str) -> List<Cell> {
  elements(svg, "href='#{id}'").map(element => cell_of(svg, element))
}

fn read_puzzle(svg: Str) -> Puzzle {
  site = Site {
    width: number(attribute(grid_frame(svg), "width")) / 60,
    height: number(attribute(grid_frame(svg), "height")) / 60,
  }

  var row_counts = List<Int?>.filled(site.height, none)
  var column_counts = List<Int?>.filled(site.width, none)
  for label in elements(svg, "class='count'") {
    cell = cell_of(svg, label)
    count = number((label.cut('>').1 else "").cut('<').0)
    if cell.column == site.width {
      row_counts[cell.row] = count
    } else {
      expect cell.row == site.height
      column_counts[cell.column] = count
    }
  }

  Puzzle { site, trees: pictured(svg, "tree"), row_counts, column_counts }
}

test "a sheet shows its puzzle, and no tent" (
  width: SmallSide,
  height: SmallSide,
  grade: Grade,
  seed: u64,
) {
  edition = made(width, height, grade, seed)
  svg = draw_puzzle(edition.recipe, edition.puzzle)
  expect read_puzzle(svg) == edition.puzzle
  expect elements(svg, "<use").size == edition.puzzle.trees.size
  expect svg.contains(">{width} by {height}, {grade.name}, no. {seed}<")
}

test "a sheet gives the rules for trees, touching and counts" {
  edition = made(5, 5, :easy, 1)
  svg = draw_puzzle(edition.recipe, edition.puzzle)
  expect svg.contains(each("its own tent, directly beside", "never touch", "counts the tents"))
}

test "a sheet rules out a tent that has no tree" {
  edition = made(8, 8, :hard, 1)
  expect draw_puzzle(edition.recipe, edition.puzzle).contains("no other tents")
}

// A rope's path begins "M x y Q x y x y", from its tent by way of a bend to its tree.
fn read_rope(svg: Str, element: Str) -> Pitch {
  path = attribute(element, "d")
  steps = path.words().list()
  Pitch { tent: cell_at(svg, steps[1], steps[2]), tree: cell_at(svg, steps[6], steps[7]) }
}

test "a key shows the same puzzle, with a rope from each tent to a tree of its own" (
  width: SmallSide,
  height: SmallSide,
  grade: Grade,
  seed: u64,
) {
  edition = made(width, height, grade, seed)
  svg = draw_key(edition)
  ropes = elements(svg, "class=\"rope\"").map(element => read_rope(svg, element))
  expect read_puzzle(svg) == edition.puzzle
  expect ropes.map(rope => rope.tree) == pictured(svg, "tree")
  expect ropes.map(rope => rope.tent) == pictured(svg, "tent")
  model.expect_answer(read_puzzle(svg), pictured(svg, "tent"))
  expect pictured(svg, "tent") == edition.answer.tents()
  expect svg.contains(">Key to {width} by {height}, {grade.name}, no. {seed}<")
}

test "both sheets show a count of two digits in full" {
  (width, height) = each((3, 50), (50, 3))
  edition = made(width, height, :easy, 1)
  puzzle = edition.puzzle
  expect puzzle.site.lines().any(line => puzzle.count(line) is some(count) and count >= 10)
  expect read_puzzle(draw_puzzle(edition.recipe, puzzle)) == puzzle
  expect read_puzzle(draw_key(edition)) == puzzle
}

// Up to 7 columns, the words set the page's width, and after that the grid does.
fn both_sheets() -> List<Text> {
  edition = made(each(2, 7, 8, 21), each(2, 13), :easy, 1)
  [draw_puzzle(edition.recipe, edition.puzzle), draw_key(edition)]
}

// The width and height, in the units that everything on the page is placed by.
fn page_size(svg: Str) -> (Int, Int) {
  view_box = attribute(elements(svg, "<svg")[0], "viewBox")
  ["0", "0", width, height] = view_box.words().list() else panic("the page is at {view_box}")
  (number(width), number(height))
}

test "a cell prints 12 mm square" {
  for svg in both_sheets() {
    (width, height) = page_size(svg)
    for (name, units) in [("width", width), ("height", height)] {
      length = attribute(elements(svg, "<svg")[0], name)
      expect length.ends_with("mm") and number(length.trim_suffix("mm")) * 60 == 12 * units
    }
  }
}

test "every picture and count has a whole cell's room on the page" {
  for svg in both_sheets() {
    (width, height) = page_size(svg)
    for element in elements(svg, "<use") + elements(svg, "class='count'") {
      expect 30 <= number(attribute(element, "x")) <= width - 30
      expect 30 <= number(attribute(element, "y")) <= height - 30
    }
  }
}

test "every picture that a sheet places is in its artwork" {
  for svg in both_sheets() {
    for element in elements(svg, "<use") {
      id = attribute(element, "xlink:href").trim_prefix("#")
      expect elements(svg, " id=\"{id}\"").size == 1
    }
  }
}

test "the grid has a line between each two rows, and each two columns" {
  for svg in both_sheets() {
    site = read_puzzle(svg).site
    (x, y) = (number(attribute(grid_frame(svg), "x")), number(attribute(grid_frame(svg), "y")))
    across = List.filled_by(site.height - 1, n => "M{x} {y + 60 * (n + 1)}h{60 * site.width}")
    down = List.filled_by(site.width - 1, n => "M{x + 60 * (n + 1)} {y}v{60 * site.height}")
    expect elements(svg, " d=\"{(across + down).join("")}\"").size == 1
  }
}
