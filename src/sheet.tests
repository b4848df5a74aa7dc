// These tests read a sheet back as a camper would, by where things lie on its grid.
import ./maker { Grade }
import ./model
import ./svg_reading {
  attribute, elements, grid_frame, number, view_size, pictured, read_puzzle, read_rope,
}
import ./samples { SheetSide, made }

test "a sheet shows its puzzle, and no tent" (
  width: SheetSide,
  height: SheetSide,
  grade: Grade,
  seed: u64,
) {
  edition = made(width, height, grade, seed)
  svg = draw_puzzle(edition.unsolved())
  expect read_puzzle(svg) == edition.puzzle
  expect elements(svg, "<use").size == edition.puzzle.trees.size
  expect svg.contains(">{width} by {height}, {grade.name}, no. {seed}<")
}

test "a key shows the same puzzle, with a rope from each tent to a tree of its own" (
  width: SheetSide,
  height: SheetSide,
  grade: Grade,
  seed: u64,
) {
  edition = made(width, height, grade, seed)
  svg = draw_key(edition)
  ropes = elements(svg, "class=\"rope\"").map(element => read_rope(svg, element))
  expect read_puzzle(svg) == edition.puzzle
  expect ropes.map(rope => rope.tree) == pictured(svg, "tree")
  expect ropes.map(rope => rope.tent) == pictured(svg, "tent")
  model.expect_answer(read_puzzle(svg), pictured(svg, "tent"))
  expect pictured(svg, "tent") == edition.answer.tents()
  expect svg.contains(">Key to {width} by {height}, {grade.name}, no. {seed}<")
}

test "both sheets show a count of two digits in full" {
  (width, height) = each((3, 50), (50, 3))
  edition = made(width, height, :easy, 1)
  puzzle = edition.puzzle
  expect puzzle.site.lines().any(line => puzzle.count(line) is some(count) and count >= 10)
  expect read_puzzle(draw_puzzle(edition.unsolved())) == puzzle
  expect read_puzzle(draw_key(edition)) == puzzle
}

// Up to 7 columns, the words set the sheet's width, and after that the grid does.
fn both_sheets() -> List<Text> {
  edition = made(each(2, 7, 8, 21), each(2, 13), :easy, 1)
  [draw_puzzle(edition.unsolved()), draw_key(edition)]
}

test "a cell prints 12 mm square" {
  for svg in both_sheets() {
    (width, height) = view_size(svg)
    for (name, units) in [("width", width), ("height", height)] {
      length = attribute(elements(svg, "<svg")[0], name)
      expect length.ends_with("mm") and number(length.trim_suffix("mm")) * 60 == 12 * units
    }
  }
}

test "every picture and count has a whole cell's room on the sheet" {
  for svg in both_sheets() {
    (width, height) = view_size(svg)
    for element in elements(svg, "<use") + elements(svg, "class='count'") {
      expect 30 <= number(attribute(element, "x")) <= width - 30
      expect 30 <= number(attribute(element, "y")) <= height - 30
    }
  }
}

test "a sheet leaves 6.8 mm under its last line" {
  for svg in both_sheets() {
    height = view_size(svg).1
    expect elements(svg, "<text").all(words => height - number(attribute(words, "y")) >= 34)
  }
}

test "every picture that a sheet places is in its artwork" {
  for svg in both_sheets() {
    for element in elements(svg, "<use") {
      id = attribute(element, "xlink:href").trim_prefix("#")
      expect elements(svg, " id=\"{id}\"").size == 1
    }
  }
}

test "the grid has a line between each two rows, and each two columns" {
  for svg in both_sheets() {
    site = read_puzzle(svg).site
    (x, y) = (number(attribute(grid_frame(svg), "x")), number(attribute(grid_frame(svg), "y")))
    across = List.filled_by(site.height - 1, n => "M{x} {y + 60 * (n + 1)}h{60 * site.width}")
    down = List.filled_by(site.width - 1, n => "M{x + 60 * (n + 1)} {y}v{60 * site.height}")
    expect elements(svg, " d=\"{(across + down).join("")}\"").size == 1
  }
}
