// The SVG that sheets and pages share: a puzzle's figure, and the file around it.
import markup
import ./planting { Camp, Pitch }
import ./puzzle { Cell, Puzzle, Site }

const artwork: Html = embed "artwork.svg"

// In the units that a figure is drawn in. The pictures in artwork.svg are made for this size.
pub const cell_size = 60

// Half of this lies outside the grid.
pub const frame_thickness = 3

const ink = "#22382a"

// A site's cells, and where their top left corner is drawn.
pub data Grid { site: Site, left: Int, top: Int }

pub fn Grid.center(self, cell: Cell) -> (Int, Int) {
  (@left + cell.column * cell_size + cell_size / 2, @top + cell.row * cell_size + cell_size / 2)
}

pub fn figure(grid: Grid, puzzle: Puzzle) -> Html {
  "{empty_grid(grid)}{counts(grid, puzzle)}{pictures(grid, "tree", puzzle.trees)}"
}

pub fn key_figure(grid: Grid, puzzle: Puzzle, answer: Camp) -> Html {
  ropes = answer.pitches.map(pitch => rope(grid, pitch))
  "{figure(grid, puzzle)}{pictures(grid, "tent", answer.tents())}{ropes}"
}

// An SVG file, with its size on paper and in the units that its body is placed by.
pub fn document(millimeters: (Int, Int), units: (Int, Int), body: Html) -> Text {
  (width_mm, height_mm) = millimeters
  (width, height) = units
  svg: Html = """
    <svg xmlns="http://www.w3.org/2000/svg" xmlns:xlink="http://www.w3.org/1999/xlink" viewBox="0 0 {width} {height}" width="{width_mm}mm" height="{height_mm}mm" font-family="Georgia, 'Liberation Serif', serif" text-anchor="middle" fill="{ink}">
    {artwork}<rect width="{width}" height="{height}" fill="#fff"/>
    {body}</svg>

    """
  svg.xml()
}

fn empty_grid(grid: Grid) -> Html {
  (left, top) = (grid.left, grid.top)
  (width, height) = (grid.site.width * cell_size, grid.site.height * cell_size)
  var path = ""
  for row in 1..grid.site.height { path.add("M{left} {top + row * cell_size}h{width}") }
  for column in 1..grid.site.width { path.add("M{left + column * cell_size} {top}v{height}") }
  """
    <rect x="{left}" y="{top}" width="{width}" height="{height}" rx="6" fill="#f5f9ea"/>
    <path d="{path}" stroke="#9db48e" stroke-width="1.2"/>
    <rect x="{left}" y="{top}" width="{width}" height="{height}" rx="6" fill="none" stroke="{ink}" stroke-width="{frame_thickness}"/>

    """
}

// Each count goes where its line's next cell would be.
fn counts(grid: Grid, puzzle: Puzzle) -> Html {
  var labels = List<Html>()
  for line in puzzle.site.lines() {
    count = puzzle.count(line) else continue
    (x, y) = grid.center(line.cell(puzzle.site.length(line)))
    labels.push("<text class='count' x='{x}' y='{y}' dy='10'>{count}</text>\n")
  }

  "<g font-family='Helvetica, Arial, sans-serif' font-size='28' font-weight='bold'>\n{labels}</g>\n"
}

// Puts the picture that has this id in artwork.svg in each cell. A print shop's software may read
// only SVG 1.1, which has no plain href.
fn pictures(grid: Grid, id: Literal, cells: [Cell]) -> Html {
  var placed = List<Html>()
  for cell in cells {
    (x, y) = grid.center(cell)
    placed.push("<use xlink:href='#{id}' x='{x}' y='{y}'/>\n")
  }

  "{placed}"
}

// A rope hangs from the tent, and is wound around the tree's trunk.
fn rope(grid: Grid, pitch: Pitch) -> Html {
  (tent_x, tent_y) = grid.center(pitch.tent)
  (tree_x, tree_y) = grid.center(pitch.tree)
  (end_x, end_y) = (tree_x, tree_y + 20)
  (start_x, start_y, bend_x, bend_y) = if tent_y < tree_y {
    // From above, it leaves the tent's corner and swings around the branches.
    (tent_x + 19, tent_y + 19, tree_x + 34, tree_y + 28)
  } else if tent_y > tree_y {
    (tent_x, tent_y - 16, tree_x + 18, tree_y + 36)
  } else {
    (tent_x, tent_y - 16, (tent_x + tree_x) / 2, tree_y + 30)
  }

  path = "M {start_x} {start_y} Q {bend_x} {bend_y} {end_x} {end_y} m -4 0 h 8"

  // Pale dashes on a dark line look like twisted strands.
  """
    <g fill="none" stroke-linecap="round">
    <path class="rope" d="{path}" stroke="#5b3d1b" stroke-width="4"/>
    <path d="{path}" stroke="#ecd08f" stroke-width="2" stroke-dasharray="2 3.5"/>
    </g>
    <circle cx="{start_x}" cy="{start_y}" r="3" fill="#ecd08f" stroke="#5b3d1b" stroke-width="1.4"/>

    """
}
