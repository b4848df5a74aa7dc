// Draws a puzzle and its key as SVG sheets for printing.
import markup
import ./maker { Edition, Recipe }
import ./planting { Pitch }
import ./puzzle { Cell, Puzzle, Site }
import ./wording

const artwork: Html = embed "artwork.svg"

// A cell prints 12 mm wide, which is room enough for a pencil.
const units_per_mm = 5
const cell_size = 60

// The margin holds the counts, on the right and at the bottom.
const margin = 70
const header_height = 130
const footer_height = 195

// A narrow site still needs this much width for the words.
const min_page_width = 600

const ink = "#22382a"

// Half of this lies outside the grid.
pub const frame_thickness = 3

// Where the grid lies on the page.
type Layout { site: Site, page_width: Int, page_height: Int, left: Int, top: Int }
  claim @page_width % units_per_mm == 0 and @page_height % units_per_mm == 0
  // The grid is on the page, with room for one more column and row, which hold the counts.
  claim 0 < @left and @left + (@site.width + 1) * cell_size <= @page_width
  claim 0 < @top and @top + (@site.height + 1) * cell_size <= @page_height

fn Layout.new(site: Site) -> Layout {
  page_width = max(site.width * cell_size + 2 * margin, min_page_width)
  Layout {
    site,
    page_width,
    page_height: header_height + site.height * cell_size + footer_height,
    left: (page_width - site.width * cell_size) / 2,
    top: header_height,
  }
}

fn Layout.center(self, cell: Cell) -> (Int, Int) {
  // A whole cell around it is on the page, for a cell of the grid or the place of a count.
  claim if 0 <= cell.column <= @site.width and 0 <= cell.row <= @site.height {
    cell_size <= 2 * result.0 <= 2 * @page_width - cell_size
      and cell_size <= 2 * result.1 <= 2 * @page_height - cell_size
  }

  (@left + cell.column * cell_size + cell_size / 2, @top + cell.row * cell_size + cell_size / 2)
}

// The page's width and height on paper.
fn Layout.millimeters(self) -> (Int, Int) {
  // A cell prints 12 mm square.
  claim result.0 * cell_size == 12 * @page_width and result.1 * cell_size == 12 * @page_height

  (@page_width / units_per_mm, @page_height / units_per_mm)
}

// This isn't given the answer, so the sheet can't give it away.
pub fn draw_puzzle(recipe: Recipe, puzzle: Puzzle) -> Text {
  layout = Layout(puzzle.site)
  page(layout, recipe.caption(), wording.rules, figure(layout, puzzle, []))
}

pub fn draw_key(edition: Edition) -> Text {
  layout = Layout(edition.puzzle.site)
  solved = figure(layout, edition.puzzle, edition.answer.pitches)
  page(layout, "Key to {edition.recipe.caption()}", wording.key_notes, solved)
}

// A puzzle as it's drawn on its sheet, but scaled, and with its grid's corner at this point.
pub fn placed_figure(puzzle: Puzzle, pitches: [Pitch], left: Int, top: Int, scale: Int) -> Html {
  layout = Layout(puzzle.site)
  (across, down) = (left - layout.left * scale, top - layout.top * scale)
  drawing = figure(layout, puzzle, pitches)
  "<g transform='translate({across} {down}) scale({scale})'>\n{drawing}</g>\n"
}

// Pass no pitches to draw the unsolved puzzle.
fn figure(layout: Layout, puzzle: Puzzle, pitches: [Pitch]) -> Html {
  trees = pictures(layout, "tree", puzzle.trees)
  tents = pictures(layout, "tent", pitches.map(pitch => pitch.tent))
  ropes = pitches.map(pitch => rope(layout, pitch))
  "{grid(layout)}{counts(layout, puzzle)}{trees}{tents}{ropes}"
}

fn page(layout: Layout, caption: Str, notes: [Text], drawing: Html) -> Text {
  (width, height) = (layout.page_width, layout.page_height)
  middle = width / 2
  var footer = List<Html>()
  for at, note in notes {
    y = height - footer_height + margin + 22 * (at + 1)
    footer.push("<text x='{middle}' y='{y}' font-size='16'>{note}</text>\n")
  }

  body: Html = """
    <text x="{middle}" y="68" font-size="38" font-weight="bold">{wording.title}</text>
    <text x="{middle}" y="100" font-size="18" font-style="italic">{caption}</text>
    {drawing}{footer}
    """
  document(layout.millimeters(), (width, height), body)
}

// An SVG file, with its size on paper and in the units that its body is placed by.
pub fn document(millimeters: (Int, Int), units: (Int, Int), body: Html) -> Text {
  (width_mm, height_mm) = millimeters
  (width, height) = units
  svg: Html = """
    <svg xmlns="http://www.w3.org/2000/svg" xmlns:xlink="http://www.w3.org/1999/xlink" viewBox="0 0 {width} {height}" width="{width_mm}mm" height="{height_mm}mm" font-family="Georgia, 'Liberation Serif', serif" text-anchor="middle" fill="{ink}">
    {artwork}<rect width="{width}" height="{height}" fill="#fff"/>
    {body}</svg>

    """
  svg.xml()
}

fn grid(layout: Layout) -> Html {
  (left, top) = (layout.left, layout.top)
  (width, height) = (layout.site.width * cell_size, layout.site.height * cell_size)
  var path = ""
  for row in 1..layout.site.height { path.add("M{left} {top + row * cell_size}h{width}") }
  for column in 1..layout.site.width { path.add("M{left + column * cell_size} {top}v{height}") }
  """
    <rect x="{left}" y="{top}" width="{width}" height="{height}" rx="6" fill="#f5f9ea"/>
    <path d="{path}" stroke="#9db48e" stroke-width="1.2"/>
    <rect x="{left}" y="{top}" width="{width}" height="{height}" rx="6" fill="none" stroke="{ink}" stroke-width="{frame_thickness}"/>

    """
}

// Each count goes where its line's next cell would be.
fn counts(layout: Layout, puzzle: Puzzle) -> Html {
  var labels = List<Html>()
  for line in puzzle.site.lines() {
    count = puzzle.count(line) else continue
    (x, y) = layout.center(line.cell(puzzle.site.length(line)))
    labels.push("<text class='count' x='{x}' y='{y}' dy='10'>{count}</text>\n")
  }

  "<g font-family='Helvetica, Arial, sans-serif' font-size='28' font-weight='bold'>\n{labels}</g>\n"
}

// Puts the picture that has this id in artwork.svg in each cell. A print shop's software may read
// only SVG 1.1, which has no plain href.
fn pictures(layout: Layout, id: Literal, cells: [Cell]) -> Html {
  var placed = List<Html>()
  for cell in cells {
    (x, y) = layout.center(cell)
    placed.push("<use xlink:href='#{id}' x='{x}' y='{y}'/>\n")
  }

  "{placed}"
}

// A rope hangs from the tent, and is wound around the tree's trunk.
fn rope(layout: Layout, pitch: Pitch) -> Html {
  (tent_x, tent_y) = layout.center(pitch.tent)
  (tree_x, tree_y) = layout.center(pitch.tree)
  (end_x, end_y) = (tree_x, tree_y + 20)
  (start_x, start_y, bend_x, bend_y) = if tent_y < tree_y {
    // From above, it leaves the tent's corner and swings around the branches.
    (tent_x + 19, tent_y + 19, tree_x + 34, tree_y + 28)
  } else if tent_y > tree_y {
    (tent_x, tent_y - 16, tree_x + 18, tree_y + 36)
  } else {
    (tent_x, tent_y - 16, (tent_x + tree_x) / 2, tree_y + 30)
  }

  path = "M {start_x} {start_y} Q {bend_x} {bend_y} {end_x} {end_y} m -4 0 h 8"

  // Pale dashes on a dark line look like twisted strands.
  """
    <g fill="none" stroke-linecap="round">
    <path class="rope" d="{path}" stroke="#5b3d1b" stroke-width="4"/>
    <path d="{path}" stroke="#ecd08f" stroke-width="2" stroke-dasharray="2 3.5"/>
    </g>
    <circle cx="{start_x}" cy="{start_y}" r="3" fill="#ecd08f" stroke="#5b3d1b" stroke-width="1.4"/>

    """
}
