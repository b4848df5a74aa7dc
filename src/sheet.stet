// Draws a puzzle as an SVG sheet for printing.
import markup
import ./maker { Recipe }
import ./puzzle { Cell, Puzzle, Site }

const artwork: Html = embed "artwork.svg"

// A cell prints 12 mm wide, which is room enough for a pencil.
const units_per_mm = 5
const cell_size = 60

// The margin holds the counts, on the right and at the bottom.
const margin = 70
const header_height = 130
const footer_height = 170

// A narrow site still needs this much width for the words.
const min_page_width = 600

const ink = "#22382a"

// Where the grid lies on the page.
data Layout { site: Site, page_width: Int, page_height: Int, left: Int, top: Int }

fn Layout.new(site: Site) -> Layout {
  page_width = max(site.width * cell_size + 2 * margin, min_page_width)
  Layout {
    site,
    page_width,
    page_height: header_height + site.height * cell_size + footer_height,
    left: (page_width - site.width * cell_size) / 2,
    top: header_height,
  }
}

fn Layout.center(self, cell: Cell) -> (Int, Int) {
  (@left + cell.column * cell_size + cell_size / 2, @top + cell.row * cell_size + cell_size / 2)
}

// This isn't given the answer, so the sheet can't give it away.
pub fn draw_puzzle(recipe: Recipe, puzzle: Puzzle) -> Text {
  layout = Layout(puzzle.site)
  rules = [
    "Give each tree its own tent, directly beside it, above it or below it.",
    "Tents never touch each other, even at a corner.",
    "Each number in the margin counts the tents in its row or column.",
  ]

  page(layout, recipe.caption(), rules, [
    grid(layout),
    counts(layout, puzzle),
    trees(layout, puzzle),
  ])
}

fn page(layout: Layout, caption: Str, notes: [Str], layers: [Html]) -> Text {
  (width, height) = (layout.page_width, layout.page_height)
  middle = width / 2
  var footer = List<Html>()
  for at, note in notes {
    y = height - footer_height + margin + 22 * (at + 1)
    footer.push("<text x='{middle}' y='{y}' font-size='16'>{note}</text>\n")
  }

  document: Html = """
    <svg xmlns="http://www.w3.org/2000/svg" viewBox="0 0 {width} {height}" width="{width / units_per_mm}mm" height="{height / units_per_mm}mm" font-family="Georgia, 'Liberation Serif', serif" text-anchor="middle" fill="{ink}">
    {artwork}<rect width="{width}" height="{height}" fill="#fff"/>
    <text x="{middle}" y="68" font-size="38" font-weight="bold">A Tent for Every Tree</text>
    <text x="{middle}" y="100" font-size="18" font-style="italic">{caption}</text>
    {layers}{footer}</svg>

    """
  document.xml()
}

fn grid(layout: Layout) -> Html {
  (left, top) = (layout.left, layout.top)
  (width, height) = (layout.site.width * cell_size, layout.site.height * cell_size)
  var path = ""
  for row in 1..layout.site.height { path.add("M{left} {top + row * cell_size}h{width}") }
  for column in 1..layout.site.width { path.add("M{left + column * cell_size} {top}v{height}") }
  """
    <rect x="{left}" y="{top}" width="{width}" height="{height}" rx="6" fill="#f5f9ea"/>
    <path d="{path}" stroke="#9db48e" stroke-width="1.2"/>
    <rect x="{left}" y="{top}" width="{width}" height="{height}" rx="6" fill="none" stroke="{ink}" stroke-width="3"/>

    """
}

// Each count goes where its line's next cell would be.
fn counts(layout: Layout, puzzle: Puzzle) -> Html {
  var labels = List<Html>()
  for line in puzzle.site.lines() {
    count = puzzle.count(line) else continue
    (x, y) = layout.center(line.cell(puzzle.site.length(line)))
    labels.push("<text class='count' x='{x}' y='{y}' dy='10'>{count}</text>\n")
  }

  "<g font-family='Helvetica, Arial, sans-serif' font-size='28' font-weight='bold'>\n{labels}</g>\n"
}

fn trees(layout: Layout, puzzle: Puzzle) -> Html {
  var pictures = List<Html>()
  for tree in puzzle.trees {
    (x, y) = layout.center(tree)
    pictures.push("<use href='#tree' x='{x}' y='{y}'/>\n")
  }

  "{pictures}"
}
