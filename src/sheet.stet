// Draws one puzzle on a sheet that's sized to fit it, and its key on another.
import markup
import ./drawing { Grid, cell_size }
import ./maker { Edition, Unsolved }
import ./puzzle { Cell, Site }
import ./wording

// A cell prints 12 mm wide, which is room enough for a pencil.
const units_per_mm = 5

// The margin holds the counts, on the right and at the bottom.
const margin = 70
const header_height = 130
const footer_height = 195

// A narrow site still needs this much width for the words.
const min_width = 600

// The sheet's size, and where the grid lies on it.
type SheetLayout { width: Int, height: Int, grid: Grid }
  claim @width % units_per_mm == 0 and @height % units_per_mm == 0
  // The grid is on the sheet, with room for one more column and row, which hold the counts.
  claim 0 < @grid.left and @grid.left + (@grid.site.width + 1) * cell_size <= @width
  claim 0 < @grid.top and @grid.top + (@grid.site.height + 1) * cell_size <= @height

// Each cell of the grid, and each count's place, has a whole cell around its center on the sheet.
claim every layout: SheetLayout, cell: Cell {
  if 0 <= cell.column <= layout.grid.site.width and 0 <= cell.row <= layout.grid.site.height {
    (x, y) = layout.grid.center(cell)
    cell_size <= 2 * x <= 2 * layout.width - cell_size
      and cell_size <= 2 * y <= 2 * layout.height - cell_size
  }
}

fn SheetLayout.new(site: Site) -> SheetLayout {
  width = max(site.width * cell_size + 2 * margin, min_width)
  SheetLayout {
    width,
    height: header_height + site.height * cell_size + footer_height,
    grid: Grid { site, left: (width - site.width * cell_size) / 2, top: header_height },
  }
}

// The sheet's width and height on paper.
fn SheetLayout.millimeters(self) -> (Int, Int) {
  // A cell prints 12 mm square.
  claim result.0 * cell_size == 12 * @width and result.1 * cell_size == 12 * @height

  (@width / units_per_mm, @height / units_per_mm)
}

pub fn draw_puzzle(unsolved: Unsolved) -> Text {
  layout = SheetLayout(unsolved.puzzle.site)
  figure = drawing.figure(layout.grid, unsolved.puzzle)
  draw(layout, unsolved.recipe.caption(), wording.rules, figure)
}

pub fn draw_key(edition: Edition) -> Text {
  layout = SheetLayout(edition.puzzle.site)
  figure = drawing.key_figure(layout.grid, edition.puzzle, edition.answer)
  draw(layout, "Key to {edition.recipe.caption()}", wording.key_notes, figure)
}

fn draw(layout: SheetLayout, caption: Str, notes: [Text], figure: Html) -> Text {
  middle = layout.width / 2
  var footer = List<Html>()
  for at, note in notes {
    y = layout.height - footer_height + margin + 22 * (at + 1)
    footer.push("<text x='{middle}' y='{y}' font-size='16'>{note}</text>\n")
  }

  body: Html = """
    <text x="{middle}" y="68" font-size="38" font-weight="bold">{wording.title}</text>
    <text x="{middle}" y="100" font-size="18" font-style="italic">{caption}</text>
    {figure}{footer}
    """
  drawing.document(layout.millimeters(), (layout.width, layout.height), body)
}
