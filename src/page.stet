// Draws several puzzles on one page, and their key on another.
import markup
import ./maker { Edition, Recipe }
import ./page_layout { PageLayout, Rect, caption_height, margin, mm, puzzle_area }
import ./planting { Pitch }
import ./puzzle { Puzzle }
import ./sheet

// Type is sized so that it fits the narrowest paper in DejaVu Serif, a wide font that Linux falls
// back on.
const title_size = 7 * mm
const max_caption_size = 4 * mm
const note_size = 32 * mm / 10
const note_spacing = 46 * mm / 10

// The most that a caption's characters average in that font, in percent of their size.
const caption_char_width = 58

const rules: List<Text> = sheet.rules + ["A line with no number may hold any number of tents."]

// What's drawn in a block.
type Figure { recipe: Recipe, puzzle: Puzzle, pitches: List<Pitch> = [] }

// This isn't given the answers, so the page can't give them away.
pub fn draw_puzzles(layout: PageLayout, puzzles: [(Recipe, Puzzle)]) -> Text {
  draw(layout, sheet.title, rules, puzzles.map(((recipe, puzzle)) => Figure { recipe, puzzle }))
}

pub fn draw_key(layout: PageLayout, editions: [Edition]) -> Text {
  figures = editions.map(edition => {
    Figure { recipe: edition.recipe, puzzle: edition.puzzle, pitches: edition.answer.pitches }
  })

  draw(layout, "Key to {sheet.title}", sheet.key_notes, figures)
}

fn draw(layout: PageLayout, title: Str, notes: [Text], figures: [Figure]) -> Text {
  require figures.size == layout.blocks.size

  (width, height) = (layout.paper.width, layout.paper.height)
  area = puzzle_area(layout.paper)
  var parts: List<Html> = [heading(area, title)]
  for at, figure in figures {
    parts.push(draw_figure(figure, layout.blocks[at], layout.cell_mm))
  }

  for at, note in notes {
    y = area.bottom + (at + 1) * note_spacing
    parts.push(
      "<text class='note' x='{area.middle()}' y='{y}' font-size='{note_size}'>{note}</text>\n"
    )
  }

  // Otherwise a screen may round each letter's width up to a whole pixel.
  body: Html = "<g text-rendering='geometricPrecision'>\n{parts}</g>\n"
  sheet.document((width, height), (width * mm, height * mm), body)
}

fn heading(area: Rect, title: Str) -> Html {
  (x, y) = (area.middle(), margin + title_size)
  "<text class='title' x='{x}' y='{y}' font-size='{title_size}' font-weight='bold'>{title}</text>\n"
}

fn draw_figure(figure: Figure, block: Rect, cell_mm: Int) -> Html {
  centered_left = block.middle() - (figure.puzzle.site.width + 1) * cell_mm * mm / 2

  // A block may touch the margin, so the frame has to stay inside it. The counts have room to
  // spare.
  left = max(centered_left, block.left + (sheet.frame_thickness * cell_mm).ceil_div(2))
  top = block.top + caption_height
  drawing = sheet.placed_figure(figure.puzzle, figure.pitches, left, top, scale: cell_mm)
  "{caption(figure.recipe, block)}{drawing}"
}

fn caption(recipe: Recipe, block: Rect) -> Html {
  words = recipe.caption()
  size = min(max_caption_size, 100 * block.width() / (words.size * caption_char_width))
  (x, y) = (block.middle(), block.top + 5 * mm)
  "<text class='caption' x='{x}' y='{y}' font-size='{size}' font-style='italic'>{words}</text>\n"
}
