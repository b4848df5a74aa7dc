// Draws several puzzles on one page, and their key on another.
import markup
import unicode
import ./campground { Name }
import ./drawing { Grid }
import ./maker { Edition, Recipe, Unsolved }
import ./page_layout { PageLayout, Rect, caption_height, margin, mm, puzzle_area }
import ./puzzle { Site }
import ./wording

// Type is sized so that it fits the narrowest paper in DejaVu Serif, a wide font that Linux falls
// back on.
const title_size = 7 * mm
const max_name_size = 5 * mm
const max_caption_size = 4 * mm
const note_size = 32 * mm / 10
const note_spacing = 46 * mm / 10

// Widths in that font, in percent of the type's size: the most that a caption's characters average,
// the widest character that `is_common`, and a usual one that takes a column of a terminal.
const caption_char_width = 58
const widest_char_width = 120
const column_width = 55

pub fn draw_puzzles(layout: PageLayout, name: Name?, puzzles: [Unsolved]) -> Text {
  var blocks = List<Html>()
  for at, unsolved in puzzles {
    grid = unscaled_grid(unsolved.puzzle.site)
    figure = drawing.figure(grid, unsolved.puzzle)
    block = layout.blocks[at]
    blocks.push("{caption(unsolved.recipe, block)}{placed(figure, grid, block, layout.cell_mm)}")
  }

  draw(layout, name, wording.title, wording.rules, blocks)
}

pub fn draw_key(layout: PageLayout, name: Name?, editions: [Edition]) -> Text {
  var blocks = List<Html>()
  for at, edition in editions {
    grid = unscaled_grid(edition.puzzle.site)
    figure = drawing.key_figure(grid, edition.puzzle, edition.answer)
    block = layout.blocks[at]
    blocks.push("{caption(edition.recipe, block)}{placed(figure, grid, block, layout.cell_mm)}")
  }

  draw(layout, name, "Key to {wording.title}", wording.key_notes, blocks)
}

fn draw(layout: PageLayout, name: Name?, title: Str, notes: [Text], blocks: [Html]) -> Text {
  require blocks.size == layout.blocks.size

  (width, height) = (layout.paper.width, layout.paper.height)
  area = puzzle_area(layout.paper)
  var parts: List<Html> = [title_line(area, title)]
  if name is some(given) { parts.push(name_line(area, "{given}")) }
  parts.extend(blocks)
  for at, note in notes {
    y = area.bottom + (at + 1) * note_spacing
    parts.push(
      "<text class='note' x='{area.middle()}' y='{y}' font-size='{note_size}'>{note}</text>\n"
    )
  }

  // Otherwise a screen may round each letter's width up to a whole pixel.
  body: Html = "<g text-rendering='geometricPrecision'>\n{parts}</g>\n"
  drawing.document((width, height), (width * mm, height * mm), body)
}

fn title_line(area: Rect, title: Str) -> Html {
  (x, y) = (area.middle(), margin + title_size)
  "<text class='title' x='{x}' y='{y}' font-size='{title_size}' font-weight='bold'>{title}</text>\n"
}

fn name_line(area: Rect, name: Str) -> Html {
  size = min(max_name_size, size_to_fill(area, name, widest_char_width))
  (x, y) = (area.middle(), area.top - 4 * mm)
  if name.chars.all(is_common) {
    return "<text class='name' x='{x}' y='{y}' font-size='{size}' xml:space='preserve'>{name}</text>\n"
  }

  // Another character may be as wide as a word, and accents can pile up to any height. So the name
  // is given a length, and is cut off short of the title and the puzzles.
  length = max(unicode.display_width(name), 1) * size * column_width / 100
  top = margin + title_size + 2 * mm
  """
    <clipPath id='name-room'><rect x='{area.left}' y='{top}' width='{area.width()}' height='{area.top - top}'/></clipPath>
    <text class='name' x='{x}' y='{y}' font-size='{size}' xml:space='preserve' textLength='{length}' lengthAdjust='spacingAndGlyphs' clip-path='url(#name-room)'>{name}</text>

    """
}

// README.md lists these for users.
table is_common(char: Char) -> Bool {
  ' '..='\u{17f}'         => true  // Latin
  '\u{1a0}'..='\u{1a1}'   => true  // Vietnamese O with a horn
  '\u{1af}'..='\u{1b0}'   => true  // Vietnamese U with a horn
  '\u{218}'..='\u{21b}'   => true  // Romanian
  '\u{2bb}'..='\u{2bc}'   => true  // the okina, and the apostrophe that's a letter
  '\u{386}'..='\u{3ce}'   => true  // Greek
  '\u{400}'..='\u{45f}'   => true  // Cyrillic
  '\u{1ea0}'..='\u{1ef9}' => true  // Vietnamese vowels with their tones
  '\u{2010}'..='\u{2027}' => true  // dashes and quotes
  '\u{2122}'              => true  // the trademark sign
  else                    => false
}

fn size_to_fill(room: Rect, words: Str, char_width: Int) -> Int {
  100 * room.width() / (words.char_count() * char_width)
}

// Scales a figure that was drawn on this grid, and moves it to its block.
fn placed(figure: Html, grid: Grid, block: Rect, cell_mm: Int) -> Html {
  centered_left = block.middle() - (grid.site.width + 1) * cell_mm * mm / 2

  // A block may touch the margin, so the frame is kept inside it. The counts can spare the room.
  left = max(centered_left, block.left + (drawing.frame_thickness * cell_mm).ceil_div(2))
  top = block.top + caption_height
  (across, down) = (left - grid.left * cell_mm, top - grid.top * cell_mm)
  "<g transform='translate({across} {down}) scale({cell_mm})'>\n{figure}</g>\n"
}

// Where a figure is drawn before it's scaled and moved to its block. Any corner would look the
// same, but pages have always been saved with this one, and a command can be repeated only if it
// saves the same bytes.
fn unscaled_grid(site: Site) -> Grid {
  Grid { site, left: max(300 - 30 * site.width, 70), top: 130 }
}

fn caption(recipe: Recipe, block: Rect) -> Html {
  words = recipe.caption()
  size = min(max_caption_size, size_to_fill(block, words, caption_char_width))
  (x, y) = (block.middle(), block.top + 5 * mm)
  "<text class='caption' x='{x}' y='{y}' font-size='{size}' font-style='italic'>{words}</text>\n"
}
