// Chooses the size of a page's cells, and where each puzzle goes.
import ./paper { Paper }
import ./puzzle { Site }

// A page is measured in sixtieths of a millimeter. A cell is drawn 60 units wide, so scaling that
// drawing by 9 gives a cell of 9 mm.
pub const mm = 60

pub const margin = 10 * mm
pub const caption_height = 8 * mm
const heading_height = 20 * mm
const rules_height = 20 * mm
const min_block_width = 60 * mm
const gap = 8 * mm

pub const min_cell_mm = 6
const max_cell_mm = 20

pub type CellMm = Int where min_cell_mm <= it <= max_cell_mm

pub data Rect { left: Int, top: Int, right: Int, bottom: Int }

pub fn Rect.width(self) -> Int { @right - @left }

pub fn Rect.middle(self) -> Int { (@left + @right) / 2 }

fn Rect.moved(self, across: Int, down: Int) -> Rect {
  Rect { left: @left + across, top: @top + down, right: @right + across, bottom: @bottom + down }
}

// Each puzzle has a block, for its caption, its grid and its counts.
pub type PageLayout {
  pub readonly paper: Paper,
  pub readonly cell_mm: CellMm,
  pub readonly blocks: List<Rect>,
}

// What's inside the margins, between the heading and the rules.
pub fn puzzle_area(paper: Paper) -> Rect {
  Rect {
    left: margin,
    top: margin + heading_height,
    right: paper.width * mm - margin,
    bottom: paper.height * mm - margin - rules_height,
  }
}

// Returns none if the puzzles won't fit. Every size is tried, since one may fit where a smaller one
// doesn't: smaller cells can pull a tall block up into a band that was low.
pub fn arrange(paper: Paper, sites: [Site]) -> PageLayout? {
  area = puzzle_area(paper)
  for cell_mm in reverse min_cell_mm..max_cell_mm + 1 {
    blocks = set_like_words(sites, cell_mm, area)
    if blocks.all(block => block.right <= area.right and block.bottom <= area.bottom) {
      return PageLayout { paper, cell_mm, blocks: centered(blocks, area) }
    }
  }

  none
}

// Starts at the area's top left. The blocks may run past its right side or its bottom.
fn set_like_words(sites: [Site], cell_mm: CellMm, area: Rect) -> List<Rect> {
  var blocks = List<Rect>(), left = area.left, top = area.top, bottom = area.top
  for at, site in sites {
    width = max((site.width + 1) * cell_mm * mm, min_block_width)
    height = (site.height + 1) * cell_mm * mm + caption_height
    if at > 0 and left + width > area.right {
      left = area.left
      top = bottom + gap
    }

    blocks.push(Rect { left, top, right: left + width, bottom: top + height })
    left += width + gap
    bottom = max(bottom, top + height)
  }

  blocks
}

fn centered(blocks: [Rect], area: Rect) -> List<Rect> {
  down = room_below(blocks, area) / 2
  blocks.map(block => block.moved(room_beside_band(blocks, block.top, area) / 2, down))
}

fn room_below(blocks: [Rect], area: Rect) -> Int {
  area.bottom - (blocks.map(block => block.bottom).max() else area.top)
}

// A band is the blocks that have the same top.
fn room_beside_band(blocks: [Rect], top: Int, area: Rect) -> Int {
  area.right - (blocks.last_where(block => block.top == top)?.right else area.left)
}
