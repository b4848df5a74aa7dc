// Chooses the size of a page's cells, and where each puzzle goes.
import ./drawing
import ./page_rules { block_height, block_width, fits, last_band }
import ./paper { Paper }
import ./puzzle { Site }

// A page has as many units to a millimeter as a figure has to a cell. So scaling a figure by 9
// gives it cells of 9 mm.
pub const mm = drawing.cell_size

pub const margin = 10 * mm
pub const caption_height = 8 * mm
const heading_height = 20 * mm
const rules_height = 20 * mm
const min_block_width = 60 * mm
const gap = 8 * mm

pub const min_cell_mm = 6
const max_cell_mm = 20

pub type CellMm = Int where min_cell_mm <= it <= max_cell_mm

pub data Rect { left: Int, top: Int, right: Int, bottom: Int }

pub fn Rect.width(self) -> Int { @right - @left }

pub fn Rect.middle(self) -> Int { (@left + @right) / 2 }

fn Rect.holds(self, other: Rect) -> Bool {
  @left <= other.left and @top <= other.top and other.right <= @right and other.bottom <= @bottom
}

fn Rect.moved(self, across: Int, down: Int) -> Rect {
  Rect { left: @left + across, top: @top + down, right: @right + across, bottom: @bottom + down }
}

// Each puzzle has a block, for its caption, its grid and its counts.
pub type PageLayout {
  pub readonly paper: Paper,
  pub readonly cell_mm: CellMm,
  pub readonly blocks: List<Rect>,
}
  // The numbers are written out, to check the constants.
  claim every block in @blocks {
    10 * mm <= block.left
      and block.right <= (@paper.width - 10) * mm
      and 30 * mm <= block.top
      and block.bottom <= (@paper.height - 30) * mm
  }

  claim are_apart_in_order(@blocks)

// Each block is at least 8 mm to the right of an earlier one and level with it, or 8 mm below it.
spec fn are_apart_in_order(blocks: [Rect]) -> Bool {
  every j in 0..blocks.size {
    every i in 0..j {
      (blocks[i].top == blocks[j].top and blocks[i].right + 8 * mm <= blocks[j].left)
        or blocks[i].bottom + 8 * mm <= blocks[j].top
    }
  }
}

spec fn are_sized_for(blocks: [Rect], sites: [Site], cell_mm: Int) -> Bool {
  blocks.size == sites.size and every at, block in blocks {
    block.right - block.left == block_width(sites[at], cell_mm) * mm
      and block.bottom - block.top == block_height(sites[at], cell_mm) * mm
  }
}

// What's inside the margins, between the heading and the rules.
pub fn puzzle_area(paper: Paper) -> Rect {
  Rect {
    left: margin,
    top: margin + heading_height,
    right: paper.width * mm - margin,
    bottom: paper.height * mm - margin - rules_height,
  }
}

// Returns none if the puzzles won't fit. Every size is tried, since one may fit where a smaller one
// doesn't: smaller cells can pull a tall block up into a band that was low.
pub fn arrange(paper: Paper, sites: [Site]) -> PageLayout? {
  claim if result is some(layout) {
    layout.paper == paper
      and are_sized_for(layout.blocks, sites, layout.cell_mm)
      and 6 <= layout.cell_mm <= 20
      and fits(paper, sites, layout.cell_mm)
      and every larger in layout.cell_mm + 1..=20 { not fits(paper, sites, larger) }
  } else {
    every size in 6..=20 { not fits(paper, sites, size) }
  }

  area = puzzle_area(paper)
  for cell_mm in reverse min_cell_mm..max_cell_mm + 1 {
    blocks = set_like_words(paper, sites, cell_mm)
    if blocks.all(block => area.holds(block)) {
      return PageLayout { paper, cell_mm, blocks: centered(blocks, area) }
    }
  }

  none
}

// Starts at the puzzle area's top left. The blocks may run past its right side or its bottom.
fn set_like_words(paper: Paper, sites: [Site], cell_mm: CellMm) -> List<Rect> {
  claim are_sized_for(result, sites, cell_mm) and are_apart_in_order(result)
  claim result.all(block => puzzle_area(paper).holds(block)) == fits(paper, sites, cell_mm)

  area = puzzle_area(paper)
  var blocks = List<Rect>(), left = area.left, top = area.top, bottom = area.top
  for at, site in sites {
    invariant {
      band = last_band(sites[..at], cell_mm, paper.width - 20)
      top == area.top + band.top * mm
        and bottom == top + band.height * mm
        and left == if at == 0 { area.left } else { area.left + band.width * mm + gap }
    }

    invariant area.left <= left and area.top <= top <= bottom
    invariant every block in blocks {
      area.left <= block.left
        and area.top <= block.top
        and block.bottom <= bottom
        and (block.left == area.left or block.right <= area.right)
        and ((block.top == top and block.right + gap <= left) or block.bottom + gap <= top)
    }

    invariant bottom <= area.bottom or any block in blocks { block.bottom > area.bottom }

    width = max((site.width + 1) * cell_mm * mm, min_block_width)
    height = (site.height + 1) * cell_mm * mm + caption_height
    if at > 0 and left + width > area.right {
      left = area.left
      top = bottom + gap
    }

    blocks.push(Rect { left, top, right: left + width, bottom: top + height })
    left += width + gap
    bottom = max(bottom, top + height)
  }

  blocks
}

fn centered(blocks: [Rect], area: Rect) -> List<Rect> {
  proved require every block in blocks { area.holds(block) }
  proved require are_apart_in_order(blocks)
  claim are_apart_in_order(result)
  claim result.size == blocks.size and every at, block in result {
    area.holds(block)
      and block.right - block.left == blocks[at].right - blocks[at].left
      and block.bottom - block.top == blocks[at].bottom - blocks[at].top
  }

  down = room_below(blocks, area) / 2
  blocks.map(block => block.moved(room_beside_band(blocks, block.top, area) / 2, down))
}

fn room_below(blocks: [Rect], area: Rect) -> Int {
  area.bottom - (blocks.map(block => block.bottom).max() else area.top)
}

// A band is the blocks that have the same top.
fn room_beside_band(blocks: [Rect], top: Int, area: Rect) -> Int {
  band = blocks.filter(block => block.top == top)
  area.right - (band.map(block => block.right).max() else area.left)
}
