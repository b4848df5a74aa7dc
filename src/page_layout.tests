fn sites_of(sizes: [(Int, Int)]) -> List<Site> {
  sizes.map(((width, height)) => Site { width, height })
}

fn cell_mm_on(width: Int, height: Int, sizes: [(Int, Int)]) -> Int? {
  arrange(Paper { width, height }, sites_of(sizes))?.cell_mm
}

expect cell_mm_on(210, 297, [(6, 6), (8, 8), (12, 12)]) == 9
expect cell_mm_on(216, 279, [(16, 16)]) == 11
expect cell_mm_on(148, 210, [(5, 5), (5, 5), (5, 5), (5, 5)]) == 10
expect cell_mm_on(1000, 1000, [(2, 2)]) == 20
expect cell_mm_on(210, 297, [(50, 50)]) is none

test "a block may fill all the room that there is, and no more" {
  expect cell_mm_on(146, 146, [(20, 12)]) == 6
  expect cell_mm_on(145, 146, [(20, 12)]) is none
  expect cell_mm_on(146, 145, [(20, 12)]) is none
}

test "a cell size is found though a smaller one doesn't fit" {
  sizes = [(8, 4), (7, 9), (5, 11)]
  expect model_blocks(Paper { width: 148, height: 210 }, sites_of(sizes), 6) is none
  expect cell_mm_on(148, 210, sizes) == 7
}

// The model goes by NOTES.md, a band at a time, in millimeters.
data Block { width: Int, height: Int }

fn band_width(band: [Block]) -> Int { band.sum(block => block.width) + 8 * (band.size - 1) }

fn band_height(band: [Block]) -> Int { band.map(block => block.height).max() else 0 }

fn model_bands(blocks: [Block], room: Int) -> List<List<Block>>? {
  if blocks.is_empty() { return List<List<Block>>() }
  for count in reverse 1..=blocks.size {
    if band_width(blocks[..count]) > room { continue }
    var bands = try model_bands(blocks[count..], room)
    bands.insert(0, blocks[..count])
    return bands
  }

  none
}

fn model_blocks(paper: Paper, sites: [Site], cell: Int) -> List<Rect>? {
  blocks = sites.map(site => {
    Block { width: max(site.width * cell + cell, 60), height: site.height * cell + cell + 8 }
  })

  bands = try model_bands(blocks, paper.width - 20)
  height = bands.sum(band => band_height(band)) + 8 * (bands.size - 1)
  if height > paper.height - 60 { return none }
  var placed = List<Rect>(), top = (paper.height - height) * mm / 2
  for band in bands {
    var left = (paper.width - band_width(band)) * mm / 2
    for block in band {
      (right, bottom) = (left + block.width * mm, top + block.height * mm)
      placed.push(Rect { left, top, right, bottom })
      left = right + 8 * mm
    }

    top += (band_height(band) + 8) * mm
  }

  placed
}

fn model_layout(paper: Paper, sites: [Site]) -> PageLayout? {
  var largest: PageLayout? = none
  for cell_mm in 6..=20 {
    blocks = model_blocks(paper, sites, cell_mm) else continue
    largest = PageLayout { paper, cell_mm, blocks }
  }

  largest
}

test "any puzzles on any paper are laid out as the model says" (paper: Paper, sites: List<Site>) {
  expect arrange(paper, sites) == model_layout(paper, sites)
}

// Most generated pages are far too full, or nearly empty.
test "a mix of small puzzles is laid out as the model says, at every width of paper" {
  sites = sites_of([(8, 4), (7, 9), (5, 11), (2, 2), (12, 6), (9, 10)])
  (count, height) = (each(1..=6), each(140, 210, 297))
  for width in 140..=1000 {
    paper = Paper { width, height }
    expect arrange(paper, sites[..count]) == model_layout(paper, sites[..count])
  }
}
