import ./paper { Paper }
import ./svg_reading {
  attribute, elements, figures_of, grid_frame, number, view_size, pictured, read_puzzle, read_rope,
  words_of,
}
import ./samples { arranged, made }
import ./wording

fn both_pages(paper: Paper, editions: [Edition], name: Name? = none) -> [Text; 2] {
  layout = arranged(paper, editions)
  puzzles = editions.map(edition => edition.unsolved())
  [draw_puzzles(layout, name, puzzles), draw_key(layout, name, editions)]
}

// How far a figure is moved across and down, and its scale.
fn transform_of(figure: Str) -> (Int, Int, Int) {
  ["translate", across, down, "", "scale", scale, ""] =
    figure.cut('\'').0.split_in(ascii_set("( )")).list() else panic("an unknown transform")
  (number(across), number(down), number(scale))
}

fn family_mix(seed: u64) -> List<Edition> {
  [made(8, 4, :easy, seed), made(7, 9, :medium, seed), made(5, 11, :hard, seed)]
}

fn some_paper() -> Paper {
  (width, height) = each((148, 210), (210, 297), (297, 210), (1000, 140), (1000, 1000))
  Paper { width, height }
}

test "a page shows each puzzle and no tent, and its key adds the tents and ropes" (seed: u64) {
  editions = family_mix(seed)
  [svg, key] = both_pages(Paper { width: 210, height: 297 }, editions)
  for drawn in [svg, key] {
    expect figures_of(drawn).map(figure => read_puzzle(figure))
      == editions.map(edition => edition.puzzle)
    expect words_of(drawn, "caption")
      == ["8 by 4, easy, no. {seed}", "7 by 9, medium, no. {seed}", "5 by 11, hard, no. {seed}"]
  }

  expect not svg.contains("#tent") and not svg.contains("rope")
  for at, figure in figures_of(key) {
    answer = editions[at].answer
    expect pictured(figure, "tent") == answer.tents()
    expect elements(figure, "class=\"rope\"").map(rope => read_rope(figure, rope)) == answer.pitches
  }
}

test "a page is exactly its paper's size" {
  paper = some_paper()
  for svg in both_pages(paper, family_mix(1)) {
    root = elements(svg, "<svg")[0]
    expect attribute(root, "width") == "{paper.width}mm"
    expect attribute(root, "height") == "{paper.height}mm"
    expect view_size(svg) == (paper.width * mm, paper.height * mm)
  }
}

test "each grid has the page's size of cell, and is centered in its block below its caption" {
  (paper, editions) = (some_paper(), family_mix(1))
  layout = arranged(paper, editions)
  cell = layout.cell_mm * mm
  for svg in both_pages(paper, editions) {
    for at, figure in figures_of(svg) {
      (block, frame) = (layout.blocks[at], grid_frame(figure))
      (across, down, scale) = transform_of(figure)
      left = across + scale * number(attribute(frame, "x"))
      width = scale * number(attribute(frame, "width"))
      expect width == editions[at].puzzle.site.width * cell
      expect down + scale * number(attribute(frame, "y")) == block.top + 8 * mm
      expect 2 * (left - block.left) >= scale * drawing.frame_thickness
      expect 0 <= left + (width + cell) / 2 - block.middle() <= mm / 2

      words = elements(svg, "class='caption'")[at]
      expect number(attribute(words, "x")) == block.middle()
      expect block.top < number(attribute(words, "y")) < block.top + 8 * mm
    }
  }
}

test "a key is headed as one, and has its notes in place of the rules" {
  [svg, key] = both_pages(Paper { width: 210, height: 297 }, family_mix(1))
  expect words_of(svg, "title") == ["A Tent for Every Tree"]
  expect words_of(svg, "note") == wording.rules
  expect words_of(key, "title") == ["Key to A Tent for Every Tree"]
  expect words_of(key, "note").join(" ").replace("&#39;", "'") == wording.key_notes.join(" ")
}

test "no type is under 2.5 mm, even with the smallest cells and the longest caption and name" {
  (paper, editions) = (Paper { width: 140, height: 140 }, [made(9, 11, :medium, u64.max_value())])
  expect arranged(paper, editions).cell_mm == 6
  for svg in both_pages(paper, editions, Name.read(each("W", "松").repeat(40))) {
    for element in elements(svg, "font-size") {
      // The counts take their size from a group, which is scaled with the figure.
      scale = if element.starts_with("<g") { transform_of(figures_of(svg)[0]).2 } else { 1 }
      expect 2 * scale * number(attribute(element, "font-size")) >= 5 * mm
    }
  }
}

test "both pages show the name with all its spaces, if there is one" {
  (paper, typed) = (Paper { width: 210, height: 297 }, each(" Pine   Hollow", "松  の谷 "))
  for svg in both_pages(paper, family_mix(1)) { expect words_of(svg, "name") == [] }
  for svg in both_pages(paper, family_mix(1), Name.read(typed)) {
    expect words_of(svg, "name") == [typed]
    expect attribute(elements(svg, "class='name'")[0], "xml:space") == "preserve"
  }
}

test "a name of common characters is set just as a plain one is, and any other is held to its room" {
  (paper, editions) = (Paper { width: 140, height: 140 }, [made(2, 2, :easy, 1)])
  (first, last) = each(
    (0xa0, 0x17f),
    (0x1a0, 0x1a1),
    (0x1af, 0x1b0),
    (0x218, 0x21b),
    (0x2bb, 0x2bc),
    (0x386, 0x3ce),
    (0x400, 0x45f),
    (0x1ea0, 0x1ef9),
    (0x2010, 0x2027),
    (0x2122, 0x2122),
  )

  plain = both_pages(paper, editions, Name.read("Camp X"))
  for code in first - 1..=last + 1 {
    typed = "Camp {Char.of(u32(code)) else panic("no such character")}"
    is_listed = first <= code <= last
    if not is_listed and Name.read(typed) is none { continue }
    for at, svg in both_pages(paper, editions, Name.read(typed)) {
      if is_listed {
        expect svg == plain[at].replace("Camp X", typed)
      } else {
        expect svg.contains(" textLength=") and svg.contains(" clip-path=")
      }
    }
  }
}
