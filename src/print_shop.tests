// A print shop's software may read only SVG 1.1. Chromium reads more, so test/visible.sh can't tell
// whether a sheet keeps to that.
import ./campground { Name }
import ./maker { Grade }
import ./page
import ./paper { Paper }
import ./samples { SheetSide, arranged, made }
import ./sheet

// The part of SVG 1.1 that a sheet may use. Look a name up in that standard before you add it.
table own_attributes(element: Str) -> Str? {
  "svg"      => "xmlns xmlns:xlink viewBox width height"
  "defs"     => ""
  "clipPath" => ""
  "g"        => "transform"
  "use"      => "xlink:href x y"
  "rect"     => "x y width height rx"
  "circle"   => "cx cy r"
  "path"     => "d"
  "text"     => "x y dy xml:space textLength lengthAdjust clip-path"
  else       => none
}

// SVG 1.1 allows these on each of those elements.
const common_attributes = """
  id class fill stroke stroke-width stroke-linecap stroke-linejoin stroke-dasharray
  font-family font-size font-style font-weight text-anchor text-rendering
  """

type Element { name: Text, attributes: Map<Text, Text> }

// Reads what's between a start tag's angle brackets.
fn read_element(tag: Str) -> Element {
  (name, after_name) = tag.cut(' ')
  var attributes = Map<Text, Text>()
  var rest: Str = after_name else ""
  while rest.cut('=') is (key, some(quoted)) {
    (value, after_value) = quoted[1..].cut_text(quoted[..1])
    attributes[key.trim()] = value
    rest = after_value else panic("an unclosed quote in {tag}")
  }

  Element { name, attributes }
}

fn read_elements(svg: Str) -> List<Element> {
  tags = svg.split('<').filter(part => part.get(0) is some(first) and first.is_letter())
  tags.map(tag => read_element(tag.cut('>').0))
}

fn expect_svg_1_1(elements: [Element]) {
  for element in elements {
    own = own_attributes(element.name) else panic("<{element.name}> isn't known to be SVG 1.1")
    allowed = "{own} {common_attributes}"
    expect element.attributes.keys().filter(key => not allowed.words().has(key)) == []
  }

  expect elements[0].attributes.get("xmlns") == "http://www.w3.org/2000/svg"
  expect elements[0].attributes.get("xmlns:xlink") == "http://www.w3.org/1999/xlink"
}

fn times_placed(elements: [Element], id: Str) -> Int {
  expect elements.count(element => element.attributes.get("id") == id) == 1
  elements.count(element => element.attributes.get("xlink:href") == "#{id}")
}

test "both sheets keep to SVG 1.1, and place every tree and tent in it" (
  width: SheetSide,
  height: SheetSide,
  grade: Grade,
  seed: u64,
) {
  edition = made(width, height, grade, seed)
  for (svg, tents) in [
    (sheet.draw_puzzle(edition.unsolved()), 0),
    (sheet.draw_key(edition), edition.answer.tents().size),
  ] {
    elements = read_elements(svg)
    expect_svg_1_1(elements)
    expect times_placed(elements, "tree") == edition.puzzle.trees.size
    expect times_placed(elements, "tent") == tents
  }
}

test "a page and its key keep to SVG 1.1 too" {
  name = each(none, Name.read("Pine Hollow"), Name.read("松の谷"))
  edition = made(8, 8, :hard, 1)
  layout = arranged(Paper { width: 210, height: 297 }, [edition, edition])
  for (svg, tents) in [
    (page.draw_puzzles(layout, name, List.filled(2, edition.unsolved())), 0),
    (page.draw_key(layout, name, [edition, edition]), 26),
  ] {
    elements = read_elements(svg)
    expect_svg_1_1(elements)
    expect times_placed(elements, "tree") == 26 and times_placed(elements, "tent") == tents
  }
}
