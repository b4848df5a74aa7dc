// What's proved goes by rules.stet, but a camper has only the words on the sheet. So this solves a
// puzzle by just the rules that its sheet states.
import ./maker { Grade }
import ./page
import ./paper { Paper }
import ./puzzle { Cell, Puzzle }
import ./samples { arranged, made }
import ./sheet

// If you reword one of these, check that the search below still does what it says.
table Rule  | sentence: Str {
  own_tent  | "Give each tree its own tent, directly beside it, above it or below it"
  no_spares | "Pitch no other tents"
  apart     | "Tents never touch each other, even at a corner"
  counts    | "Each number in the margin counts the tents in its row or column"
  no_count  | "A line with no number may hold any number of tents"
}

// All the words after the title and the caption are rules.
fn stated_rules(svg: Str) -> List<Rule> {
  lines = svg.lines().filter(line => line.starts_with("<text") and not line.contains("'count'"))
  var rules = List<Rule>()
  for line in lines[2..] {
    words = line.trim_suffix(".</text>").cut('>').1 else panic("no words in {line}")
    for sentence in words.split('.') {
      rule = Rule.all.first_where(rule => rule.sentence == sentence.trim())
        else panic("unknown rule: {sentence}")
      rules.push(rule)
    }
  }

  rules
}

// Every way to add tents on the free cells that these rules allow.
fn allowed(rules: [Rule], puzzle: Puzzle, free: [Cell], tents: [Cell]) -> List<Set<Cell>> {
  cell = free.first() else {
    return if is_finished(rules, puzzle, tents) { [Set.of(tents)] } else { [] }
  }

  without = allowed(rules, puzzle, free[1..], tents)
  if rules.has(:apart) and tents.any(tent => tent.touches(cell)) { return without }
  without + allowed(rules, puzzle, free[1..], tents + [cell])
}

fn is_finished(rules: [Rule], puzzle: Puzzle, tents: [Cell]) -> Bool {
  if rules.has(:no_spares) and tents.size > puzzle.trees.size { return false }
  if rules.has(:own_tent) and not have_own_tents(puzzle.trees, tents) { return false }
  not rules.has(:counts) or puzzle.site.lines().all(line => {
    pitched = tents.count(tent => line.has(tent))

    // A camper who isn't told what a blank means may read it as 0.
    count = puzzle.count(line) else return rules.has(:no_count) or pitched == 0
    count == pitched
  })
}

fn have_own_tents(trees: [Cell], tents: [Cell]) -> Bool {
  tree = trees.first() else return true
  tents.any(tent => {
    tent.is_beside(tree) and have_own_tents(trees[1..], tents.filter(other => other != tent))
  })
}

// The search tries a tent on every cell, so it needs a small site. These have all the grades.
type SearchedSide = Int where 3 <= it <= 5

test "the rules on a sheet allow its key, and nothing else" (
  width: SearchedSide,
  height: SearchedSide,
  grade: Grade,
  seed: u64,
) {
  edition = made(width, height, grade, seed)
  puzzle = edition.puzzle
  rules = stated_rules(sheet.draw_puzzle(edition.unsolved()))
  free = puzzle.site.cells().filter(cell => not puzzle.trees.has(cell))
  expect allowed(rules, puzzle, free, []) == [Set.of(edition.answer.tents())]
}

test "a sheet and a page both state each rule once, and end with what a blank means" {
  edition = made(5, 5, :hard, 1)
  layout = arranged(Paper { width: 210, height: 297 }, [edition])
  expect stated_rules(page.draw_puzzles(layout, none, [edition.unsolved()])) == Rule.all
  expect stated_rules(sheet.draw_puzzle(edition.unsolved())) == Rule.all
}
