import ./text_positions { read_position }
import ./marks { Mark }
import ./puzzle { Puzzle }

fn can_pair_all(marks: Marks) -> Bool {
  var matching = Matching.new(marks.site)
  for seeker in marks.all(:tree) + marks.all(:tent) {
    if not matching.pair(marks, seeker) { return false }
  }

  for seeker in marks.all(:tree) + marks.all(:tent) {
    expect matching.partner(seeker) is some(partner) and partner.is_beside(seeker)
  }

  true
}

// Tries every way to give the trees a cell each, and looks for one that uses all the tents.
fn model_can_pair(marks: Marks, trees: [Cell], used: [Cell]) -> Bool {
  tree = trees.first() else return marks.all(:tent).all(tent => used.has(tent))
  (marks.all(:open) + marks.all(:tent)).any(cell => {
    cell.is_beside(tree) and not used.has(cell) and model_can_pair(marks, trees[1..], used + [cell])
  })
}

test "a tree gives way to one that has no other choice" {
  expect can_pair_all(read_position(["_ . T .  ?", "_ T _ _  ?", "? ? ? ?"]).1)
}

test "three trees can't share two cells, though each has a cell beside it" {
  expect not can_pair_all(read_position(["T . T . T  ?", "_ _ _ _ _  ?", "? ? ? ? ?"]).1)
}

test "two tents can't share a tree" {
  expect not can_pair_all(read_position(["A T A  ?", ". . .  ?", "? ? ?"]).1)
}

test "pairing succeeds just when some way exists" (cells: [Mark; 12]) {
  site = Site { width: 4, height: 3 }
  var marks = Marks.new(Puzzle.counting(site, [], []))
  for at, cell in site.cells() { marks.set(cell, cells[at]) }
  expect can_pair_all(marks) == model_can_pair(marks, marks.all(:tree), [])
}
