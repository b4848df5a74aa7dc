// One-to-one matching between trees and the cells that could hold their tents.
//
// Every tree needs a cell of its own, and every tent a tree of its own. A matching is one way to
// give them that. It's only a witness, and nothing is deduced from which way it happens to be, so
// it doesn't matter if the same tents can be paired in two ways.
import ./marks { Marks }
import ./puzzle { Cell, Puzzle, Site }
import ./rules { are_beside }

// Two cells are paired if each names the other, so pairing one anew frees its old partner.
pub type Matching { site: Site, named: List<Cell?> }

pub fn Matching.new(site: Site) -> Matching {
  Matching { site, named: List<Cell?>.filled(site.width * site.height, none) }
}

pub fn Matching.partner(self, cell: Cell) -> Cell? {
  other = try @named[@site.index(cell)]
  if @named[@site.index(other)] == cell { other } else { none }
}

// Finds a partner for a tree or a tent, and moves others to new partners if it has to. Returns
// false if there aren't enough to go around, and then changes nothing.
pub fn Matching.pair(edit self, marks: Marks, seeker: Cell) -> Bool {
  require marks.at(seeker) is :tree | :tent
  claim if not result {
    every puzzle: Puzzle, tents: List<Cell> { not marks.allow(puzzle, tents) }
  }

  if @partner(seeker) is some(partner) and can_pair(marks, seeker, partner) { return true }

  var rivals = List<Cell>()
  if @augment(marks, seeker, edit rivals) { return true }
  if not is_short_of_partners(marks, rivals) { panic("the search missed a way to pair") }
  false
}

// Searches for an augmenting path, and adds each seeker that it visits to `rivals`.
fn Matching.augment(edit self, marks: Marks, seeker: Cell, edit rivals: List<Cell>) -> Bool {
  rivals.push(seeker)
  for option in seeker.sides() {
    if not can_pair(marks, seeker, option) { continue }

    // An open cell can do without its tree, but a tent or a tree has to find another partner.
    if @partner(option) is some(holder) and marks.at(holder) is :tree | :tent {
      if rivals.has(holder) or not @augment(marks, holder, edit rivals) { continue }
    }

    @named[@site.index(seeker)] = option
    @named[@site.index(option)] = seeker
    return true
  }

  false
}

fn can_pair(marks: Marks, seeker: Cell, option: Cell) -> Bool {
  if marks.at(seeker) == :tree { marks.may_be_tent(option) } else { marks.at(option) == :tree }
}

// Hall's condition: whether these trees or tents outnumber all the partners that they could have.
fn is_short_of_partners(marks: Marks, rivals: [Cell]) -> Bool {
  claim if result {
    every puzzle: Puzzle, tents: List<Cell> { not marks.allow(puzzle, tents) }
  }

  var seekers = List<Cell>(), options = List<Cell>()
  for rival in rivals {
    invariant seekers.all_distinct(seeker => seeker) and has_all_options(marks, seekers, options)

    if marks.at(rival) is not :tree | :tent { return false }
    for option in rival.sides() {
      if can_pair(marks, rival, option) { options.push_unique(option) }
    }

    seekers.push_unique(rival)
  }

  prove every puzzle: Puzzle, tents: List<Cell> {
    if marks.allow(puzzle, tents) { seekers.size <= options.size }
  } by {
    answer_has_enough_partners(marks, puzzle, tents, seekers, options)
  }

  options.size < seekers.size
}

spec fn has_all_options(marks: Marks, seekers: [Cell], options: [Cell]) -> Bool {
  every seeker in seekers {
    marks.at(seeker) is :tree | :tent and every option: Cell {
      if are_beside(seeker, option) and can_pair(marks, seeker, option) { options.has(option) }
    }
  }
}

// A tree's tent in an answer, or a tent's tree.
spec fn mate(trees: [Cell], tents: [Cell], cell: Cell) -> Cell {
  if trees.find(cell) is some(at) { return tents.get(at) else cell }
  if tents.find(cell) is some(at) { return trees.get(at) else cell }
  cell
}

// An answer gives each seeker a different mate, and all of those are among the options.
proof fn answer_has_enough_partners(
  marks: Marks,
  puzzle: Puzzle,
  tents: [Cell],
  seekers: [Cell],
  options: [Cell],
) {
  require marks.allow(puzzle, tents)
  require seekers.all_distinct(seeker => seeker), has_all_options(marks, seekers, options)
  claim seekers.size <= options.size

  trees = puzzle.trees

  // Mates are mutual, so no two seekers have the same one.
  prove every seeker in seekers { mate(trees, tents, mate(trees, tents, seeker)) == seeker }
  pigeonhole(seekers, seeker => mate(trees, tents, seeker), options)
}
