// Plants an answer: tents, each with a tree of its own.
import random { Rng }
import ./puzzle { Cell, Puzzle, Site }
import ./rules {
  are_apart, are_beside, has_at_most_one_arrangement, hidden_counts, is_answer, is_on, margins_fit,
}
import ./solver

// The customary density for this puzzle, which is about as many tents as fit at random.
const cells_per_tent = 5

// How far from an undecided cell the tents are pulled up and pitched again.
const repair_reach = 2

// A tent and its tree, which the key ties with a rope.
pub data Pitch { tree: Cell, tent: Cell }

pub type Camp { pub readonly site: Site, pub readonly pitches: List<Pitch> = [] }
  claim every pitch in @pitches {
    is_on(@site, pitch.tree) and is_on(@site, pitch.tent) and are_beside(pitch.tree, pitch.tent)
  }
  claim every i, a in @pitches {
    every j, b in @pitches {
      if i != j {
        a.tree != b.tree and a.tent != b.tree and are_apart(a.tent, b.tent)
      }
    }
  }

pub fn Camp.tents(self) -> List<Cell> { @pitches.map(pitch => pitch.tent) }

// The puzzle with all of its counts.
pub fn Camp.puzzle(self) -> Puzzle {
  claim result.site == @site and result.trees == @pitches.map(pitch => pitch.tree)
  claim is_answer(result, @tents())
  claim margins_fit(result) and hidden_counts(result) == 0

  Puzzle.counting(@site, @pitches.map(pitch => pitch.tree), @tents())
}

// Returns a camp that direct reasoning can solve from all of its counts.
//
// Few large random camps can be solved, so this repairs one where the solver gets stuck.
pub fn plant(site: Site, edit rng: Rng) -> Camp {
  claim result.site == site
  claim has_at_most_one_arrangement(result.puzzle())
  claim solver.can_solve(result.puzzle(), :direct)

  var camp = Camp { site }
  camp.fill(site.cells(), edit rng)
  var undecided = camp.undecided_cells(), failures = 0
  loop {
    invariant if undecided.is_empty() { solver.can_solve(camp.puzzle(), :direct) }

    center = rng.choice(undecided) else return camp
    replanted = camp.replanted_around(center, edit rng)
    still_undecided = replanted.undecided_cells()
    is_no_worse =
      still_undecided.size <= undecided.size and replanted.pitches.size >= camp.pitches.size

    // Taking a worse camp now and then is the way out of a dead end.
    if is_no_worse or failures >= site.width * site.height {
      camp = replanted
      undecided = still_undecided
      failures = 0
    } else {
      failures += 1
    }
  }
}

fn Camp.undecided_cells(self) -> List<Cell> {
  claim if result.is_empty() { has_at_most_one_arrangement(@puzzle()) }
  claim if result.is_empty() { solver.can_solve(@puzzle(), :direct) }

  marks = solver.deduce(@puzzle(), :direct) else panic("a planted camp has an answer")
  marks.all(:open)
}

fn Camp.replanted_around(self, center: Cell, edit rng: Rng) -> Camp {
  var camp = Camp {
    site: @site,
    pitches: @pitches.filter(pitch => not is_near(pitch.tent, center)),
  }

  camp.fill(@site.cells().filter(cell => is_near(cell, center)), edit rng)
  camp
}

fn is_near(cell: Cell, center: Cell) -> Bool {
  (cell.row - center.row).abs() <= repair_reach
    and (cell.column - center.column).abs() <= repair_reach
}

// Pitches tents on these cells in a random order, until the camp is full or no more fit.
fn Camp.fill(edit self, take cells: List<Cell>, edit rng: Rng) {
  wanted = (@site.width * @site.height).ceil_div(cells_per_tent)
  rng.shuffle(edit cells)
  for tent in cells {
    if @pitches.size >= wanted { return }
    var sides = tent.sides()
    rng.shuffle(edit sides)
    for tree in sides { @add_if_fits(Pitch { tree, tent }) }
  }
}

fn Camp.add_if_fits(edit self, pitch: Pitch) {
  if is_on_site(@site, pitch) and @pitches.all(other => keep_apart(pitch, other)) {
    @pitches.push(pitch)
  }
}

fn is_on_site(site: Site, pitch: Pitch) -> Bool {
  site.has(pitch.tree) and site.has(pitch.tent) and pitch.tent.is_beside(pitch.tree)
}

fn keep_apart(a: Pitch, b: Pitch) -> Bool {
  not a.tent.touches(b.tent) and a.tree != b.tree and a.tree != b.tent and a.tent != b.tree
}
