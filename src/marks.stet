// What a solver knows about each cell so far.
import ./puzzle { Cell, Puzzle, Site }
import ./rules { is_answer }

// An open cell may yet turn out to be a tent or grass.
pub type Mark = open | tree | tent | grass

pub type Marks { pub readonly site: Site, cells: List<Mark> }
  claim @cells.size == @site.width * @site.height

// Whether these tents answer the puzzle, and agree with every mark. A deduction is sound if the
// marks still allow each answer that they allowed before it.
pub spec fn Marks.allow(self, puzzle: Puzzle, tents: [Cell]) -> Bool {
  @site == puzzle.site and is_answer(puzzle, tents) and every cell: Cell {
    (@at(cell) == :tree) == puzzle.trees.has(cell)
      and (if @at(cell) == :tent { tents.has(cell) })
      and (if @at(cell) == :grass { not tents.has(cell) })
  }
}

// Returns the puzzle as it's printed, with every cell open that isn't a tree.
pub fn Marks.new(puzzle: Puzzle) -> Marks {
  claim result.site == puzzle.site
  claim every tents: List<Cell> {
    if is_answer(puzzle, tents) { result.allow(puzzle, tents) }
  }

  site = puzzle.site
  var marks = Marks { site, cells: List.filled(site.width * site.height, Mark.open) }
  for at, tree in puzzle.trees {
    invariant every cell: Cell {
      marks.at(cell)
        == if puzzle.trees[..at].has(cell) {
          Mark.tree
        } else if site.has(cell) {
          Mark.open
        } else {
          Mark.grass
        }
    }

    marks.set(tree, :tree)
  }

  marks
}

// Everything outside the campsite is grass, so the edges need no rules of their own.
pub fn Marks.at(self, cell: Cell) -> Mark {
  if @site.has(cell) { @cells[@site.index(cell)] } else { :grass }
}

pub fn Marks.set(edit self, cell: Cell, mark: Mark) {
  require @site.has(cell)
  claim @site == old @site
  claim every other: Cell {
    @at(other) == if other == cell { mark } else { (old self).at(other) }
  }

  @cells[@site.index(cell)] = mark
}

pub fn Marks.may_be_tent(self, cell: Cell) -> Bool { @at(cell) is :open | :tent }

pub fn Marks.all(self, mark: Mark) -> List<Cell> {
  claim every cell: Cell { result.has(cell) == (@site.has(cell) and @at(cell) == mark) }

  @site.cells().filter(cell => @at(cell) == mark)
}
