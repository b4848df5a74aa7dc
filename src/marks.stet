// What a solver knows about each cell so far.
import ./puzzle { Cell, Puzzle, Site }

// An open cell may yet turn out to be a tent or grass.
pub type Mark = open | tree | tent | grass

pub type Marks { pub readonly site: Site, cells: List<Mark> }

// Returns the puzzle as it's printed, with every cell open that isn't a tree.
pub fn Marks.new(puzzle: Puzzle) -> Marks {
  site = puzzle.site
  var marks = Marks { site, cells: List.filled(site.width * site.height, Mark.open) }
  for tree in puzzle.trees { marks.set(tree, :tree) }
  marks
}

// Everything outside the campsite is grass, so the edges need no rules of their own.
pub fn Marks.at(self, cell: Cell) -> Mark {
  if @site.has(cell) { @cells[@site.index(cell)] } else { :grass }
}

pub fn Marks.set(edit self, cell: Cell, mark: Mark) {
  require @site.has(cell)

  @cells[@site.index(cell)] = mark
}

pub fn Marks.may_be_tent(self, cell: Cell) -> Bool { @at(cell) is :open | :tent }

pub fn Marks.all(self, mark: Mark) -> List<Cell> { @site.cells().filter(cell => @at(cell) == mark) }
