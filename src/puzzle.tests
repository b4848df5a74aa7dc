test "sides and surroundings list just the cells that are beside a cell, and that touch it" {
  center = Cell { row: 5, column: 9 }
  other = center.moved(each(-3..4), each(-3..4))
  expect center.sides().has(other) == center.is_beside(other)
  expect center.surroundings().has(other) == (center.touches(other) and other != center)
}

test "each cell of a site is on one row and one column" {
  site = Site { width: 3, height: 2 }
  expect Set.of(site.cells()).size == 6
  for cell in site.cells() {
    expect site.has(cell)
    expect site.lines().filter(line => line.has(cell))
      == [Line.row(cell.row), Line.column(cell.column)]
  }
}
