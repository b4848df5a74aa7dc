import ./puzzle { Site }

const trees = [Cell { row: 0, column: 1 }, Cell { row: 1, column: 2 }]
const tents = [Cell { row: 0, column: 0 }, Cell { row: 2, column: 2 }]

test "a puzzle shows its trees and counts, and no tents" {
  expect draw(Puzzle.counting(Site { width: 4, height: 3 }, trees, tents)) == """
    . T . .  1
    . . T .  0
    . . . .  1
    1 0 1 0

    """
}

test "an erased count is blank, and an answer shows the tents" {
  whole = Puzzle.counting(Site { width: 4, height: 3 }, trees, tents)
  expect draw(whole.without_count(:row(0)).without_count(:column(1)), tents) == """
    A T . .
    . . T .  0
    . . A .  1
    1   1 0

    """
}

test "the columns widen for a count of two digits" {
  tall = Puzzle.counting(
    Site { width: 2, height: 20 },
    List.filled_by(10, n => Cell { row: 2 * n, column: 0 }),
    List.filled_by(10, n => Cell { row: 2 * n, column: 1 }),
  )

  expect draw(tall).starts_with(" T  .  1\n") and draw(tall).ends_with("\n 0 10\n")
}
