import ./camper { can_finish }
import ./model
import ./puzzle { Line }
import ./samples { made }

// The model and the camper are slow, so they need a small site.
type JudgedSide = Int where 5 <= it <= 8

fn shown_lines(puzzle: Puzzle) -> List<Line> {
  puzzle.site.lines().filter(line => puzzle.count(line) is not none)
}

test "a puzzle's key is its only answer" (
  width: JudgedSide,
  height: JudgedSide,
  grade: Grade,
  seed: u64,
) {
  edition = made(width, height, grade, seed)
  model.expect_answer(edition.puzzle, edition.answer.tents())
  expect model.arrangements(edition.puzzle) == [Set.of(edition.answer.tents())]
}

test "a tiny or narrow site has the two easier grades" {
  edition = made(each(2..5), each(2, 3, 4, 15), each(Grade.easy, Grade.medium), each(0, 1, 2))
  model.expect_answer(edition.puzzle, edition.answer.tents())
  expect model.arrangements(edition.puzzle) == [Set.of(edition.answer.tents())]
}

test "easy shows every count, and medium half of them" {
  seed = u64(each(0..10))
  easy = made(8, 8, :easy, seed).puzzle
  medium = made(8, 8, :medium, seed).puzzle
  expect shown_lines(easy).size == 16 and solver.can_solve(easy, :direct)
  expect shown_lines(medium).size == 8 and solver.can_solve(medium, :direct)
}

test "hard and expert need their reasoning, and every count that they show" {
  (grade, reasoning, simpler) = each(
    (Grade.hard, Reasoning.crowding, Reasoning.direct),
    (Grade.expert, Reasoning.what_if, Reasoning.crowding),
  )

  puzzle = made(each(6, 10), 8, grade, u64(each(0..15))).puzzle
  expect solver.can_solve(puzzle, reasoning) and not solver.can_solve(puzzle, simpler)
  for line in shown_lines(puzzle) {
    expect not solver.can_solve(puzzle.without_count(line), reasoning)
  }
}

fn needs_every_count(puzzle: Puzzle, skill: camper.Skill) -> Bool {
  shown_lines(puzzle).all(line => not can_finish(puzzle.without_count(line), skill))
}

// README.md's table of grades, as judged by a camper and not by the solver that made the puzzle.
fn expect_grade(puzzle: Puzzle, grade: Grade) {
  lines = puzzle.site.width + puzzle.site.height
  hidden = lines - shown_lines(puzzle).size
  match grade {
    :easy => expect hidden == 0 and can_finish(puzzle, :direct)
    :medium => {
      expect can_finish(puzzle, :direct)
      expect hidden == lines / 2 or (hidden < lines / 2 and needs_every_count(puzzle, :direct))
    }
    :hard => {
      expect can_finish(puzzle, :crowding) and not can_finish(puzzle, :direct)
      expect needs_every_count(puzzle, :crowding)
    }
    :expert => {
      expect can_finish(puzzle, :what_if) and not can_finish(puzzle, :crowding)
      expect needs_every_count(puzzle, :what_if)
    }
  }
}

test "a camper finds each puzzle just as hard as its grade says" (
  width: JudgedSide,
  height: JudgedSide,
  grade: Grade,
  seed: u64,
) {
  set_time_limit(120s)
  expect_grade(made(width, height, grade, seed).puzzle, grade)
}

test "the grades mean the same on a tiny or narrow site" {
  (width, height) = each((3, 3), (4, 3), (2, 7), (15, 2))
  grade = each(Grade.all)
  expect_grade(made(width, height, grade, u64(each(0..5))).puzzle, grade)
}

test "medium stops short of half when no more counts can go" {
  puzzle = made(8, 8, :medium, 23).puzzle
  expect shown_lines(puzzle).size > 8
  expect_grade(puzzle, :medium)
}

test "harder grades show fewer counts on the whole" {
  totals = Grade.all.map(grade => {
    List.filled_by(30, seed => shown_lines(made(10, 10, grade, u64(seed)).puzzle).size).sum()
  })

  expect totals[0] > totals[1] > totals[2] > totals[3]
}

test "a site that's too small for a grade gets no puzzle, and not an easier one" {
  site = Site { width: 2, height: 2 }
  expect make(Recipe { site, grade: each(Grade.hard, Grade.expert), seed: 1 }) is none
}

test "a recipe always makes the same puzzle, and another seed or grade makes another camp" {
  expect made(8, 8, :hard, 1).puzzle == made(8, 8, :hard, 1).puzzle
  expect made(8, 8, :hard, 1).puzzle.trees != made(8, 8, :hard, 2).puzzle.trees
  expect made(8, 8, :easy, 1).puzzle.trees != made(8, 8, :medium, 1).puzzle.trees
}

fn zero_lines(puzzle: Puzzle) -> List<Line> {
  puzzle.site.lines().filter(line => puzzle.count(line) == 0)
}

fn with_every_zero_erased(usual: Puzzle) -> Puzzle {
  var puzzle = usual
  for edit count in puzzle.row_counts {
    if count == 0 { count = none }
  }

  for edit count in puzzle.column_counts {
    if count == 0 { count = none }
  }

  puzzle
}

fn made_without_zeros(usual: Edition) -> Edition {
  make_with_or_without_zeros(usual.recipe, no_zeros: true) else panic("no puzzle was made")
}

table skill_for(grade: Grade) -> camper.Skill {
  :easy or :medium => :direct
  :hard            => :crowding
  :expert          => :what_if
}

fn expect_only_needed_zeros(usual: Edition) {
  edition = made_without_zeros(usual)
  (puzzle, skill) = (edition.puzzle, skill_for(usual.recipe.grade))
  expect edition.answer.pitches == usual.answer.pitches
  expect with_every_zero_erased(puzzle) == with_every_zero_erased(usual.puzzle)
  expect model.arrangements(puzzle) == [Set.of(edition.answer.tents())]
  expect can_finish(puzzle, skill)
  for line in zero_lines(puzzle) {
    expect usual.puzzle.count(line) == 0 and not can_finish(puzzle.without_count(line), skill)
  }
}

test "a 0 is left out unless a camper needs it, and nothing else changes" (
  width: JudgedSide,
  height: JudgedSide,
  grade: Grade,
  seed: u64,
) {
  set_time_limit(120s)
  expect_only_needed_zeros(made(width, height, grade, seed))
}

test "a tiny or narrow site, which has many zeros, keeps only those that a camper needs" {
  (width, height) = each((3, 3), (4, 3), (2, 7), (15, 2))
  expect_only_needed_zeros(made(width, height, each(Grade.all), u64(each(0..10))))
}

test "a 0 stays if there would be a second answer without it" {
  (grade, seed) = each((Grade.medium, 2), (Grade.hard, 3), (Grade.expert, 0))
  usual = made(6, 6, grade, u64(seed))
  expect model.arrangements(with_every_zero_erased(usual.puzzle)).size > 1
  expect_only_needed_zeros(usual)
}

test "a 0 stays if an easy puzzle wouldn't be easy without it" {
  usual = made(6, 6, :easy, 15)
  bare = with_every_zero_erased(usual.puzzle)
  expect model.arrangements(bare).size == 1 and not can_finish(bare, :direct)
  expect_only_needed_zeros(usual)
}
