// Makes a puzzle of a given grade, by planting a camp and erasing its counts.
import random { Rng }
import ./planting { Camp }
import ./puzzle { Puzzle, Site }
import ./rules {
  has_at_most_one_arrangement, hidden_counts, is_answer, lacks_only_zeros, margins_fit,
  shows_no_zero,
}
import ./solver { Reasoning, can_solve }

// A large site rarely needs a second camp, but a tiny one may have no puzzle of a hard grade at
// all.
const max_camps = 2000

// The most counts that a grade erases.
pub type Erasure = nothing | half | all_it_can

pub table Grade | reasoning: Reasoning | erasure: Erasure {
  easy          | :direct              | :nothing
  medium        | :direct              | :half
  hard          | :crowding            | :all_it_can
  expert        | :what_if             | :all_it_can
}

// These settle which puzzle is made.
pub data Recipe { site: Site, grade: Grade, seed: u64 }

pub fn Recipe.caption(self) -> Text {
  "{@site.width} by {@site.height}, {@grade.name}, no. {@seed}"
}

pub data Edition { recipe: Recipe, puzzle: Puzzle, answer: Camp }

// An edition without its answer. What's drawn from just this can't give the answer away.
pub data Unsolved { recipe: Recipe, puzzle: Puzzle }

pub fn Edition.unsolved(self) -> Unsolved { Unsolved { recipe: @recipe, puzzle: @puzzle } }

// Returns none if no camp that it tried was hard enough for the grade.
pub fn make(recipe: Recipe) -> Edition? {
  claim if result is some(edition) {
    edition.recipe == recipe
      and edition.puzzle.site == recipe.site
      and edition.puzzle.trees == edition.answer.pitches.map(pitch => pitch.tree)
      and is_answer(edition.puzzle, edition.answer.tents())
  }

  claim if result is some(edition) { has_at_most_one_arrangement(edition.puzzle) }

  // README.md's table of grades. This doesn't read Grade's columns, so that it checks them too.
  claim if result is some(edition) {
    puzzle = edition.puzzle
    margins_fit(puzzle) and match recipe.grade {
      :easy => can_solve(puzzle, :direct) and hidden_counts(puzzle) == 0
      :medium => can_solve(puzzle, :direct)
        and 2 * hidden_counts(puzzle) <= recipe.site.width + recipe.site.height
      :hard => can_solve(puzzle, :crowding) and not can_solve(puzzle, :direct)
      :expert => (can_solve(puzzle, :what_if) or can_solve(puzzle, :direct))
        and not can_solve(puzzle, :crowding)
    }
  }

  // Each grade has its own stream, so that one grade's key doesn't give away another's.
  var rng = random.stream(recipe.seed, Int(recipe.grade))
  for _ in 0..max_camps {
    answer = planting.plant(recipe.site, edit rng)
    puzzle = erase_counts(answer.puzzle(), recipe.grade, edit rng)
    if is_hard_enough(puzzle, recipe.grade) { return Edition { recipe, puzzle, answer } }
  }

  none
}

// Zeros go only once the edition is made, so they can't change which camp it has.
pub fn make_with_or_without_zeros(recipe: Recipe, no_zeros: Bool) -> Edition? {
  claim if not no_zeros { result == make(recipe) }
  claim (result is none) == (make(recipe) is none)
  claim if result is some(edition) and make(recipe) is some(made) {
    edition.recipe == recipe
      and edition.answer == made.answer
      and lacks_only_zeros(edition.puzzle, made.puzzle)
      and (if recipe.grade is :hard | :expert { edition.puzzle == made.puzzle })
  }

  // Whatever is left out, the key is the only answer, and an easier grade needs no more reasoning.
  claim if result is some(edition) {
    is_answer(edition.puzzle, edition.answer.tents())
      and has_at_most_one_arrangement(edition.puzzle)
      and (if recipe.grade is :easy | :medium { can_solve(edition.puzzle, :direct) })
  }

  // No 0 is shown if they can all go.
  claim if no_zeros
      and recipe.grade is :easy | :medium
      and make(recipe) is some(made)
      and can_solve(made.puzzle.without_zeros(), :direct) {
    result is some(edition) and shows_no_zero(edition.puzzle)
  }

  usual = try make(recipe)
  if not no_zeros { return usual }
  Edition { ..usual, puzzle: erase_zeros(usual.puzzle, recipe.grade) }
}

// Keeps each 0 that the grade's reasoning can't do without. A blank may stand for any number, so
// erasing such a 0 would leave a camper stuck, or with a second answer.
fn erase_zeros(usual: Puzzle, grade: Grade) -> Puzzle {
  claim result == usual or can_solve(result, grade.reasoning)

  // These grades have no count left to spare.
  if grade.erasure == :all_it_can { return usual }

  bare = usual.without_zeros()
  if can_solve(bare, grade.reasoning) { return bare }

  var puzzle = usual
  for line in usual.site.lines() {
    if usual.count(line) != 0 { continue }
    harder = puzzle.without_count(line)
    if can_solve(harder, grade.reasoning) { puzzle = harder }
  }

  puzzle
}

// Erases counts in a random order, and keeps each that the grade's reasoning can't do without.
// One pass is enough, since erasing more never makes a count less necessary.
fn erase_counts(whole: Puzzle, grade: Grade, edit rng: Rng) -> Puzzle {
  claim is_erased_from(result, whole)
  claim if has_at_most_one_arrangement(whole) { has_at_most_one_arrangement(result) }
  claim result == whole or can_solve(result, grade.reasoning)
  claim if grade.erasure == :nothing { result == whole }
  claim if grade.erasure == :half {
    2 * (hidden_counts(result) - hidden_counts(whole)) <= whole.site.width + whole.site.height
  }

  var puzzle = whole, lines = whole.site.lines()
  rng.shuffle(edit lines)
  var allowance = match grade.erasure {
    :nothing => 0
    :half => lines.size / 2
    :all_it_can => lines.size
  }

  spec most = allowance
  for line in lines {
    invariant allowance >= 0 and hidden_counts(puzzle) + allowance <= hidden_counts(whole) + most

    if allowance == 0 { break }
    harder = puzzle.without_count(line)
    if can_solve(harder, grade.reasoning) {
      puzzle = harder
      allowance -= 1
    }
  }

  puzzle
}

spec fn is_erased_from(puzzle: Puzzle, whole: Puzzle) -> Bool {
  puzzle.site == whole.site
    and puzzle.trees == whole.trees
    and keeps_some(puzzle.row_counts, whole.row_counts)
    and keeps_some(puzzle.column_counts, whole.column_counts)
}

spec fn keeps_some(counts: [Int?], whole: [Int?]) -> Bool {
  counts.size == whole.size and every at, count in counts { count is none or count == whole[at] }
}

// A puzzle has to need its grade's reasoning, and not just allow it.
fn is_hard_enough(puzzle: Puzzle, grade: Grade) -> Bool {
  claim if result and grade == :hard { not can_solve(puzzle, :direct) }
  claim if result and grade == :expert { not can_solve(puzzle, :crowding) }

  simpler = grade.reasoning.simpler else return true
  not can_solve(puzzle, simpler)
}
