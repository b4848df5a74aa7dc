import random
import ./camper { Skill }
import ./text_positions { draw_marks, read_position }
import ./model
import ./planting
import ./puzzle { Site }

fn deduced(drawing: [Str], reasoning: Reasoning) -> List<Text> {
  draw_marks(deduce(read_position(drawing).0, reasoning) else return [])
}

test "a count of 0 leaves a tree just one cell" {
  expect deduced([". T .  ?", ". . .  0", "0 ? ?"], :direct) == ["_ T A", "_ _ _"]
}

test "two tents in a run of three cells go at its ends" {
  expect deduced(["T . T  ?", ". . .  2", "? ? ?"], :direct) == ["T _ T", "A _ A"]
}

test "tents that can be paired in two ways are one answer" {
  ring = [". T .  2", "T . T  ?", ". T .  2", "? ? ?"]
  expect deduced(ring, :direct) == ["A T A", "T _ T", "A T A"]
  expect model.arrangements(read_position(ring).0).size == 1
}

test "a puzzle with two answers is left open" {
  twins = [". T .  1", ". . .  0", ". T .  1", "1 0 1"]
  expect deduced(twins, each(Reasoning.all)) == [". T .", "_ _ _", ". T ."]
  expect not can_solve(read_position(twins).0, :what_if)
  expect model.arrangements(read_position(twins).0).size == 2
}

test "crowding rules out a tent that would touch both of a tree's cells" {
  corner = ["T . .  ?", ". . T  ?", ". . .  ?", "? ? ?"]
  expect deduced(corner, :direct) == ["T . .", ". . T", "_ _ ."]
  expect deduced(corner, :crowding) == ["T . .", ". _ T", "_ _ ."]
}

test "a tree with no room, or a count that can't be met, is a contradiction" {
  expect not can_solve(read_position(["T T  ?", "T T  ?", "? ?"]).0, each(Reasoning.all))
  expect not can_solve(read_position(["T .  2", ". .  ?", "? ?"]).0, each(Reasoning.all))
}

// Scatters trees at random. If they have an answer, some of its counts are shown, and if they
// don't, the counts are made up.
fn random_puzzle(seed: Int) -> Puzzle {
  var rng = random.new(seed)
  site = Site { width: rng.between(2, 6), height: rng.between(2, 6) }
  trees = rng.sample(site.cells(), rng.between(0, site.cells().size / 4))
  answers = model.arrangements(Puzzle { site, trees, row_counts: [], column_counts: [] })
  tents = rng.choice(answers)?.keys() else rng.sample(site.cells(), trees.size)
  var puzzle = Puzzle.counting(site, trees, tents)
  for line in rng.sample(site.lines(), rng.between(0, site.lines().size)) {
    puzzle = puzzle.without_count(line)
  }

  puzzle
}

test "every deduction holds in every answer, and a finished puzzle has just one" {
  reasoning = each(Reasoning.all)
  var solved = 0
  for seed in 0..1500 {
    puzzle = random_puzzle(seed)
    answers = model.arrangements(puzzle)
    marks = deduce(puzzle, reasoning) else {
      expect answers.is_empty()
      continue
    }

    for tents in answers {
      expect marks.all(:tent).all(cell => tents.has(cell))
      expect not marks.all(:grass).any(cell => tents.has(cell))
    }

    if can_solve(puzzle, reasoning) {
      expect answers == [Set.of(marks.all(:tent))]
      solved += 1
    }
  }

  expect solved > 750
}

fn expect_camper_agrees(puzzle: Puzzle) {
  for (reasoning, skill) in [
    (Reasoning.direct, Skill.direct),
    (Reasoning.crowding, Skill.crowding),
    (Reasoning.what_if, Skill.what_if),
  ] {
    reached = deduce(puzzle, reasoning).map(marks => camper.Position {
      tents: Set.of(marks.all(:tent)),
      open: Set.of(marks.all(:open)),
    })

    expect reached == camper.work_out(puzzle, skill)
  }
}

test "each kind of reasoning deduces just what a camper could, among scattered trees" {
  expect_camper_agrees(random_puzzle(each(0..500)))
}

// Chains of steps are longest in a full camp with few counts, so that's where the kinds differ.
test "each kind of reasoning deduces just what a camper could, in a full camp" {
  var rng = random.new(each(0..100))
  var puzzle = planting.plant(Site { width: 7, height: 6 }, edit rng).puzzle()
  for line in rng.sample(puzzle.site.lines(), rng.between(8, 13)) {
    puzzle = puzzle.without_count(line)
  }

  expect_camper_agrees(puzzle)
}

test "what-if follows a guess through several direct steps" {
  chain = [". T . .  ?", "T . . .  ?", ". . . T  1", "1 ? ? ?"]
  expect not can_solve(read_position(chain).0, :crowding)
  expect deduced(chain, :what_if) == ["A T A _", "T _ _ _", "_ _ A T"]
}

// Puzzles like this one are rare. None turned up in 95,000 camps of up to 7 by 7.
test "what-if doesn't follow a guess by crowding, even where that would finish the puzzle" {
  (puzzle, _) = read_position([
    ". . . . . . T .  ?",
    ". . . . . T . .  ?",
    ". T . . . . . .  0",
    "T . T . . T . .  ?",
    ". . . . . . T .  ?",
    ". T . . . T . .  ?",
    ". . . . T . . T  ?",
    ". . T . . . . .  ?",
    "? ? ? ? ? ? 1 ?",
  ])

  expect model.arrangements(puzzle).size == 1
  expect not can_solve(puzzle, :what_if)
  expect_camper_agrees(puzzle)
}
