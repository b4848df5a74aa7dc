// What --no-zeros leaves out, and which number it uses.
import server/scenarios { CommandResult, run_command }
import ../main {
  easy_no_42, expect_bad_option, file_and_folder_count, hard_no_7, saved_files, with_tool,
}
import ../maker { Grade }
import ../plain_text
import ../svg_reading { figures_of, read_puzzle }

test "zeros are shown without --no-zeros" with scenarios {
  with_tool(() => {
    expect run_command("--width 6 --height 6 --grade easy --seed 42")
      == CommandResult { stdout: easy_no_42 }
  })
}

test "the help lists --no-zeros, which takes no value" with scenarios {
  with_tool(() => {
    expect run_command("--help").stdout.contains("\n  --no-zeros  ")
    expect_bad_option("--no-zeros=yes --out sheets", "--no-zeros doesn't take a value")
  })
}

test "--no-zeros blanks the zeros of rows and columns" with scenarios {
  stdout = """
    6 by 6, easy, no. 42

    . . T . . T  2
    T . . . . .  1
    . T T . T .  1
    . . . . . .  2
    . . . . T .
    . T . . . .  2
    2   3   3

    """
  file = "sheets/tents-6x6-easy-42-no-zeros"
  with_tool(() => {
    expect run_command("--width 6 --height 6 --grade easy --seed 42 --no-zeros --out sheets")
      == CommandResult { stdout, stderr: "saved {file}-key.svg\nsaved {file}.svg\n" }
  })
}

test "--no-zeros blanks them in the answer too, and medium may then hide over half" with scenarios {
  stdout = """
    8 by 8, medium, no. 1

    . T . . . . . .  2
    . . . T . . . .
    . . T . . . . T  2
    T . . . . T T .
    . T . . . . . .
    . . . . T . . .
    T . T . . . . T  1
    . . . T . . . .
    4   2       3

    Answer

    A T . A . . . .  2
    . . . T . . . .
    A . T . . . A T  2
    T . A . A T T .
    A T . . . . A .
    . . . A T . . .
    T . T . . . A T  1
    A . A T A . . .
    4   2       3

    """
  with_tool(() => {
    expect run_command("--width 8 --height 8 --grade medium --seed 1 --no-zeros --answer")
      == CommandResult { stdout }
  })
}

test "a puzzle with no 0 prints as usual, but its files are named for --no-zeros" with scenarios {
  stdout = """
    8 by 8, hard, no. 3

    T . . . . . . T
    . . . . T . . .
    . . . . . . . T
    . . . . . . . .
    T . . . T . . .  1
    . . . . . . . T
    . . T . T . . .
    . T . T . T . .
      1     3   4

    """
  file = "sheets/tents-8x8-hard-3-no-zeros"
  with_tool(() => {
    expect run_command("--width 8 --height 8 --grade hard --seed 3 --no-zeros --out sheets")
      == CommandResult { stdout, stderr: "saved {file}-key.svg\nsaved {file}.svg\n" }
  })
}

test "--no-zeros keeps a count of 10" with scenarios {
  stdout = """
    3 by 26, easy, no. 184

     .  .  T  1
     .  .  T
     .  T  .  2
     .  .  T
     .  .  .  1
     .  .  T  1
     T  .  .  1
     .  .  .  1
     T  T  .
     .  .  .  1
     .  .  .
     .  .  .  1
     .  T  .
     .  .  T  1
     .  .  .
     T  .  .  1
     .  .  .
     .  .  T  1
     .  .  .
     T  .  .  1
     .  .  .
     .  .  T  1
     .  T  .
     .  .  .  1
     .  T  .
     .  .  .  1
     3 10  3

    """
  with_tool(() => {
    expect run_command("--width 3 --height 26 --grade easy --seed 184 --no-zeros")
      == CommandResult { stdout }
  })
}

test "--no-zeros goes for every puzzle on a page" with scenarios {
  stdout = """
    6 by 6, easy, no. 1

    . . . . T .  2
    . . . T T .  1
    T . . . . .  1
    . . . . . .  1
    T . T T . .  1
    . T . . . .  2
    2   2 1 2 1

    6 by 6, medium, no. 4

    . T . . . T
    . . . . . .  1
    . . . T . .
    T . . . T .
    T . . . . .
    . . . T . .
    1   1   3

    8 by 8, expert, no. 2

    . . T . T . T .
    . T . . . T . .
    . . . . . T . .  2
    . . . . . . T .
    . . T . . . . .
    . . . . . . . .
    T . . T . . T T  1
    . T . . . . . .  3
    2   1       1

    Page: 210 by 297 mm, cells 13 mm

    """
  extras = "--also 6x6-medium-4 --also 8x8-expert-2"
  file = "sheets/tents-page-210x297-6x6-easy-1+6x6-medium-4+8x8-expert-2-no-zeros"
  with_tool(() => {
    expect run_command(
      "--paper a4 --width 6 --height 6 --grade easy --seed 1 {extras} --no-zeros --out sheets"
    ) == CommandResult { stdout, stderr: "saved \"{file}-key.svg\"\nsaved \"{file}.svg\"\n" }
  })
}

fn all_but_zeros(svg: Str) -> Text {
  svg.lines().filter(line => not line.ends_with(">0</text>")).join("\n")
}

test "--no-zeros saves the counts that it prints, and changes nothing else in any file"
    with scenarios {
  // Easy no. 42 loses all its zeros, but easy no. 15 and medium no. 13 only some.
  paper = each("", "--paper a4 --also 6x6-easy-15 --also 6x6-easy-42")
  arguments = "--width 6 --grade {each(Grade.all).name} --seed 13 {paper} --out maps"
  with_tool(() => {
    usual = run_command(arguments)
    usual_files = saved_files(usual)
    result = run_command("{arguments} --no-zeros")
    expect saved_files(usual) == usual_files and saved_files(result).size == 2
    for which, svg in saved_files(result) {
      expect all_but_zeros(svg) == all_but_zeros(usual_files[which])
      figures = if paper.is_empty() { [svg] } else { figures_of(svg) }
      printouts = result.stdout.split_text("\n\n").filter(part => part.contains("T"))
      expect figures.map(figure => "{plain_text.draw(read_puzzle(figure)).trim_end()}")
        == printouts.map(part => "{part.trim_end()}")
    }
  })
}

fn kept_zeros_notice(label: Str) -> Text {
  "tents: {label} keeps each 0 that's needed to solve it at its grade. For a puzzle with no 0, try another number.\n"
}

test "a puzzle that needs one of its two zeros keeps it, and says so" with scenarios {
  stdout = """
    6 by 6, medium, no. 13

    T . . T T .
    . . . . . T  2
    . . . . . .  1
    . . . . T .  1
    T . T . . .
    . . . . . T
    2       0

    """
  with_tool(() => {
    expect run_command("--width 6 --grade medium --seed 13 --no-zeros")
      == CommandResult { stdout, stderr: kept_zeros_notice("6x6-medium-13") }
  })
}

test "a page names just those of its puzzles that keep a 0" with scenarios {
  puzzles = "--width 6 --grade easy --seed 15 --also 6x6-easy-42 --also 6x6-hard-3"
  with_tool(() => {
    result = run_command("--paper a4 {puzzles} --no-zeros")
    expect result.exit_code == 0
    expect result.stderr == kept_zeros_notice("6x6-easy-15") + kept_zeros_notice("6x6-hard-3")
  })
}

test "a page of six puzzles may have the same one twice, and one that keeps a 0" with scenarios {
  stdout = """
    5 by 5, easy, no. 1

    T . . . .  1
    . T . . T  2
    . . . . .
    . . . . T  2
    T . . . .
    2   1 1 1

    6 by 6, easy, no. 15

    . . . . . .  2
    T . . T . T  0
    . . . . . .  2
    . . T . . T  1
    T . . . T .  1
    . T . . . .  2
    2 1 1 1   3

    6 by 4, medium, no. 7

    . T . . . .
    T . . . . .
    . T . . . .
    . . T . . T  1
    2   2   1

    4 by 6, hard, no. 2

    . . . .
    . T . .
    . . . T
    . T . .
    T . . .  0
    . . T .
      2 1

    7 by 5, expert, no. 9

    . . . . . T .
    T T . . . . .
    T . . . . . T
    . . . . . . .  2
    . . T . . . T
              1

    5 by 5, easy, no. 1

    T . . . .  1
    . T . . T  2
    . . . . .
    . . . . T  2
    T . . . .
    2   1 1 1

    Page: 297 by 210 mm, cells 9 mm

    """
  first = "--paper 297x210 --width 5 --grade easy --seed 1"
  extras = "--also 6x6-easy-15 --also 6x4-medium-7 --also 4x6-hard-2 --also 7x5-expert-9"
  stderr = kept_zeros_notice("6x6-easy-15") + kept_zeros_notice("4x6-hard-2")
  with_tool(() => {
    expect run_command("{first} {extras} --also 5x5-easy-1 --no-zeros")
      == CommandResult { stdout, stderr }
    expect_bad_option(
      "{first} {extras} --also 5x5-easy-1 --also 4x4-easy-1",
      "--also can be given up to five times",
    )
  })
}

test "plain --no-zeros picks a puzzle that has no 0" with scenarios {
  with_tool(() => {
    for _ in 0..20 {
      result = run_command("--no-zeros")
      expect result.exit_code == 0 and result.stderr == ""
      expect not result.stdout.lines()[1..].any(line => line.words().has("0"))
    }
  })
}

// Gives a command these as its random numbers. It has to ask for them all, and no more.
fn run_with_random_seeds(seeds: [Int], arguments: Str) -> CommandResult {
  drawn_before = Random.below.calls.size
  for seed in seeds { Random.below.answer_next(seed) }
  result = run_command(arguments)
  expect Random.below.calls.size - drawn_before == seeds.size
  result
}

// At 6 by 6, medium, each of these keeps a 0, and no. 4 doesn't.
const seeds_with_zero = [2, 3, 6, 8, 9, 13, 15, 18, 25, 31, 35, 39, 40, 44, 46, 49, 55, 56, 57, 59]

test "--no-zeros acts as if given the first of 20 numbers that keeps no 0, or else the last"
    with scenarios {
  misses = each(0, 1, 2, 19, 20)
  seeds = (seeds_with_zero[..misses] + [4]).first_items(20)
  used = seeds[seeds.size - 1]
  (puzzles, before_number) = each(
    ("--width 6 --grade medium", " --seed "),
    ("--paper a4 --width 6 --grade medium", " --seed "),
    ("--paper a4 --seed 3 --also 6x6-medium", "-"),
  )

  arguments = "--no-zeros --answer --out sheets {puzzles}"
  with_tool(() => {
    count_before = file_and_folder_count()
    result = run_with_random_seeds(seeds, arguments)
    files = saved_files(result)
    expect result.stderr.count(" keeps each 0 ") == if misses == 20 { 1 } else { 0 }
    expect run_with_random_seeds([], "{arguments}{before_number}{used}") == result
    expect saved_files(result) == files and file_and_folder_count() == count_before + 3
  })
}

test "each puzzle on a page has 20 tries of its own" with scenarios {
  first = "--paper a4 --no-zeros --width 6 --grade medium"
  with_tool(() => {
    seeds = seeds_with_zero[..19] + [4] + seeds_with_zero[..19] + [5]
    expect run_with_random_seeds(seeds, "{first} --also 6x6-medium")
      == run_command("{first} --seed 4 --also 6x6-medium-5")
  })
}

test "no second number is tried without --no-zeros, or after one that gives no puzzle"
    with scenarios {
  with_tool(() => {
    expect run_with_random_seeds([7], "--width 6 --height 5") == CommandResult { stdout: hard_no_7 }
    expect run_with_random_seeds([7], "--width 2 --no-zeros").exit_code == 1
  })
}

test "a number that's given is never changed, though it keeps a 0" with scenarios {
  stdout = """
    6 by 6, medium, no. 2

    T . . . . .
    . . . T T T
    . T . . . .  2
    . T . . . .  0
    . . . . . .  2
    . . T . . T
    1 1       2

    """
  with_tool(() => {
    expect run_with_random_seeds([], "--width 6 --grade medium --seed 2 --no-zeros")
      == CommandResult { stdout, stderr: kept_zeros_notice("6x6-medium-2") }
  })
}
