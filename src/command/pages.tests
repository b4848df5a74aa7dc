// Putting puzzles on a page, with --paper and --also.
import server/scenarios { CommandResult, read_file, run_command, write_file }
import ../main { easy_no_42, expect_bad_option, expect_failure, saved_files, with_tool }
import ../svg_reading { figures_of, pictured, read_puzzle, words_of }

test "--paper shrinks the cells of a wide puzzle to fit" with scenarios {
  stdout = """
    16 by 16, hard, no. 1

    . . . . . . . . . . . . . . . .
    T . . . T . T . . T . . T . T .  2
    . T . T . . . . . T . . . . T .
    . . . . . . T . . . . . . . . .
    T . . . . . . . . . . T T . . .
    . . . T . T . T . . . T . . . .
    . . . . . . T T . . . . . . . .
    . T . . . . . . T . . . . . T .
    T T . . . . T . . . . T . . T .  3
    . . T . . T . T . . . T . . . .
    . . . . . . . . . . . . . T . .
    . . . . . . . . . . . T . T . .  4
    T . T . . . . . . . . . T . . .  2
    . T T . T . . . T . . . . . T .
    T . . . . . . . . . . . T . . T
    . T . . T . . . T . T . . . . .  4
      2     0       2     2   0   1

    Page: 216 by 279 mm, cells 11 mm

    """
  with_tool(() => {
    expect run_command("--paper letter --width 16 --height 16 --grade hard --seed 1")
      == CommandResult { stdout }
  })
}

test "a page holds puzzles for children and adults together" with scenarios {
  stdout = """
    {easy_no_42}
    8 by 8, hard, no. 7

    T . . . . . . T
    . . . . . . . T
    T . T . . . . .
    . . . . T T . T  0
    . . . . . . . .
    . . . . . . . T
    . T . T . . . .  1
    T . . . T . . .

    12 by 12, expert, no. 3

    T . . . . . . . . . . .  3
    . T . . T . T . . . T .  3
    . . . . . . . T T . . T
    . T . . . . . . . . . .
    T . . T . . . . T . . .  3
    T . . . . . . . . T T .
    . . . T . . . . . . . .  2
    . . . . . T . . T . T .  3
    . . . . T . . T . . . .
    T . . T . . . . . T . .
    . . . . . . . T . T . .  3
    T . T . . T . . . . . .
                          3

    Page: 210 by 297 mm, cells 9 mm

    """
  puzzles = "--width 6 --height 6 --grade easy --seed 42 --also 8x8-hard-7 --also 12x12-expert-3"
  file = "sheets/tents-page-210x297-6x6-easy-42+8x8-hard-7+12x12-expert-3"
  with_tool(() => {
    expect run_command("--paper a4 {puzzles} --name \"Tom & Zoë's <Pine> Hollow\" --out sheets")
      == CommandResult { stdout, stderr: "saved \"{file}-key.svg\"\nsaved \"{file}.svg\"\n" }
    for ending in [".svg", "-key.svg"] {
      svg = read_file("{file}{ending}") else panic("no page")
      expect words_of(svg, "name") == ["Tom &amp; Zoë&#39;s &lt;Pine&gt; Hollow"]
    }
  })
}

test "--answer follows each puzzle of a page with its answer" with scenarios {
  stdout = """
    5 by 5, easy, no. 1

    T . . . .  1
    . T . . T  2
    . . . . .  0
    . . . . T  2
    T . . . .  0
    2 0 1 1 1

    Answer

    T . . . A  1
    A T A . T  2
    . . . . .  0
    A . . A T  2
    T . . . .  0
    2 0 1 1 1

    5 by 5, hard, no. 3

    . T . . .
    T . . . .
    . . . . .  0
    . . . T .
    . T . . T


    Answer

    A T A . .
    T . . . .
    . . . . .  0
    . . A T A
    A T . . T

    5 by 5, medium, no. 1

    . . . T .
    . T . . .
    T . T . .  0
    . . . . .  1
    . . . T .
    2   1   2

    Answer

    . . . T A
    A T A . .
    T . T . .  0
    A . . . .  1
    . . . T A
    2   1   2

    5 by 5, expert, no. 1

    . . . . .
    T . . . T  1
    . . . . .
    . . . T .
    . T . T .
    1   1 1

    Answer

    . . . . A
    T A . . T  1
    . . . A .
    . . . T .
    A T A T .
    1   1 1

    Page: 148 by 210 mm, cells 10 mm

    """
  extras = "--also 5x5-hard-3 --also 5x5-medium-1 --also 5x5-expert-1"
  arguments = "--paper a5 --width 5 --height 5 --grade easy --seed 1 {extras} --answer"
  with_tool(() => {
    result = run_command("{arguments} --name {"W".repeat(40)} --out sheets")
    expect result.exit_code == 0 and result.stdout == stdout
  })
}

test "a page that fits with cells of 7 mm is made, though it wouldn't with 6" with scenarios {
  stdout = """
    8 by 4, easy, no. 1

    T . . T . . . .  2
    . . T . . T . .  2
    . . . . . . . .  0
    . T T . . . T .  3
    2 0 1 1 1 1 1 0

    7 by 9, medium, no. 2

    . . . . . T .
    . T . T . . .  0
    . . T . . . .  1
    . . . . . . T
    T . . T . . T
    . T . T . . .  2
    . . . . . . .
    . . T . . T .  1
    . . . T . . .  2
        2 3     3

    5 by 11, hard, no. 3

    . T T . .
    . . . T .
    . . . . .
    . T . T .
    . . . . .
    . . . . .
    T . . . T  1
    . T . . T
    . . . . .
    T . . . .
    . . . . T
    3 2   2 3

    Page: 148 by 210 mm, cells 7 mm

    """
  puzzles = "--width 8 --height 4 --grade easy --seed 1 --also 7x9-medium-2 --also 5x11-hard-3"
  with_tool(() => {
    expect run_command("--paper 148x210 {puzzles}") == CommandResult { stdout }
  })
}

fn options_in(caption: Str) -> Text {
  words = caption.replace(",", "")
  [width, "by", height, grade, "no.", seed] =
    words.words().list() else panic("{caption} is no caption")
  "--width {width} --height {height} --grade {grade} --seed {seed}"
}

test "each caption on a page has its own number, and makes its puzzle and answer again"
    with scenarios {
  extras = "--also 6x5-easy --also 6x5-easy --also 4x7-medium --also 8x8-hard --also 7x5-expert-9"
  with_tool(() => {
    together = run_command("--paper a4 {extras} --answer --out page")
    expect saved_files(together).size == 2
    for which, svg in saved_files(together) {
      captions = words_of(svg, "caption")
      expect Set.of(captions).size == 6
      var printouts = ""
      for at, figure in figures_of(svg) {
        alone = run_command("{options_in(captions[at])} --answer --out alone")
        own = saved_files(alone)[which]
        expect read_puzzle(figure) == read_puzzle(own)
        expect pictured(figure, "tent") == pictured(own, "tent")
        printouts.add("{alone.stdout}\n")
      }

      expect together.stdout == "{printouts}Page: 210 by 297 mm, cells 7 mm\n"
    }
  })
}

test "a bad paper is refused, with the ones that would do" with scenarios {
  with_tool(
    () => expect_bad_option(
      "--paper {each("a3", "139x200", "200x1001", "210", "''")} --out sheets",
      "--paper must be a4, a5, letter, or a size such as 297x210, in whole millimeters from 140 to 1000",
    )
  )
}

test "--also needs a paper and a puzzle, and is taken up to five times" with scenarios {
  with_tool(() => {
    expect_bad_option("--also 6x5-easy-42 --out sheets", "--also needs --paper")
    expect_bad_option(
      "--paper 1000x1000 --width 8 --height 8 --grade hard --seed 1 --also 51x2-easy-1",
      "--also must be like 6x5-easy or 6x5-easy-42, with sides of 2 to 50 and a grade of easy, medium, hard or expert",
    )

    expect run_command("--paper a4{" --also 5x5-easy".repeat(5)}").exit_code == 0
    expect_bad_option(
      "--paper a4{" --also 5x5-easy".repeat(6)}",
      "--also can be given up to five times",
    )
  })
}

const no_fit = "the puzzles won't fit the paper, even with cells of 6 mm. Try larger paper, or fewer or smaller puzzles."

test "a puzzle that won't fit is refused at once, and leaves nothing behind" with scenarios {
  with_tool(() => {
    expect_failure(
      "--paper a4 --width 50 --height 50 --grade expert --seed 1 --out sheets",
      2,
      no_fit,
    )
  })
}

test "the fit is settled before any puzzle is looked for" with scenarios {
  with_tool(() => {
    expect_failure("--paper a4 --width 2 --grade expert --also 50x50-easy --out sheets", 2, no_fit)
  })
}

test "a page's fit is settled before its folder is checked, and that before any search"
    with scenarios {
  with_tool(() => {
    write_file("afile", "not a folder\n")
    expect_failure("--paper a5 --width 21 --seed 1 --out afile/sheets", 2, no_fit)
    expect_failure(
      "--paper a5 --width 2 --seed 1 --out afile/sheets",
      3,
      "can't save in afile/sheets, since afile isn't a folder",
    )
  })
}

test "a puzzle that isn't found is named, and leaves nothing behind" with scenarios {
  with_tool(() => {
    for (puzzles, size) in [
      ("--width 8 --height 8 --grade hard --seed 1 --also 2x2-expert-1", "2 by 2"),
      ("--width 2 --height 3 --grade expert --also 6x5-easy --also 2x2-hard", "2 by 3"),
    ] {
      message = "found no expert puzzle on a site of {size}. Try a larger one, or an easier grade."
      expect_failure("--paper a4 {puzzles} --out sheets", 1, message)
    }
  })
}
