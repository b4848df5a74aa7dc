// Which names --name takes, and how they reach the page.
import server/scenarios { CommandResult, run_command }
import ../main { expect_bad_option, hard_no_1, saved_files, with_tool }
import ../svg_reading { words_of }

const bad_name = "--name must have 1 to 40 characters, not all spaces or format characters, and none that's a control character or a line break, or that SVG can't hold"

test "--name needs a paper, and a name that can be printed" with scenarios {
  with_tool(() => {
    expect_bad_option("--seed 1 --name 'Pine Hollow'", "--name needs --paper")
    expect_bad_option(
      "--paper a4 --name '{each("", "  ", "Pine\tHollow", "W".repeat(41))}' --out sheets",
      bad_name,
    )
  })
}

test "a name of just U+200B is refused" with scenarios {
  with_tool(() => expect_bad_option("--paper a4 --seed 1 --name \u{200b} --out sheets", bad_name))
}

test "a name of just U+2800 or U+FE0F is taken, though it shows nothing" with scenarios {
  stdout = """
    4 by 4, easy, no. 0

    . T . .  2
    . . T .  0
    . . . T  0
    . . T .  2
    1 1 1 1

    Page: 140 by 140 mm, cells 14 mm

    """
  name = each("\u{2800}", "\u{fe0f}")
  file = "sheets/tents-page-140x140-4x4-easy-0"
  with_tool(() => {
    expect run_command("--paper 140x140 --width 4 --grade easy --seed 0 --out sheets --name {name}")
      == CommandResult { stdout, stderr: "saved {file}-key.svg\nsaved {file}.svg\n" }
  })
}

test "an okina or a trademark sign doesn't stretch or squeeze a name" with scenarios {
  with_tool(() => {
    result = run_command("--paper a5 --seed 1 --name 'Hawaiʻi Volcanoes™' --out sheets")
    expect result.exit_code == 0 and saved_files(result).size == 2
    expect result.stdout == "{hard_no_1}\nPage: 148 by 210 mm, cells 14 mm\n"
    for svg in saved_files(result) {
      expect words_of(svg, "name") == ["Hawaiʻi Volcanoes™"]
      expect not svg.contains("textLength")
    }
  })
}
