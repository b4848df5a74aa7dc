// The site's size, the help, and options that are refused.
import server/scenarios { CommandResult, run_command }
import ../main { expect_bad_option, with_tool }

test "the height is the width unless it's given" with scenarios {
  with_tool(() => {
    expect run_command("--width 5 --seed 1").stdout.starts_with("5 by 5, hard, no. 1\n")
    expect run_command("--height 5 --seed 1").stdout.starts_with("8 by 5, hard, no. 1\n")
  })
}

test "a site may be 50 cells wide" with scenarios {
  stdout = """
    50 by 2, expert, no. 1

    . . . . T T . . . . . T . . T . . . T . T . . . . . . . . T . . . . . . . . . . . . T . T . . . . T
    . T . . . . . . T . T . . . . . T . . . . . T . . T T . . . . . T . . . . . T . . . . . . . T . . .  10
                        0   1             0   1                   1                           1

    """
  with_tool(() => {
    expect run_command("--width 50 --height 2 --grade expert --seed 1") == CommandResult { stdout }
  })
}

test "a site may be 50 cells high" with scenarios {
  rows_by_tens = [
    " .  .  0| .  .  1| T  .  0| .  .  0| .  .  1| .  T  0| .  .  1| T  .  0| .  .  0| .  .  1",
    " T  .  0| .  .  0| T  .  1| .  T  0| .  .  1| .  T  0| .  .  1| .  .  0| T  .  0| .  .  1",
    " .  .  0| .  .  1| .  T  0| .  T  1| .  .  0| .  .  0| .  .  0| T  .  1| .  .  0| T  .  1",
    " .  .  0| .  T  0| .  .  1| .  .  0| .  .  1| .  T  0| .  T  1| .  .  0| .  .  0| .  .  1",
    " T  .  0| .  .  0| T  .  0| .  .  1| .  .  0| .  T  1| .  .  0| .  .  1| .  T  0| T  .  1",
  ]

  stdout = "2 by 50, easy, no. 1\n\n{rows_by_tens.join("|").replace("|", "\n")}\n 9 11\n"
  with_tool(() => {
    expect run_command("--width 2 --height 50 --grade easy --seed 1") == CommandResult { stdout }
  })
}

test "a site with a side over 50 is refused, and leaves nothing behind" with scenarios {
  with_tool(() => {
    for (arguments, option) in [
      ("--width 51 --height 2 --grade easy --seed 1 --out sheets", "--width"),
      ("--width 2 --height 51 --grade easy --seed 1", "--height"),
      ("--width 88 --seed 1", "--width"),
      ("--width 65535 --grade easy --seed 1", "--width"),
    ] {
      expect_bad_option(arguments, "{option} must be 2 to 50")
    }
  })
}

// Asks for a site whose other side is as short as can be.
fn narrow_site(option: Str, length: Str) -> Text {
  other = if option == "--width" { "--height" } else { "--width" }
  "{option} {length} {other} 2 --grade easy --seed 1 --out sheets"
}

test "a side is taken just if it has 2 to 50 cells" with scenarios {
  (option, length) = (each("--width", "--height"), each(-1..=70))
  arguments = narrow_site(option, "{length}")
  with_tool(() => {
    if 2 <= length <= 50 {
      expect run_command(arguments).exit_code == 0
    } else {
      expect_bad_option(arguments, "{option} must be 2 to 50")
    }
  })
}

test "a refusal names the range, however many digits the side has" with scenarios {
  option = each("--width", "--height")
  length = "{each("", "-")}{"9".repeat(each(2..=40))}"
  with_tool(() => expect_bad_option(narrow_site(option, length), "{option} must be 2 to 50"))
}

test "a refusal names the range if the side isn't an integer" with scenarios {
  option = each("--width", "--height")
  arguments = narrow_site(option, each("8.5", "1e3", "wide"))
  with_tool(() => expect_bad_option(arguments, "{option} has to be an integer from 2 to 50"))
}

test "only a side's value is held to that range" with scenarios {
  with_tool(() => {
    expect_bad_option("--seed many", "--seed has to be an integer")
    expect run_command("--width").stderr.contains("--width needs a value")
  })
}

test "the help gives the range of each side" with scenarios {
  with_tool(() => {
    help = run_command("--help").stdout
    for option in ["--width", "--height"] {
      expect help.lines().any(line => line.contains(option) and line.contains("(2 to 50)"))
    }
  })
}

test "a bad option exits with 2, and a site that's too small for its grade with 1" with scenarios {
  with_tool(() => {
    expect run_command("--width 1")
      == CommandResult { exit_code: 2, stderr: "tents: --width must be 2 to 50 (see --help)\n" }
    for arguments in ["--height 0", "--grade tricky", "--seed -1", "extra"] {
      result = run_command(arguments)
      expect result.exit_code == 2 and result.stdout == ""
    }

    expect run_command("--width 2") == CommandResult {
      exit_code: 1,
      stderr: "tents: found no hard puzzle on so small a site. Try a larger one, or an easier grade.\n",
    }
  })
}
