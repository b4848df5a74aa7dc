// These tests run the real main on a simulated machine.
import server/scenarios { CommandResult, read_file, run_command, write_file }

fn with_tool(scene: fn()) { scenarios.run(main, autostart: false, scene) }

// Printed sheets carry their seeds, so a change to this puzzle would part them from their keys.
const sample_puzzle = """
  6 by 5, hard, no. 7

  T . . T . .
  . . T . . .
  . . . . . .  0
  T . . . . T  1
  . . T . . .
      1

  """

const sample_answer = """

  Answer

  T . A T A .
  A . T . . .
  . . . . . .  0
  T A . . . T  1
  . . T A . A
      1

  """

test "a seed gives its puzzle, and the answer only on request" with scenarios {
  with_tool(() => {
    expect run_command("--width 6 --height 5 --seed 7") == CommandResult { stdout: sample_puzzle }
    expect run_command("--width 6 --height 5 --seed 7 --answer")
      == CommandResult { stdout: sample_puzzle + sample_answer }
  })
}

test "a random puzzle names the seed that makes it again" with scenarios {
  with_tool(() => {
    first = run_command("")
    seed = first.stdout.lines()[0].strip_prefix("8 by 8, hard, no. ") else panic("no caption")
    expect run_command("--seed {seed}") == first
  })
}

test "a bad option exits with 2, and a site that's too small for its grade with 1" with scenarios {
  with_tool(() => {
    expect run_command("--width 1")
      == CommandResult { exit_code: 2, stderr: "tents: --width must be 2 to 65535 (see --help)\n" }
    for arguments in ["--height 0", "--grade tricky", "--seed -1", "extra"] {
      result = run_command(arguments)
      expect result.exit_code == 2 and result.stdout == ""
    }

    expect run_command("--width 2") == CommandResult {
      exit_code: 1,
      stderr: "tents: found no hard puzzle on so small a site. Try a larger one, or an easier grade.\n",
    }
  })
}

test "--out saves the sheet and its key in a folder, which it makes" with scenarios {
  with_tool(() => {
    name = "maps/june/tents-6x5-hard-7"
    expect run_command("--width 6 --height 5 --seed 7 --out maps/june")
      == CommandResult { stdout: sample_puzzle, stderr: "saved {name}-key.svg\nsaved {name}.svg\n" }
    expect read_file("{name}.svg") is some(svg)
      and svg.contains("#tree")
      and not svg.contains("#tent")
    expect read_file("{name}-key.svg") is some(key) and key.count("#tent") == 6
  })
}

test "a puzzle isn't saved if its key can't be" with scenarios {
  with_tool(() => {
    write_file("maps/tents-8x8-hard-7-key.svg/in-the-way", "")
    expect run_command("--seed 7 --out maps").exit_code == 3
    expect read_file("maps/tents-8x8-hard-7.svg") is none
  })
}

test "a sheet that can't be saved exits with 3" with scenarios {
  with_tool(() => {
    write_file("maps", "not a folder")
    result = run_command("--out maps")
    expect result.exit_code == 3 and result.stdout == "" and result.stderr.contains("maps")
    expect read_file("maps") == "not a folder"
  })
}
