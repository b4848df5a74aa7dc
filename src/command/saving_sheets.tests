// Saving a single sheet and its key, and what --out's folder has to be.
import server/scenarios { CommandResult, read_file, run_command, write_file }
import ../main { all_files, expect_failure, hard_no_1, hard_no_7, with_tool }
import ../maker { Grade }
import ../plain_text
import ../samples { made }
import ../sheet

test "--out saves the sheet and its key in a folder, which it makes" with scenarios {
  with_tool(() => {
    name = "maps/june/tents-6x5-hard-7"
    expect run_command("--width 6 --height 5 --seed 7 --out maps/june")
      == CommandResult { stdout: hard_no_7, stderr: "saved {name}-key.svg\nsaved {name}.svg\n" }
    expect read_file("{name}.svg") is some(svg)
      and svg.contains("#tree")
      and not svg.contains("#tent")
    expect read_file("{name}-key.svg") is some(key) and key.count("#tent") == 6
  })
}

test "-o saves just the sheet and its key, with the longest number in their names" with scenarios {
  stdout = """
    8 by 3, medium, no. 18446744073709551615

    . . . . T . . .  2
    . . . . . T . .  2
    T . . . T . . T
      0     0 1 0

    """
  name = "maps/june/tents-8x3-medium-18446744073709551615"
  with_tool(() => {
    expect run_command("--height 3 --grade medium --seed 18446744073709551615 -o maps/june")
      == CommandResult { stdout, stderr: "saved {name}-key.svg\nsaved {name}.svg\n" }
    expect all_files().size == 2
  })
}

test "a sheet whose puzzle isn't found leaves nothing behind" with scenarios {
  with_tool(() => {
    expect_failure(
      "--width 2 --height 3 --grade expert --seed 1 --out sheets",
      1,
      "found no expert puzzle on so small a site. Try a larger one, or an easier grade.",
    )
  })
}

test "both saved sheets place their pictures in the way that SVG 1.1 has" with scenarios {
  stdout = """
    {hard_no_1}
    Answer

    . A . . . . . T
    . T . A T A . A  3
    T A . T . . . .
    . . . . . . A T
    T A . T . . . .  1
    T . . A . T T A  2
    A . T . . A . T
    . . A . . . . A
    1       0

    """
  with_tool(() => {
    result = run_command("--seed 1 --answer --out sheets")
    expect result.exit_code == 0 and result.stdout == stdout
    for (name, tents) in [("tents-8x8-hard-1", 0), ("tents-8x8-hard-1-key", 13)] {
      svg = read_file("sheets/{name}.svg") else panic("no sheet")
      expect svg.count(" xlink:href='#tree'") == 13 and svg.count(" xlink:href='#tent'") == tents
    }
  })
}

test "a sheet with blanks in its margins says what they mean" with scenarios {
  stdout = """
    6 by 6, medium, no. 4

    . T . . . T
    . . . . . .  1
    . . . T . .
    T . . . T .
    T . . . . .
    . . . T . .
    1   1 0 3 0

    """
  file = "sheets/tents-6x6-medium-4"
  with_tool(() => {
    write_file("{file}.svg", "an older sheet\n")
    expect run_command("--width 6 --grade medium --seed 4 --out sheets")
      == CommandResult { stdout, stderr: "saved {file}-key.svg\nsaved {file}.svg\n" }
    svg = read_file("{file}.svg") else panic("no sheet")
    expect svg.count(">A line with no number may hold any number of tents.<") == 1
  })
}

test "a recipe's printout and sheets are its own, and replace older files" with scenarios {
  (grade, seed) = (each(Grade.all), each(u64(0), u64.max_value()))
  edition = made(5, 7, grade, seed)
  name = "maps/tents-5x7-{grade.name}-{seed}"
  with_tool(() => {
    write_file("{name}.svg", "stale")
    write_file("{name}-key.svg", "stale")
    result = run_command("--width 5 --height 7 --grade {grade.name} --seed {seed} -o maps")
    expect result.exit_code == 0
    expect result.stdout
      == "5 by 7, {grade.name}, no. {seed}\n\n{plain_text.draw(edition.puzzle).trim_end()}\n"
    expect read_file("{name}.svg") == sheet.draw_puzzle(edition.unsolved())
    expect read_file("{name}-key.svg") == sheet.draw_key(edition)
  })
}

type MapSide = Int where 3 <= it <= 14

test "the puzzle's file never holds its key, whatever the options" (
  width: MapSide,
  height: MapSide,
  grade: Grade,
  seed: u64,
  shows_answer: Bool,
) with scenarios {
  name = "maps/tents-{width}x{height}-{grade.name}-{seed}"
  arguments = "--width {width} --height {height} --grade {grade.name} --seed {seed} --out maps"
  with_tool(() => {
    expect run_command(if shows_answer { "{arguments} --answer" } else { arguments }).exit_code == 0
    svg = read_file("{name}.svg") else panic("no sheet")
    key = read_file("{name}-key.svg") else panic("no key")
    expect not svg.contains("#tent") and not svg.contains("rope")
    expect key.count("#tent") == svg.count("#tree") > 0
  })
}

test "a puzzle isn't saved if its key can't be" with scenarios {
  with_tool(() => {
    write_file("maps/tents-8x8-hard-7-key.svg/in-the-way", "")
    expect run_command("--seed 7 --out maps").exit_code == 3
    expect read_file("maps/tents-8x8-hard-7.svg") is none
  })
}

test "a sheet that can't be saved exits with 3, and may leave its key" with scenarios {
  name = "maps/tents-8x8-hard-7"
  with_tool(() => {
    write_file("{name}.svg/in-the-way", "")
    result = run_command("--seed 7 --out maps")
    expect result.exit_code == 3 and result.stdout == ""
    expect result.stderr.starts_with("saved {name}-key.svg\ntents: \"{name}.svg\": ")
  })
}

test "a sheet isn't printed or reported as saved if the disk is full" with scenarios {
  with_tool(() => {
    scenarios.main_host().edit_disk(disk => { disk.free_bytes = 0 })
    result = run_command("--seed 7 --out maps")
    expect result.exit_code == 3 and result.stdout == "" and all_files().is_empty()
    expect result.stderr.starts_with("tents: \"maps/tents-8x8-hard-7-key.svg\": ")
  })
}

test "a file in the folder's place is refused, and left as it is" with scenarios {
  with_tool(() => {
    write_file("maps", "not a folder")
    expect_failure("--out maps", 3, "can't save in maps, since maps isn't a folder")
  })
}

test "a file in the folder's path is refused before the largest puzzle is made" with scenarios {
  with_tool(() => {
    write_file("afile", "not a folder\n")
    expect run_command("--width 50 --grade expert --seed 1 --out afile/sheets") == CommandResult {
      exit_code: 3,
      stderr: "tents: can't save in afile/sheets, since afile isn't a folder\n",
    }
  })
}

test "a bad folder comes after a bad option or fit, and before any search for a puzzle"
    with scenarios {
  folder =
    "{each("", "./", "/here/", "maps/../")}maps/afile{each("", "/", "/.", "/..", "/a", "//a/b/")}"

  // 2 by 2 has no hard puzzle, so a search would end with 1.
  (arguments, exit_code) = each(
    ("--width 2", 3),
    ("--paper a4 --width 2", 3),
    ("--width 51", 2),
    ("--paper a4 --width 50", 2),
  )

  with_tool(() => {
    write_file("maps/afile", "")
    result = run_command("{arguments} --out {folder}")
    expect result.exit_code == exit_code and result.stdout == ""
    expect result.stderr.contains("maps/afile") == (exit_code == 3)
  })
}
