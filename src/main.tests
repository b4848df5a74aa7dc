// Helpers for the tests in command/, which run the real main on a simulated machine.
import server/scenarios { CommandResult, read_file, run_command }

pub fn with_tool(scene: fn()) { scenarios.run(main, autostart: false, scene) }

pub fn all_files() -> Map<Text, List<u8>> { scenarios.main_host().edit_disk(disk => disk.files) }

pub fn file_and_folder_count() -> Int {
  scenarios.main_host().edit_disk(disk => disk.files.size + disk.folders.size)
}

// The contents of each file that the run said it saved.
pub fn saved_files(run: CommandResult) -> List<Text> {
  lines = run.stderr.lines().filter(line => not line.contains(" keeps each 0 "))
  paths = lines.map(line => line.trim_prefix("saved ").replace("\"", ""))
  paths.map(path => read_file(path) else panic("{path} wasn't saved"))
}

// The command says just this, prints nothing, and makes or changes no file or folder.
pub fn expect_failure(arguments: Str, exit_code: u8, message: Str) {
  (files_before, count_before) = (all_files(), file_and_folder_count())
  expect run_command(arguments) == CommandResult { exit_code, stderr: "tents: {message}\n" }
  expect all_files() == files_before and file_and_folder_count() == count_before
}

pub fn expect_bad_option(arguments: Str, message: Str) {
  expect_failure(arguments, 2, "{message} (see --help)")
}

// Printed sheets carry their seeds, so a change to these puzzles would part them from their keys.
pub const hard_no_7 = """
  6 by 5, hard, no. 7

  T . . T . .
  . . T . . .
  . . . . . .  0
  T . . . . T  1
  . . T . . .
      1

  """

pub const answer_to_hard_no_7 = """

  Answer

  T . A T A .
  A . T . . .
  . . . . . .  0
  T A . . . T  1
  . . T A . A
      1

  """

pub const hard_no_1 = """
  8 by 8, hard, no. 1

  . . . . . . . T
  . T . . T . . .  3
  T . . T . . . .
  . . . . . . . T
  T . . T . . . .  1
  T . . . . T T .  2
  . . T . . . . T
  . . . . . . . .
  1       0

  """

pub const easy_no_42 = """
  6 by 6, easy, no. 42

  . . T . . T  2
  T . . . . .  1
  . T T . T .  1
  . . . . . .  2
  . . . . T .  0
  . T . . . .  2
  2 0 3 0 3 0

  """
