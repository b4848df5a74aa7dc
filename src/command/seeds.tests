// A puzzle's number, whether it's given or picked at random.
import server/scenarios { CommandResult, run_command }
import ../main { answer_to_hard_no_7, hard_no_7, with_tool }

test "a seed gives its puzzle, and the answer only on request" with scenarios {
  with_tool(() => {
    expect run_command("--width 6 --height 5 --seed 7") == CommandResult { stdout: hard_no_7 }
    expect run_command("--width 6 --height 5 --seed 7 --answer")
      == CommandResult { stdout: hard_no_7 + answer_to_hard_no_7 }
  })
}

test "a random puzzle names the seed that makes it again" with scenarios {
  with_tool(() => {
    first = run_command("")
    seed = first.stdout.lines()[0].strip_prefix("8 by 8, hard, no. ") else panic("no caption")
    expect run_command("--seed {seed}") == first
  })
}

test "runs without a seed don't keep making the same puzzle" with scenarios {
  with_tool(() => {
    expect Set.of(List.filled_by(10, _ => run_command("--grade easy").stdout)).size >= 9
  })
}

test "a seed that the program picks has up to six digits" with scenarios {
  with_tool(() => {
    captions: List<Text> = List.filled_by(20, _ => run_command("--grade easy").stdout.lines()[0])
    expect captions.map(caption => caption.trim_prefix("8 by 8, easy, no. ").size).max() == 6
  })
}
