// Saving a page and its key, which never replace a file.
import server/scenarios { CommandResult, read_file, run_command, write_file }
import ../main { all_files, file_and_folder_count, hard_no_1, hard_no_7, saved_files, with_tool }

const page_file = "sheets/tents-page-210x297-8x8-hard-1.svg"
const page_key_file = "sheets/tents-page-210x297-8x8-hard-1-key.svg"

fn page_for(name: Str) -> Text { "--paper a4 --seed 1 --name {name} --out sheets" }

fn page_saved() -> CommandResult {
  CommandResult {
    stdout: "{hard_no_1}\nPage: 210 by 297 mm, cells 20 mm\n",
    stderr: "saved {page_key_file}\nsaved {page_file}\n",
  }
}

fn page_refused(file: Str) -> CommandResult {
  CommandResult {
    exit_code: 3,
    stderr: "tents: \"{file}\" already exists, and isn't what this run would save. Remove it, or use another folder.\n",
  }
}

test "with --paper, --out saves just the key and then the page" with scenarios {
  file = "maps/tents-page-210x297-6x5-hard-7"
  with_tool(() => {
    count_before = file_and_folder_count()
    expect run_command("--paper a4 --width 6 --height 5 --seed 7 --out maps") == CommandResult {
      stdout: "{hard_no_7}\nPage: 210 by 297 mm, cells 20 mm\n",
      stderr: "saved {file}-key.svg\nsaved {file}.svg\n",
    }

    expect file_and_folder_count() == count_before + 3
    expect read_file("{file}.svg") is some(svg)
      and svg.count("#tree") == 6
      and svg.count("#tent") == 0
    expect read_file("{file}-key.svg") is some(key) and key.count("#tent") == 6
  })
}

test "one campground's page doesn't replace another's, but a command can be repeated"
    with scenarios {
  with_tool(() => {
    expect run_command(page_for("North")) == page_saved()
    north = saved_files(page_saved())
    expect run_command(page_for("South")) == page_refused(page_key_file)
    expect saved_files(page_saved()) == north
    expect run_command(page_for("North")) == page_saved()
    expect saved_files(page_saved()) == north
  })
}

test "a page doesn't replace a drawing of my own, and its key isn't saved either" with scenarios {
  file = "sheets/tents-page-216x279-8x8-hard-2.svg"
  with_tool(() => {
    write_file(file, "my own drawing\n")
    files_before = all_files()
    expect run_command("--paper letter --seed 2 --out sheets") == page_refused(file)
    expect all_files() == files_before
  })
}

// What may have a file's name before a run. test/paths.sh tries links and pipes.
type Occupant = nothing | same | one_byte_off | cut_short | longer | empty | folder

fn occupy(file: Str, svg: Str, occupant: Occupant) {
  match occupant {
    :nothing => {}
    :same => write_file(file, svg)
    :one_byte_off => write_file(file, svg.replace("North", "Forth"))
    :cut_short => write_file(file, svg.trim_end())
    :longer => write_file(file, "{svg}\n")
    :empty => write_file(file, "")
    :folder => write_file("{file}/notes", "")
  }
}

test "a page is saved just if both names are free or hold the same, and else nothing changes"
    with scenarios {
  (at_key, at_page) = (each(Occupant.all), each(Occupant.all))
  with_tool(() => {
    [key, svg] = saved_files(run_command("--paper a4 --seed 1 --name North --out elsewhere"))
      else panic("no page")
    occupy(page_key_file, key, at_key)
    occupy(page_file, svg, at_page)
    files_before = all_files()
    result = run_command(page_for("North"))
    if at_key is not (:nothing | :same) {
      expect result == page_refused(page_key_file) and all_files() == files_before
    } else if at_page is not (:nothing | :same) {
      expect result == page_refused(page_file) and all_files() == files_before
    } else {
      expect result == page_saved() and saved_files(result) == [key, svg]
    }
  })
}

test "two runs that save a page at once end as if they took turns" with scenarios {
  with_tool(() => scenarios.check_concurrent(page_for("North"), page_for(each("North", "South"))))
}

test "a page isn't saved or printed if its key can't be saved" with scenarios {
  with_tool(() => {
    write_file("maps/tents-page-210x297-8x8-hard-7-key.svg/in-the-way", "")
    result = run_command("--paper a4 --seed 7 --out maps")
    expect result.exit_code == 3 and result.stdout == ""
    expect read_file("maps/tents-page-210x297-8x8-hard-7.svg") is none
  })
}

test "a page isn't printed or reported as saved if the disk is full" with scenarios {
  with_tool(() => {
    scenarios.main_host().edit_disk(disk => { disk.free_bytes = 0 })
    result = run_command(page_for("North"))
    expect result.exit_code == 3 and result.stdout == ""
    expect result.stderr.starts_with("tents: \"{page_key_file}\": ")
    expect read_file(page_key_file) is none and read_file(page_file) is none
  })
}
