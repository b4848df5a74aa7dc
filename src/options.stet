// The command line. The comments on Options and its fields are the text of --help.
import cli
import ./campground { Name }
import ./maker { Grade }
import ./paper { Paper }
import ./puzzle { Side, Site, max_side, min_side }
import ./request { Request }

// Makes a campsite puzzle, in which every tree needs a tent.
pub data Options {
  width: Side = 8,       // how many columns
  height: Side?,         // how many rows, if not the same as the width
  grade: Grade = :hard,  // harder grades tend to hide more counts
  seed: u64?,            // make the puzzle with this number again, in place of a random one
  answer: Bool,          // print the answer below the puzzle
  no_zeros: Bool,        // leave out each count of 0, unless the puzzle needs it
  out: cli.File?,        // save the puzzle and its key as SVG in this folder
  paper: Paper?,         // lay out a page: a4, a5, letter, or a size in mm such as 297x210
  also: List<Request>,   // add a puzzle to the page, such as 6x5-easy or 6x5-easy-42 (up to 5)
  name: Name?,           // head the page with the campground's name (1 to 40 characters)
}
  where also.size <= 5, "--also can be given up to five times",
    paper is not none or also.is_empty(), "--also needs --paper",
    paper is not none or name is none, "--name needs --paper"

pub Options is cli.Cli {
  grade as "--grade", out as "-o --out FOLDER", paper as "--paper SIZE", also as "--also PUZZLE"
}

// Every puzzle of the run, in order.
pub fn Options.requests(self) -> List<Request> {
  site = Site { width: @width, height: @height else @width }
  [Request { site, grade: @grade, seed: @seed }] + @also
}

// cli leaves the range out of its message for a side that doesn't fit an Int, or isn't an integer.
pub fn with_side_range(refusal: cli.Error) -> cli.Error {
  if refusal.name.unquoted() is not ("--width" | "--height") { return refusal }
  range: LogLine = "{min_side} to {max_side}"
  match refusal.reason {
    :invalid => cli.invalid("tents", "{refusal.name} must be {range}")
    :bad_number => cli.invalid("tents", "{refusal.name} has to be an integer from {range}")
    else => refusal
  }
}
