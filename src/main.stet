import cli
import io
import ./campground { Name }
import ./maker { Edition, Grade, Recipe }
import ./page
import ./page_layout { min_cell_mm }
import ./paper { Paper }
import ./plain_text
import ./puzzle { Side, Site, max_side, min_side }
import ./request { Request, label }
import ./saving
import ./sheet

// Only what `fulfill` returned is drawn, and never a puzzle that it passed over. Where each drawing
// goes is only tested.
claim before sheet.draw_puzzle(shown) {
  any Request.fulfill returned made {
    made is some(edition) and shown.recipe == edition.recipe and shown.puzzle == edition.puzzle
  }
}

claim before sheet.draw_key(edition) { Request.fulfill returned some(edition) }

claim before page.draw_puzzles(_, _, puzzles) {
  every shown in puzzles {
    any Request.fulfill returned made {
      made is some(edition) and shown.recipe == edition.recipe and shown.puzzle == edition.puzzle
    }
  }
}

claim before page.draw_key(_, _, editions) {
  every edition in editions { Request.fulfill returned some(edition) }
}

// A page is drawn by the layout that was found for its puzzles, in their order.
claim before saving.save_page_and_key(_, layout, _, editions, _) {
  any page_layout.arrange(_, sites) returned found {
    found == layout and sites == editions.map(edition => edition.puzzle.site)
  }
}

claim before plain_text.draw(puzzle, tents) {
  any Request.fulfill returned made {
    made is some(edition)
      and puzzle == edition.puzzle
      and (tents.is_empty() or tents == edition.answer.tents())
  }
}

// Without --paper, a run settles on one puzzle, so its sheet, its key and its printout all belong
// together. With it, no work starts until the puzzles are known to fit.
claim never uses maker.make except [Request.fulfill]

claim before Request.fulfill {
  any cli.read<Options>(_, _, _, _, _) returned options {
    if options.paper is none {
      not Request.fulfill called
    } else {
      page_layout.arrange returned some(_)
    }
  }
}

// No work starts on a site that's too large to finish. The limit is written out, to check Side's.
claim before maker.make(recipe) { recipe.site.width <= 50 and recipe.site.height <= 50 }

// Nor does it start until the folder's path is known to be clear.
claim before maker.make(_) {
  any cli.read<Options>(_, _, _, _, _) returned options {
    options.out is none or saving.check_folder returned _
  }
}

// A run that makes no puzzle leaves no folder or file behind.
claim before saving.save_sheet_and_key(_, edition, _) { Request.fulfill returned some(edition) }

claim never uses files except [
  saving.check_folder,
  saving.save_sheet_and_key,
  saving.save_page_and_key,
]

// Nor does a page that lacks one of its puzzles.
claim before saving.save_page_and_key {
  Request.fulfill returned some(_) and Request.fulfill never returned none
}

claim before maker.make(_) { saving.save_page_and_key never called }

// Tents are drawn in the printout only on request.
claim before plain_text.draw(_, tents) {
  tents.is_empty() or any cli.read<Options>(_, _, _, _, _) returned options { options.answer }
}

// Zeros are left out only on request, and then for every puzzle of the run.
claim before maker.make_with_or_without_zeros(_, no_zeros) {
  any cli.read<Options>(_, _, _, _, _) returned options { no_zeros == options.no_zeros }
}

// Makes a campsite puzzle, in which every tree needs a tent.
data Options {
  width: Side = 8,       // how many columns
  height: Side?,         // how many rows, if not the same as the width
  grade: Grade = :hard,  // harder grades tend to hide more counts
  seed: u64?,            // make the puzzle with this number again, in place of a random one
  answer: Bool,          // print the answer below the puzzle
  no_zeros: Bool,        // leave out each count of 0, unless the puzzle needs it
  out: cli.File?,        // save the puzzle and its key as SVG in this folder
  paper: Paper?,         // lay out a page: a4, a5, letter, or a size in mm such as 297x210
  also: List<Request>,   // add a puzzle to the page, such as 6x5-easy or 6x5-easy-42 (up to 5)
  name: Name?,           // head the page with the campground's name (1 to 40 characters)
}
  where also.size <= 5, "--also can be given up to five times",
    paper is not none or also.is_empty(), "--also needs --paper",
    paper is not none or name is none, "--name needs --paper"

Options is cli.Cli {
  grade as "--grade", out as "-o --out FOLDER", paper as "--paper SIZE", also as "--also PUZZLE"
}

fn Options.check_folder(self) {
  if @out is some(folder) { saving.check_folder(folder.setting()) }
}

fn main() -> u8 {
  options = cli.read<Options>("tents") catch e { return cli.report(with_side_range(e)) }
  first = Request {
    site: Site { width: options.width, height: options.height else options.width },
    grade: options.grade,
    seed: options.seed,
  }

  paper = options.paper else return run_sheet(options, first)
  run_page(options, paper, [first] + options.also)
}

fn run_sheet(options: Options, request: Request) -> u8 {
  options.check_folder() catch e { return io.report(3, "tents: {e}") }
  edition = request.fulfill(options.no_zeros) else return io.report(
    1,
    "tents: found no {request.grade.name} puzzle on so small a site. Try a larger one, or an easier grade.",
  )

  if options.out is some(folder) {
    saving.save_sheet_and_key(folder.path(), edition, options.no_zeros) catch e {
      return io.report(3, "tents: {e}")
    }
  }

  Console.print(printout(edition, options.answer))
  if options.no_zeros { mention_kept_zeros([edition]) }
  0
}

fn run_page(options: Options, paper: Paper, requests: [Request]) -> u8 {
  layout = page_layout.arrange(paper, requests.map(request => request.site)) else return io.report(
    2,
    "tents: the puzzles won't fit the paper, even with cells of {min_cell_mm} mm. Try larger paper, or fewer or smaller puzzles.",
  )

  options.check_folder() catch e { return io.report(3, "tents: {e}") }

  var editions = List<Edition>()
  for request in requests {
    edition = request.fulfill(options.no_zeros) else return io.report(
      1,
      "tents: found no {request.grade.name} puzzle on a site of {request.site.width} by {request.site.height}. Try a larger one, or an easier grade.",
    )

    editions.push(edition)
  }

  if options.out is some(folder) {
    saving.save_page_and_key(
      folder.path(),
      layout,
      options.name,
      editions,
      options.no_zeros,
    ) catch e {
      return io.report(3, "tents: {e}")
    }
  }

  for edition in editions { Console.print("{printout(edition, options.answer)}\n") }
  Console.print("Page: {paper.width} by {paper.height} mm, cells {layout.cell_mm} mm")
  if options.no_zeros { mention_kept_zeros(editions) }
  0
}

// cli leaves the range out of its message for a side that doesn't fit an Int, or isn't an integer.
fn with_side_range(refusal: cli.Error) -> cli.Error {
  if refusal.name.unquoted() is not ("--width" | "--height") { return refusal }
  range: LogLine = "{min_side} to {max_side}"
  match refusal.reason {
    :invalid => cli.invalid("tents", "{refusal.name} must be {range}")
    :bad_number => cli.invalid("tents", "{refusal.name} has to be an integer from {range}")
    else => refusal
  }
}

fn printout(edition: Edition, shows_answer: Bool) -> Text {
  var text = "{edition.recipe.caption()}\n\n{plain_text.draw(edition.puzzle)}"
  if shows_answer {
    text.add("\nAnswer\n\n{plain_text.draw(edition.puzzle, edition.answer.tents())}")
  }

  text.trim_end()
}

fn mention_kept_zeros(editions: [Edition]) {
  for edition in editions {
    if not edition.puzzle.shows_zero() { continue }
    Log.line(
      "tents: {label(edition.recipe)} keeps each 0 that's needed to solve it at its grade. For a puzzle with no 0, try another number."
    )
  }
}
