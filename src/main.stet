import cli
import io
import ./maker { Edition }
import ./options { Options, with_side_range }
import ./page
import ./page_layout { PageLayout, min_cell_mm }
import ./paper { Paper }
import ./plain_text
import ./printing
import ./request { Request }
import ./saving
import ./sheet

// --- Which puzzles are made, and when ---

// Every puzzle comes from a request, so the claims on `fulfill` cover them all.
claim never uses maker.make except [Request.fulfill]

// Without --paper, a run settles on one puzzle, so its sheet, its key and its printout all belong
// together. With it, no work starts until the puzzles are known to fit.
claim before Request.fulfill {
  any cli.read<Options>(_, _, _, _, _) returned options {
    if options.paper is none {
      not Request.fulfill called
    } else {
      page_layout.arrange returned some(_)
    }
  }
}

// No work starts on a site that's too large to finish. The limit is written out, to check Side's.
claim before maker.make(recipe) { recipe.site.width <= 50 and recipe.site.height <= 50 }

// Nor does it start until the folder's path is known to be clear.
claim before maker.make(_) {
  any cli.read<Options>(_, _, _, _, _) returned options {
    options.out is none or saving.check_folder returned _
  }
}

// Zeros are left out only on request, and then for every puzzle of the run.
claim before maker.make_with_or_without_zeros(_, no_zeros) {
  any cli.read<Options>(_, _, _, _, _) returned options { no_zeros == options.no_zeros }
}

// --- What's drawn ---

// Only what `fulfill` returned is drawn, and never a puzzle that it passed over. Where each drawing
// goes is only tested.
claim before sheet.draw_puzzle(shown) {
  any Request.fulfill returned made {
    made is some(edition) and shown.recipe == edition.recipe and shown.puzzle == edition.puzzle
  }
}

claim before sheet.draw_key(edition) { Request.fulfill returned some(edition) }

claim before page.draw_puzzles(_, _, puzzles) {
  every shown in puzzles {
    any Request.fulfill returned made {
      made is some(edition) and shown.recipe == edition.recipe and shown.puzzle == edition.puzzle
    }
  }
}

claim before page.draw_key(_, _, editions) {
  every edition in editions { Request.fulfill returned some(edition) }
}

claim before plain_text.draw(puzzle, tents) {
  any Request.fulfill returned made {
    made is some(edition)
      and puzzle == edition.puzzle
      and (tents.is_empty() or tents == edition.answer.tents())
  }
}

// Tents are drawn in the printout only on request.
claim before plain_text.draw(_, tents) {
  tents.is_empty() or any cli.read<Options>(_, _, _, _, _) returned options { options.answer }
}

// A page is drawn by the layout that was found for its puzzles, in their order.
claim before saving.save_page_and_key(_, layout, _, editions, _) {
  any page_layout.arrange(_, sites) returned found {
    found == layout and sites == editions.map(edition => edition.puzzle.site)
  }
}

// --- How files are used ---

// Only these use files, and each has claims of its own on how.
claim never uses files except [
  saving.check_folder,
  saving.save_sheet_and_key,
  saving.save_page_and_key,
]

// The one function that reads a file is always given --out's folder.
claim before saving.check_not_taken(folder) {
  any cli.read<Options>(_, _, _, _, _) returned options {
    options.out is some(out) and folder.bytes == out.path().bytes
  }
}

// A run that makes no puzzle leaves no folder or file behind.
claim before saving.save_sheet_and_key(_, edition, _) { Request.fulfill returned some(edition) }

// Nor does a page that lacks one of its puzzles.
claim before saving.save_page_and_key {
  Request.fulfill returned some(_) and Request.fulfill never returned none
}

claim before maker.make(_) { saving.save_page_and_key never called }

// --- The run ---

type NoFit {}

NoFit is Shown {
  fn text(self) -> LogLine {
    "the puzzles won't fit the paper, even with cells of {min_cell_mm} mm. Try larger paper, or fewer or smaller puzzles."
  }
}

type NoPuzzle { request: Request, is_on_page: Bool }

NoPuzzle is Shown {
  fn text(self) -> LogLine {
    // A page may have several sites, so its message says which one.
    site: LogLine = if @is_on_page {
      "a site of {@request.site.width} by {@request.site.height}"
    } else {
      "so small a site"
    }

    "found no {@request.grade.name} puzzle on {site}. Try a larger one, or an easier grade."
  }
}

fn main() -> u8 {
  options = cli.read<Options>("tents") catch e { return cli.report(with_side_range(e)) }
  run(options) catch e {
    exit_code: u8 = match e {
      NoPuzzle(_) => 1
      NoFit(_) => 2
      saving.Blocked(_) | saving.Taken(_) | io.Error(_) => 3
    }

    return io.report(exit_code, "tents: {e}")
  }

  0
}

// What can be refused at once is refused first, since making a puzzle can take minutes.
fn run(options: Options) {
  requests = options.requests()
  layout = lay_out(options.paper, requests)
  if options.out is some(folder) { saving.check_folder(folder.setting()) }

  var editions = List<Edition>()
  for request in requests {
    invariant every edition in editions { Request.fulfill returned some(edition) }

    edition = request.fulfill(options.no_zeros)
      else fail NoPuzzle { request, is_on_page: layout is not none }
    editions.push(edition)
  }

  if layout is some(found) {
    if options.out is some(folder) {
      saving.save_page_and_key(folder.path(), found, options.name, editions, options.no_zeros)
    }

    printing.print_page(found, editions, options.answer)
  } else {
    if options.out is some(folder) {
      saving.save_sheet_and_key(folder.path(), editions[0], options.no_zeros)
    }

    printing.print_sheet(editions[0], options.answer)
  }

  if options.no_zeros { printing.mention_kept_zeros(editions) }
}

// Returns none if there's no paper, since a single sheet is sized to fit its puzzle.
fn lay_out(paper: Paper?, requests: [Request]) -> PageLayout? {
  layout = page_layout.arrange(try paper, requests.map(request => request.site)) else fail NoFit {}
  layout
}
