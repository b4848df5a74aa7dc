// What a run that succeeds shows in the terminal.
import ./maker { Edition }
import ./page_layout { PageLayout }
import ./plain_text
import ./request { label }

pub fn print_sheet(edition: Edition, shows_answer: Bool) {
  Console.print(printout(edition, shows_answer))
}

pub fn print_page(layout: PageLayout, editions: [Edition], shows_answer: Bool) {
  for edition in editions { Console.print("{printout(edition, shows_answer)}\n") }
  Console.print("Page: {layout.paper.width} by {layout.paper.height} mm, cells {layout.cell_mm} mm")
}

fn printout(edition: Edition, shows_answer: Bool) -> Text {
  var text = "{edition.recipe.caption()}\n\n{plain_text.draw(edition.puzzle)}"
  if shows_answer {
    text.add("\nAnswer\n\n{plain_text.draw(edition.puzzle, edition.answer.tents())}")
  }

  text.trim_end()
}

pub fn mention_kept_zeros(editions: [Edition]) {
  for edition in editions {
    if not edition.puzzle.shows_zero() { continue }
    Log.line(
      "tents: {label(edition.recipe)} keeps each 0 that's needed to solve it at its grade. For a puzzle with no 0, try another number."
    )
  }
}
