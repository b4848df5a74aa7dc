import cli
import io
import ./maker { Edition, Grade, Recipe }
import ./plain_text
import ./puzzle { Side, Site }

// A seed that the program picks is short enough to copy from a printed sheet.
const fresh_seed_count = 1_000_000

// Makes a campsite puzzle, in which every tree needs a tent.
data Options {
  width: Side = 8,       // how many columns
  height: Side?,         // how many rows, if not the same as the width
  grade: Grade = :hard,  // harder grades hide more counts
  seed: u64?,            // make the puzzle with this number again, in place of a random one
  answer: Bool,          // print the answer below the puzzle
}

Options is cli.Cli { grade as "--grade" }

fn main() -> u8 {
  options = cli.read<Options>("tents") catch e { return cli.report(e) }
  recipe = Recipe {
    site: Site { width: options.width, height: options.height else options.width },
    grade: options.grade,
    seed: options.seed else u64(Random.below(fresh_seed_count)),
  }

  edition = maker.make(recipe) else return io.report(
    1,
    "tents: found no {recipe.grade.name} puzzle on so small a site. Try a larger one, or an easier grade.",
  )

  Console.print(printout(edition, options.answer).trim_end())
  0
}

fn printout(edition: Edition, shows_answer: Bool) -> Text {
  var text = "{edition.recipe.caption()}\n\n{plain_text.draw(edition.puzzle)}"
  if shows_answer {
    text.add("\nAnswer\n\n{plain_text.draw(edition.puzzle, edition.answer.tents())}")
  }

  text
}
