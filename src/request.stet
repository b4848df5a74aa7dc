// A puzzle as it's asked for, which may leave its number to chance.
import ./maker { Grade, Recipe }
import ./puzzle { Side, Site }

// A seed that the program picks is short enough to copy from a printed sheet.
const fresh_seed_count = 1_000_000

pub data Request { site: Site, grade: Grade, seed: u64? }

pub fn Request.pick_recipe(self) -> Recipe {
  Recipe { site: @site, grade: @grade, seed: @seed else u64(Random.below(fresh_seed_count)) }
}

pub Request is Shown {
  fn text(self) -> Text {
    kind = "{@site.width}x{@site.height}-{@grade.name}"
    if @seed is some(seed) { "{kind}-{seed}" } else { kind }
  }
}

pub Request is FromText {
  misfit = "must be like 6x5-easy or 6x5-easy-42, with sides of 2 to 50 and a grade of easy, medium, hard or expert"

  fn read(text: Str) -> Request? {
    (size, some(rest)) = text.cut('-') else return none
    (width, some(height)) = size.cut('x') else return none
    (grade, number) = rest.cut('-')
    Request {
      site: Site { width: try read_side(width), height: try read_side(height) },
      grade: try Grade.from_name(grade),
      seed: if number is some(digits) { some(try digits.to_u64()) } else { none },
    }
  }
}

fn read_side(digits: Str) -> Side? { Side.of(try digits.parse_digits(10)) }
