// A puzzle as it's asked for, which may leave its number to chance.
import ./maker { Edition, Grade, Recipe }
import ./puzzle { Side, Site }
import ./rules { shows_no_zero }

// A seed that the program picks is short enough to copy from a printed sheet.
const fresh_seed_count = 1_000_000

// On a narrow site nearly every puzzle needs a 0, so the search for one that doesn't has to end.
const max_seed_tries = 20

pub data Request { site: Site, grade: Grade, seed: u64? }

// Makes the puzzle to print. Returns none as soon as a number gives no puzzle.
pub fn Request.fulfill(self, no_zeros: Bool) -> Edition? {
  claim last maker.make_with_or_without_zeros returned made and made == result
  claim if result is some(edition) {
    result == maker.make_with_or_without_zeros(edition.recipe, no_zeros)
      and edition.recipe.site == @site
      and edition.recipe.grade == @grade
      and (@seed is none or @seed == edition.recipe.seed)
  }

  // A number is passed over only for a 0.
  claim before maker.make_with_or_without_zeros {
    every maker.make_with_or_without_zeros returned made {
      made is some(edition) and not shows_no_zero(edition.puzzle)
    }
  }

  // The limit is written out, to check max_seed_tries.
  claim maker.make.calls.size <= if no_zeros and @seed is none { 20 } else { 1 }
  claim if no_zeros and @seed is none and result is some(edition) {
    shows_no_zero(edition.puzzle) or maker.make.calls.size == 20
  }

  var tries_left = if no_zeros and @seed is none { max_seed_tries } else { 1 }
  loop {
    edition = try maker.make_with_or_without_zeros(@pick_recipe(), no_zeros)
    tries_left -= 1
    if tries_left == 0 or not edition.puzzle.shows_zero() { return edition }
  }
}

fn Request.pick_recipe(self) -> Recipe {
  Recipe { site: @site, grade: @grade, seed: @seed else u64(Random.below(fresh_seed_count)) }
}

// Files and messages name a puzzle just as --also would ask for it, such as 6x5-easy-42.
pub fn label(recipe: Recipe) -> Text {
  "{Request { site: recipe.site, grade: recipe.grade, seed: recipe.seed }}"
}

pub Request is Shown {
  fn text(self) -> Text {
    kind = "{@site.width}x{@site.height}-{@grade.name}"
    if @seed is some(seed) { "{kind}-{seed}" } else { kind }
  }
}

pub Request is FromText {
  misfit = "must be like 6x5-easy or 6x5-easy-42, with sides of 2 to 50 and a grade of easy, medium, hard or expert"

  fn read(text: Str) -> Request? {
    (size, some(rest)) = text.cut('-') else return none
    (width, some(height)) = size.cut('x') else return none
    (grade, number) = rest.cut('-')
    Request {
      site: Site { width: try read_side(width), height: try read_side(height) },
      grade: try Grade.from_name(grade),
      seed: if number is some(digits) { some(try digits.to_u64()) } else { none },
    }
  }
}

fn read_side(digits: Str) -> Side? { Side.of(try digits.parse_digits(10)) }
