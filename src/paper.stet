// The paper that a page is printed on.

// In millimeters.
pub type Length = Int where 140 <= it <= 1000

pub data Paper { width: Length, height: Length }

pub Paper is Shown {
  fn text(self) -> Text { "{@width}x{@height}" }
}

pub Paper is FromText {
  misfit =
    "must be a4, a5, letter, or a size such as 297x210, in whole millimeters from 140 to 1000"

  fn read(text: Str) -> Paper? {
    match text {
      "a4" => Paper { width: 210, height: 297 }
      "a5" => Paper { width: 148, height: 210 }
      "letter" => Paper { width: 216, height: 279 }
      else => {
        (width, some(height)) = text.cut('x') else return none
        Paper { width: try read_length(width), height: try read_length(height) }
      }
    }
  }
}

fn read_length(digits: Str) -> Length? { Length.of(try digits.parse_digits(10)) }
