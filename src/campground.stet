// The campground's name, as it may head a page.
import system
import unicode

const max_characters = 40

pub type Name { typed: Text }

pub Name is Shown {
  fn text(self) -> Text { @typed }
}

pub Name is FromText {
  misfit = "must have 1 to 40 characters, not all spaces or format characters, and none that's a control character or a line break, or that SVG can't hold"

  fn read(argument: Str) -> Name? {
    // An argument's bytes arrive escaped if they aren't UTF-8.
    typed = try system.raw_name_bytes(argument).into_text()
    if typed.char_count() > max_characters or typed.chars.all(is_blank) { return none }
    if typed.chars.all(is_allowed) { Name { typed } } else { none }
  }
}

fn is_blank(char: Char) -> Bool { char.is_space() or unicode.category(char) == :format }

// A name has one line. Apart from control characters, SVG can't hold just U+FFFE and U+FFFF.
fn is_allowed(char: Char) -> Bool {
  unicode.category(char) is not (:control | :line_separator | :paragraph_separator)
    and char is not ('\u{fffe}' | '\u{ffff}')
}
