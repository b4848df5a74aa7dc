fn is_kept(typed: Str) -> Bool {
  Name.read(system.decode_file_name(typed)) is some(name) and "{name}" == typed
}

test "a name is kept as it's typed" {
  expect is_kept(
    each("Pine Hollow", "  Pine   Hollow ", "Tom & Zoë's <Pine>", "Zoe\u{308}", "\u{10feff}")
  )
}

test "a name has 1 to 40 characters, however many bytes they take" {
  (char, count) = (each("W", "ë", "松", "🌲"), each(0, 1, 40, 41))
  expect is_kept(char.repeat(count)) == (1 <= count <= 40)
}

test "a name isn't all spaces" {
  expect Name.read(each(" ", "   ", "\u{a0}", " \u{3000}")) is none
}

test "a name has no control character, and nothing that SVG can't hold" {
  char = each("\u{0}", "\t", "\n", "\u{1b}", "\u{7f}", "\u{85}", "\u{9f}", "\u{fffe}", "\u{ffff}")
  expect Name.read("Pine{char}Hollow") is none
}

expect Name.read(system.decode_file_name(['Z', 'o', 0xeb])) is none

// Every character of these general categories.
fn characters_of(labels: [Str]) -> List<Char> {
  var found = List<Char>()
  for code in 0..=0x10ffff {
    if Char.of(u32(code)) is some(char) and labels.has(unicode.category(char).label) {
      found.push(char)
    }
  }

  found
}

test "spaces and format characters make a name only beside something that shows" {
  blanks = characters_of(["Zs", "Cf"])
  expect blanks.has('\u{200b}') and blanks.has('\u{3000}') and blanks.has('\u{e007f}')
  for char in blanks {
    expect Name.read("{char}") is none and Name.read("\u{200d} {char} \u{feff}") is none
    expect is_kept("{char}P") and is_kept("P{char}")
  }
}

test "a name stays on one line" {
  char = each("\u{2028}", "\u{2029}")
  expect Name.read("{each("", "Pine")}{char}{each("", "Hollow")}") is none
}
