expect Paper.read("a4") == Paper { width: 210, height: 297 }
expect Paper.read("a5") == Paper { width: 148, height: 210 }
expect Paper.read("letter") == Paper { width: 216, height: 279 }
expect Paper.read("297x210") == Paper { width: 297, height: 210 }

test "each side of the paper is 140 to 1000 mm" {
  for length in 0..=1100 {
    for text in ["{length}x200", "200x{length}"] {
      expect (Paper.read(text) is some(paper) and "{paper}" == text) == (140 <= length <= 1000)
    }
  }
}

test "nothing else is a paper" {
  for text in ["", "a3", "A4", "210", "210x", "x297", "210X297", "210x297x140", "210.5x297"] {
    expect Paper.read(text) is none
  }

  for text in ["+210x297", "210x-297", "210 x 297", "210x297mm", "18446744073709551826x297"] {
    expect Paper.read(text) is none
  }
}
