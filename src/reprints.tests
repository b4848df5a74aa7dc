// A printed sheet carries only its size, grade and number, and those have to make its key for as
// long as the sheet is around. So a failure here means that old sheets have lost their keys. Mend
// the change that caused it, and don't update what's expected.
import crc
import ./maker { Grade, Recipe }
import ./plain_text
import ./puzzle { Site }

// Draws the key, which shows the trees and the counts as well as the tents.
fn key(width: Int, height: Int, grade: Grade, seed: u64) -> Text {
  edition = maker.make(Recipe { site: Site { width, height }, grade, seed }) else return "none"
  plain_text.draw(edition.puzzle, edition.answer.tents())
}

test "easy no. 482913 keeps its key" {
  expect key(8, 8, :easy, 482913) == """
    A T . . A T A .  3
    T . . T T . . .  0
    A . . A . A T A  4
    . . . . . . . T  0
    . . A . T . A T  2
    A T T . A . . .  2
    T . A T . . . .  1
    A . . . . . . .  1
    4 0 2 1 2 1 2 1

    """
}

test "medium no. 482913 keeps its key" {
  expect key(8, 8, :medium, 482913) == """
    A T . . . . . .  1
    . . T A . . A .
    T . . . . . T .  0
    A . A T . . T A
    . . . . . A . .  1
    A . T . . T . .  1
    T . A . . . T A
    A T . . A T . .  2
    4       1     2

    """
}

test "hard no. 482913 keeps its key" {
  expect key(8, 8, :hard, 482913) == """
    . T T A T A . T
    . A . T . . . A
    . . . A . . . .
    . A . . . . . .  1
    . T . . A . A T
    A T . . T . . .
    . . T . . . . A  1
    A T A T A . . T  3
      2 1   2

    """
}

test "expert no. 482913 keeps its key" {
  expect key(8, 8, :expert, 482913) == """
    A . . . A . . .  2
    T T A . T . A T
    . . . . . T . .  0
    . A . A . A . .
    . T . T . . . A  1
    . . . . . . . T  0
    . A T . A . . .
    . . . . T . T A  1
            2     2

    """
}

// Hardly any seed makes the planting take a worse camp to get out of a dead end. This one does.
test "a camp that met a dead end keeps its key" {
  expect key(2, 3, :easy, 29409) == """
    . .  0
    A T  1
    . .  0
    1 0

    """
}

// This takes 1,250 camps, the most of any seed below a million at its size and grade.
test "a puzzle that took many camps keeps its key" {
  expect key(3, 3, :expert, 6635) == """
    . T A  1
    T . .
    A . .
    1

    """
}

// These have the ends of the range that the program picks from, and of what --seed takes.
const seeds: List<u64> = [0, 1, 2, 3, 999_999, 1 << 32, u64.max_value()]

// One number that stands for the keys of all those seeds.
fn checksum(width: Int, height: Int, grade: Grade) -> u32 {
  crc.crc32(0, seeds.map(seed => key(width, height, grade, seed)).join("\n"))
}

// Tiny sites need many camps, and large ones need many repairs.
test checksum {
  2, 3, :easy     => 0x5a21f3c0
  2, 3, :medium   => 0x18bfe197
  2, 3, :hard     => 0xc233dda6
  2, 3, :expert   => 0x72de3c90
  3, 3, :easy     => 0x8f1b1e35
  3, 3, :medium   => 0xa0678e12
  3, 3, :hard     => 0xc2415b2f
  3, 3, :expert   => 0xb4026425
  2, 15, :easy    => 0x7582ecbf
  2, 15, :medium  => 0x497a8e49
  2, 15, :hard    => 0x55ec94b1
  2, 15, :expert  => 0x5871304f
  9, 4, :easy     => 0xdf35ef0f
  9, 4, :medium   => 0x75076672
  9, 4, :hard     => 0x1c6672ed
  9, 4, :expert   => 0x4c0e4210
  8, 8, :easy     => 0xa9051368
  8, 8, :medium   => 0xf50d635a
  8, 8, :hard     => 0x73f37db8
  8, 8, :expert   => 0xc5bdafc5
  13, 11, :easy   => 0x2b201cd7
  13, 11, :medium => 0x03c5a2cf
  13, 11, :hard   => 0xfaac52cf
  13, 11, :expert => 0xa4e28678
  50, 2, :easy    => 0x9f77ab3e
  50, 2, :medium  => 0x0691e32a
  50, 2, :hard    => 0x9e48d6ca
  50, 2, :expert  => 0x84c76914
  2, 50, :easy    => 0xd0fe8641
  2, 50, :medium  => 0xa6b04666
  2, 50, :hard    => 0x08565733
  2, 50, :expert  => 0xf173664c
}
