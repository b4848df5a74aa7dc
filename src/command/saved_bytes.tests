// A page's command can be repeated only while it saves the same bytes. So a failure here on a page
// means that the commands of pages that are already saved would be refused.
import crc
import server/scenarios { run_command }
import ../main { saved_files, with_tool }

test "sheets, pages and their keys are saved byte for byte as before" with scenarios {
  (arguments, checksum) = each(
    ("--width 2 --height 7 --grade medium --seed 1", 0x8e8b66fa),
    ("--width 9 --height 4 --seed 1", 0x6d64e650),
    ("--paper a4 --seed 1", 0x39fd761b),
    ("--paper a5 --width 7 --height 3 --seed 1 --also 2x5-easy-2 --name 松の谷", 0x391f7472),
    ("--paper 297x210 --width 12 --seed 1 --also 5x5-easy-1 --no-zeros --name Pines", 0xf2d93c91),
  )

  with_tool(() => {
    files = saved_files(run_command("{arguments} --out sheets"))
    expect Int(crc.crc32(0, files.join(""))) == checksum
  })
}
