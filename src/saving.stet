// Names the files of a sheet, a page and their keys, and saves them in --out's folder.
import file_details
import io
import system { Setting }
import ./campground { Name }
import ./maker { Edition }
import ./page
import ./page_layout { PageLayout }
import ./request { label }
import ./sheet

pub data Blocked { folder: Path, blocker: Path }

pub Blocked is Shown {
  fn text(self) -> LogLine { "can't save in {@folder}, since {@blocker} isn't a folder" }
}

// Fails if the folder, or one above it, exists but is neither a folder nor a link to one. Only by
// looking at each in turn can a broken link be told from a folder that's yet to be made.
pub fn check_folder(folder: Setting) {
  claim never uses files except [io.exists, io.stat]

  var above: Setting = ""
  for name in folder.split_settings("/") {
    place: Setting = "{above}{name}"
    above = "{place}/"
    if name.is_empty() or not io.exists("{place}") { continue }
    if io.stat("{place}")?.kind != :folder {
      fail Blocked { folder: "{folder}", blocker: "{place}" }
    }
  }
}

// The files are named for their recipe, so they never replace another puzzle's.
pub fn save_sheet_and_key(folder: Path, edition: Edition, no_zeros: Bool) {
  // No file is read.
  claim never uses files except [io.make_folders, io.save]

  (key_file, sheet_file) = file_names(label(edition.recipe), no_zeros)
  io.make_folders(folder)

  // The key goes first, so that a failure can't leave a puzzle without one.
  write_over("{folder}/{key_file}", sheet.draw_key(edition))
  write_over("{folder}/{sheet_file}", sheet.draw_puzzle(edition.unsolved()))
}

pub fn save_page_and_key(
  folder: Path,
  layout: PageLayout,
  campground_name: Name?,
  editions: [Edition],
  no_zeros: Bool,
) {
  // Nothing that's already there is changed, even if another run has only just saved it.
  claim never uses files except [check_not_taken, io.make_folders, io.save_new]

  labels = editions.map(edition => label(edition.recipe))
  (key_file, page_file) = file_names("page-{layout.paper}-{labels.join("+")}", no_zeros)
  puzzles = editions.map(edition => edition.unsolved())
  files = [
    (key_file, page.draw_key(layout, campground_name, editions)),
    (page_file, page.draw_puzzles(layout, campground_name, puzzles)),
  ]

  io.make_folders(folder)

  // Another campground's page may have the same file names. If either is taken, neither is saved.
  for (file, svg) in files { check_not_taken(folder, file, svg) }
  for (file, svg) in files { write_unless_taken(folder, file, svg) }
}

// Returns the key's name, and then the puzzle's. Files without zeros don't replace the usual ones.
fn file_names(subject: Str, no_zeros: Bool) -> (Text, Text) {
  stem = if no_zeros { "tents-{subject}-no-zeros" } else { "tents-{subject}" }
  ("{stem}-key.svg", "{stem}.svg")
}

fn write_over(file: Path, svg: Str) {
  io.save(file, svg)
  Log.line("saved {file}")
}

fn write_unless_taken(folder: Path, file_name: Str, svg: Str) {
  file: Path = "{folder}/{file_name}"

  // A file that exists may be this one, from an earlier run. But another run may also have saved
  // something else there since the caller checked, so it's checked again.
  io.save_new(file, svg) catch io.Error { reason: :exists, .. } {
    check_not_taken(folder, file_name, svg)
  }

  Log.line("saved {file}")
}

pub data Taken { file: Path }

pub Taken is Shown {
  fn text(self) -> LogLine {
    "{@file} already exists, and isn't what this run would save. Remove it, or use another folder."
  }
}

// Fails unless the name is free, or is that of a plain file with just these contents.
fn check_not_taken(folder: Path, file_name: Str, contents: [u8]) {
  // This is the only place where a file is read, and it reads no other.
  claim never uses files except [file_details.metadata, io.read]
  claim before file_details.metadata(path) { path.bytes == path_in(folder, file_name).bytes }
  claim before io.read(path) { path.bytes == path_in(folder, file_name).bytes }

  file: Path = "{folder}/{file_name}"
  found = file_details.metadata(file, follow: false) else return
  if found.kind != :file or found.size != contents.size or io.read(file) != contents {
    fail Taken { file }
  }
}

// For claims, which can't write out a Path. A name in one can't have a slash or climb out of its
// folder.
fn path_in(folder: Path, file_name: Str) -> Path { "{folder}/{file_name}" }
