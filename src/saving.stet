// Finds what's in the way of a save.
import file_details
import io
import system { Setting }

pub data Blocked { folder: Path, blocker: Path }

pub Blocked is Shown {
  fn text(self) -> LogLine { "can't save in {@folder}, since {@blocker} isn't a folder" }
}

// Fails if the folder, or one above it, exists but is neither a folder nor a link to one. Only by
// looking at each in turn can a broken link be told from a folder that's yet to be made.
pub fn check_folder(folder: Setting) {
  claim never uses files except [io.exists, io.stat]

  var above: Setting = ""
  for name in folder.split_settings("/") {
    place: Setting = "{above}{name}"
    above = "{place}/"
    if name.is_empty() or not io.exists("{place}") { continue }
    if io.stat("{place}")?.kind != :folder {
      fail Blocked { folder: "{folder}", blocker: "{place}" }
    }
  }
}

pub data Taken { file: Path }

pub Taken is Shown {
  fn text(self) -> LogLine {
    "{@file} already exists, and isn't what this run would save. Remove it, or use another folder."
  }
}

// Fails unless the name is free, or is that of a plain file with just these contents.
pub fn check_not_taken(file: Path, contents: [u8]) {
  found = file_details.metadata(file, follow: false) else return
  if found.kind != :file or found.size != contents.size or io.read(file) != contents {
    fail Taken { file }
  }
}
