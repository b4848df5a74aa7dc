// Finds what's in the way of a save.
import file_details
import io

pub data Taken { file: Path }

pub Taken is Shown {
  fn text(self) -> LogLine {
    "{@file} already exists, and isn't what this run would save. Remove it, or use another folder."
  }
}

// Fails unless the name is free, or is that of a plain file with just these contents.
pub fn check_not_taken(file: Path, contents: [u8]) {
  found = file_details.metadata(file, follow: false) else return
  if found.kind != :file or found.size != contents.size or io.read(file) != contents {
    fail Taken { file }
  }
}

pub fn save_unless_taken(file: Path, contents: [u8]) {
  io.save_new(file, contents) catch io.Error { reason: :exists, .. } {
    check_not_taken(file, contents)
  }
}
