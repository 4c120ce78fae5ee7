// A folder's history files: which drives they're for, and which of their lines are whole.
import io

const extension = ".history"

// There's room for thousands of years of readings, but not for a file whose size is corrupt.
pub const max_history_bytes = 256 << 20

// They're sorted, so that a report doesn't depend on when each drive was first seen.
pub fn drive_names(folder: Path) -> List<Text> {
  claim if succeeds {
    any io.list_names(listed) returned file_names {
      listed == folder and is_permutation(result, file_names.filter_map(drive_name))
    }
  }

  claim if succeeds { result.is_sorted() }

  io.list_names(folder).filter_map(drive_name).sorted()
}

fn drive_name(file_name: Str) -> Text? {
  claim (result is not none) == (file_name.ends_with(".history") and file_name != ".history")
  claim if result is some(name) { file_name == "{name}.history" }

  name = try file_name.strip_suffix(extension)
  if name.is_empty() { none } else { name }
}

pub fn file_name_of(name: Str) -> Text { "{name}{extension}" }
pub fn history_file(folder: Path, name: Str) -> Path { "{folder}/{name}{extension}" }

// How a history ends. It's torn if its last line has no newline.
pub type Ending = whole | torn

pub spec fn ends_torn(history: [u8]) -> Bool {
  history.size > 0 and history[history.size - 1] != '\n'
}

// Leaves out a torn last line. Even one that looks complete may have lost some digits.
pub fn whole_lines(history: [u8]) -> [u8] {
  claim result.size <= history.size and result == history[..result.size]
  claim result.is_empty() or result[result.size - 1] == '\n'
  claim every at in result.size..history.size { history[at] != '\n' }

  if history.find_last('\n') is some(at) { history[..at + 1] } else { history[..0] }
}
