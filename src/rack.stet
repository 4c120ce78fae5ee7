// Keeps an index for each history file in a folder, and makes reports from them.
import glue
import grants
import io
import ./index { Index }
import ./report { Report, Survey, Surveyed, Unreadable }
import ./trend { Period }

const extension = ".history"

pub type Rack { folder: Path, indexes: Map<Text, Index> }  // by drive name

pub fn Rack.new(folder: Path) -> Rack { Rack { folder, indexes: Map() } }

// Reports on the files as they are now. `grant` lets the library read the rack's folder. It's a
// parameter since a grant can't be kept in a record.
pub fn Rack.report(edit self, grant: grants.Readable, period: Period) -> Report {
  names = drive_names(@folder)
  @indexes.retain((name, _) => names.has(name))

  var made = Report { period }
  for name in names {
    file_name = "{name}{extension}"
    index = @indexes.get_or_insert_by(name, () => Index.open(grant, file_name))
    survey = survey_drive(index, "{@folder}/{file_name}", period) catch io.Error(e) {
      made.unreadable.push(Unreadable { name, reason: "{e.reason.error()}" })
      continue
    }

    made.surveyed.push(Surveyed { name, survey })
  }

  made
}

// They're sorted, so that a report doesn't depend on when each drive was first seen.
fn drive_names(folder: Path) -> Set<Text> {
  var names = List<Text>()
  for file_name in io.list_names(folder) {
    if file_name.strip_suffix(extension) is some(name) and not name.is_empty() { names.push(name) }
  }

  Set.of(names.sorted())
}

fn survey_drive(index: Index, file: Path, period: Period) -> Survey {
  // The library can't read some files that this program can, such as links, or any file once the
  // folder has been replaced. So only our own read decides that a file is unreadable.
  index.update() catch glue.LibraryError(_) { index.rebuild(whole_lines(io.read(file))) }
  read_survey(index, period)
}

fn read_survey(index: Index, period: Period) -> Survey {
  [a, b, c, d] = period.windows()
  counts = index.count([a, b, c, d, period.whole()])
  Survey {
    windows: [counts[0], counts[1], counts[2], counts[3]],
    whole: counts[4],
    last_damaged_line: index.last_damaged_line(),
  }
}

// Leaves out a torn last line. Even one that looks complete may have lost some digits.
fn whole_lines(history: [u8]) -> [u8] {
  claim result.size <= history.size and result == history[..result.size]
  claim result.is_empty() or result[result.size - 1] == '\n'
  claim every at in result.size..history.size { history[at] != '\n' }

  if history.find_last('\n') is some(at) { history[..at + 1] } else { history[..0] }
}
