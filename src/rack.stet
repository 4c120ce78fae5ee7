// Keeps an index for each history file in a folder, and makes reports from them.
import glue
import grants
import io
import reopen
import tasks
import ./index { Index, NotBuilt }
import ./report { Report, Survey, Surveyed, Unreadable }
import ./trend { Period }

const extension = ".history"

// One rebuild gets past a torn line. The others are for a library that's killed meanwhile.
const max_rebuilds = 3

// There's no report, since one that left this drive out would have been changed by a crash.
pub data KeepsCrashing { name: Text }

pub KeepsCrashing is Shown {
  fn text(self) -> LogLine {
    "the index library keeps crashing on {@name}, so there's no report"
  }
}

pub type Rack { folder: Path, indexes: Map<Text, Index> }  // by drive name

pub fn Rack.new(folder: Path) -> Rack { Rack { folder, indexes: Map() } }

// Reports on the files as they are now. `grant` lets the library read the rack's folder. It's a
// parameter since a grant can't be kept in a record. Only main's own task may call this.
pub fn Rack.report(edit self, grant: grants.Readable, period: Period) -> Report {
  names = drive_names(@folder)
  @indexes.retain((name, _) => names.has(name))

  var made = Report { period }
  for name in names {
    file_name = "{name}{extension}"

    // One crash loses every drive's index. Each is reopened at its next use, and the update that
    // follows rebuilds it from its file.
    index =
      @indexes.get_or_insert_by(name, () => reopen.after_crash(() => Index.open(grant, file_name)))
    survey = survey_drive(index, "{@folder}/{file_name}", name, period) catch io.Error(e) {
      made.unreadable.push(Unreadable { name, reason: "{e.reason.error()}" })
      continue
    }

    made.surveyed.push(Surveyed { name, survey })
  }

  made
}

// They're sorted, so that a report doesn't depend on when each drive was first seen.
fn drive_names(folder: Path) -> Set<Text> {
  var names = List<Text>()
  for file_name in io.list_names(folder) {
    if file_name.strip_suffix(extension) is some(name) and not name.is_empty() { names.push(name) }
  }

  Set.of(names.sorted())
}

fn survey_drive(index: Index, file: Path, name: Str, period: Period) -> Survey {
  // The library can't read some files that this program can, such as links, or any file once the
  // folder has been replaced. So only our own read, below, decides that a file is unreadable.
  updated = survey_after(index, name, period, () => index.update()) catch glue.LibraryError(_) {
    none
  }

  if updated is some(survey) { return survey }

  // The library would crash on a torn line again, so it's given just the whole ones.
  for _ in 0..max_rebuilds {
    rebuilt = survey_after(index, name, period, () => index.rebuild(whole_lines(io.read(file))))
    if rebuilt is some(survey) { return survey }
  }

  fail KeepsCrashing { name }
}

// Calls `build`, and then surveys the index. Returns none if the library crashes meanwhile, or
// gives counts that shrink as a span widens. A survey is never pieced together from two tries.
fn survey_after<E: Copy>(
  index: Index,
  name: Str,
  period: Period,
  build: concurrent fn() fails E,
) -> Survey? {
  survey: Survey? = tasks.isolated(() => {
    build()

    // If the library died between two calls, the index has been reopened and is empty.
    read_survey(index, period) catch NotBuilt(_) { none }
  }) catch tasks.StopReport(_) {
    none
  }

  if survey is none { Log.line("the index library crashed on {name}") }
  survey
}

fn read_survey(index: Index, period: Period) -> Survey {
  [a, b, c, d] = period.windows()
  counts = index.count([a, b, c, d, period.whole()])
  Survey {
    windows: [counts[0], counts[1], counts[2], counts[3]],
    whole: counts[4],
    last_damaged_line: index.last_damaged_line(),
  }
}

// Leaves out a torn last line. Even one that looks complete may have lost some digits.
fn whole_lines(history: [u8]) -> [u8] {
  claim result.size <= history.size and result == history[..result.size]
  claim result.is_empty() or result[result.size - 1] == '\n'
  claim every at in result.size..history.size { history[at] != '\n' }

  if history.find_last('\n') is some(at) { history[..at + 1] } else { history[..0] }
}
