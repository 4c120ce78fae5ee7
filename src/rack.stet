// Keeps an index for each history file in a folder, and makes reports from them.
import glue
import grants
import io
import tasks
import ./index { Index, NotBuilt }
import ./report { Report, Survey, Surveyed, Unreadable }
import ./trend { Period }

const extension = ".history"

// One rebuild gets past a torn line. The others are for a library that's killed meanwhile.
const max_rebuilds = 3

// There's no report, since one that left this drive out would have been changed by a crash.
pub data KeepsCrashing { name: Text }

pub KeepsCrashing is Shown {
  fn text(self) -> LogLine {
    "the index library keeps crashing on {@name}, so there's no report"
  }
}

pub type Rack { folder: Path, indexes: Map<Text, Index> }  // by drive name

pub fn Rack.new(folder: Path) -> Rack { Rack { folder, indexes: Map() } }

// Reports on the files as they are now. `grant` lets the library read the rack's folder. It's a
// parameter since a grant can't be kept in a record.
pub fn Rack.report(edit self, grant: grants.Readable, period: Period) -> Report {
  names = drive_names(@folder)
  @indexes.retain((name, _) => names.has(name))

  var made = Report { period }
  for name in names {
    survey = @survey_drive(grant, name, period) catch io.Error(e) {
      made.unreadable.push(Unreadable { name, reason: "{e.reason.error()}" })
      continue
    }

    made.surveyed.push(Surveyed { name, survey })
  }

  made
}

// They're sorted, so that a report doesn't depend on when each drive was first seen.
fn drive_names(folder: Path) -> Set<Text> {
  var names = List<Text>()
  for file_name in io.list_names(folder) {
    if file_name.strip_suffix(extension) is some(name) and not name.is_empty() { names.push(name) }
  }

  Set.of(names.sorted())
}

fn Rack.survey_drive(edit self, grant: grants.Readable, name: Str, period: Period) -> Survey {
  // The library can't read some files that this program can, such as links, or any file once the
  // folder has been replaced. So only our own read, below, decides that a file is unreadable.
  updated = @survey_after(grant, name, period, index => index.update()) catch glue.LibraryError(_) {
    none
  }

  if updated is some(survey) { return survey }

  // The library would crash on a torn line again, so it's given just the whole ones.
  file: Path = "{@folder}/{name}{extension}"
  for _ in 0..max_rebuilds {
    rebuilt = @survey_after(grant, name, period, index => index.rebuild(whole_lines(io.read(file))))
    if rebuilt is some(survey) { return survey }
  }

  fail KeepsCrashing { name }
}

// Calls `build` on the drive's index, and then surveys it. Returns none if the library crashes
// meanwhile, or gives counts that can't be true. A survey is never pieced together from two tries.
fn Rack.survey_after<E: Copy>(
  edit self,
  grant: grants.Readable,
  name: Str,
  period: Period,
  build: concurrent fn(Index) fails E,
) -> Survey? {
  survey: Survey? = {
    index = @indexes.get_or_insert_by(name, () => open_index(grant, name))
    tasks.isolated(() => {
      build(index)
      read_survey(index, period) catch NotBuilt(_) { none }
    })
  } catch tasks.StopReport(_) {
    none
  }

  if survey is none {
    Log.line("the index library crashed on {name}")

    // One crash loses every drive's index. Each is rebuilt from its file when it's next needed.
    @indexes.clear()
  }

  survey
}

// An isolated task's result is copied, and an index can't be, so a new one is passed out in this.
shared port Handover = Slot { put, take_out }

type Slot { index: Index? = none }

fn Slot.put(edit self, take index: Index) { @index = index }
fn Slot.take_out(edit self) -> Index? { @index.take() }

// This can't use `reopen.after_crash`, which has to run in main's own task. A crash of the library
// during that call would end the program.
fn open_index(grant: grants.Readable, name: Str) -> Index {
  with Handover = Slot {} {
    tasks.isolated(() => Handover.put(Index.open(grant, "{name}{extension}")))
    Handover.take_out() else panic("the task filled the slot")
  }
}

fn read_survey(index: Index, period: Period) -> Survey {
  [a, b, c, d] = period.windows()
  counts = index.count([a, b, c, d, period.whole()])
  Survey {
    windows: [counts[0], counts[1], counts[2], counts[3]],
    whole: counts[4],
    last_damaged_line: index.last_damaged_line(),
  }
}

// Leaves out a torn last line. Even one that looks complete may have lost some digits.
fn whole_lines(history: [u8]) -> [u8] {
  claim result.size <= history.size and result == history[..result.size]
  claim result.is_empty() or result[result.size - 1] == '\n'
  claim every at in result.size..history.size { history[at] != '\n' }

  if history.find_last('\n') is some(at) { history[..at + 1] } else { history[..0] }
}
