// Keeps an index for each history file in a folder, and makes reports from them.
import glue
import grants
import io
import tasks
import ./histories { Ending, drive_names, ends_torn, history_file, max_history_bytes, whole_lines }
import ./index { Index, Indexes, NotBuilt }
import ./isolation
import ./report { Report, Surveyed, Unreadable }
import ./survey { Survey, ask_index, has_earlier_answer, has_last_drop, is_answer_for }
import ./trend { Period }

// One rebuild gets past a torn line. The others are for a library that's killed meanwhile.
const max_rebuilds = 3

// There's no report, since one on no drives would read as good news.
pub data NoHistories {}

pub NoHistories is Shown {
  fn text(self) -> LogLine { "the folder has no history files" }
}

// There's no report, since one that left this drive out would have been changed by a crash.
pub data KeepsCrashing { name: Text }

pub KeepsCrashing is Shown {
  fn text(self) -> LogLine {
    "the index library keeps crashing on {@name}, so there's no report"
  }
}

pub type Rack { folder: Path, indexes: Map<Text, Index> }  // by drive name

pub fn Rack.new(folder: Path) -> Rack { Rack { folder, indexes: Map() } }

// Reports on the files as they are now. `grant` lets the library read the rack's folder. It's a
// parameter since a grant can't be kept in a record.
pub fn Rack.report(edit self, grant: grants.Readable, period: Period) -> Report {
  claim if succeeds { result.period == period }

  // A report has a drive, and one history is enough for it, whatever that holds.
  claim if succeeds { result.surveyed.size + result.unreadable.size > 0 }
  claim if fails NoHistories(_) {
    any drive_names(folder) returned names { folder == @folder and names.is_empty() }
  }

  // Each history file's drive is in the report once, and nothing else is.
  claim if succeeds {
    any drive_names(folder) returned names {
      folder == @folder and is_permutation(drives_in(result), names)
    }
  }

  // Each is listed with what its own survey gave, or else that survey couldn't read the file.
  claim if succeeds {
    every drive in result.surveyed {
      any Rack.survey_with_retries(_, _, name, asked) returned survey {
        name == drive.name and asked == period and survey == drive.survey
      }
    }
  }

  claim if succeeds {
    every drive in result.unreadable {
      Rack.survey_with_retries(name: drive.name) failed io.Error(_)
    }
  }

  // No file is read in a way that gets around the limit on its size, which main.stet claims.
  claim never uses files except [io.list_names, io.read, Indexes]

  names = drive_names(@folder)
  if names.is_empty() { fail NoHistories {} }

  present = Set.of(names)
  @indexes.retain((name, _) => present.has(name))

  var made = Report { period }
  for at, name in names {
    invariant is_permutation(drives_in(made), names[..at])

    survey = @survey_with_retries(grant, name, period) catch io.Error(e) {
      made.unreadable.push(Unreadable { name, reason: "{e.reason.error()}" })
      continue
    }

    made.surveyed.push(Surveyed { name, survey })
  }

  made
}

spec fn drives_in(made: Report) -> [Text] {
  made.surveyed.map(drive => drive.name) + made.unreadable.map(drive => drive.name)
}

fn Rack.survey_with_retries(
  edit self,
  grant: grants.Readable,
  name: Str,
  period: Period,
) -> Survey {
  claim if succeeds { is_answer_for(period, result) }
  claim if succeeds { has_earlier_answer(period, result) }
  claim if succeeds { has_last_drop(period, result) }

  // No crash or error of the library makes a drive count as unreadable.
  claim if fails io.Error(_) { io.read failed _ }

  // A rebuild doesn't judge this drive by another's readings.
  claim before io.read(path, _) { path == history_file(old @folder, name) }

  // A file is only called torn if it was read and found so, and never because of a crash.
  claim if succeeds and result.ending == :torn {
    any io.read(_, _) returned history { ends_torn(history) }
  }

  claim if succeeds and result.ending == :whole {
    Indexes.update returned _ or any io.read(_, _) returned history { not ends_torn(history) }
  }

  // The library can't read some files that this program can, such as links, or any file once the
  // folder has been replaced. So only our own read, below, decides that a file is unreadable.
  updated = @try_survey_once(grant, name, period, index => {
    index.update(max_history_bytes)
    Ending.whole  // The library would have crashed on a torn line.
  }) catch glue.LibraryError(_) {
    none
  }

  if updated is some(survey) { return survey }

  file = history_file(@folder, name)
  for _ in 0..max_rebuilds {
    rebuilt = @try_survey_once(grant, name, period, index => rebuild(index, file))
    if rebuilt is some(survey) { return survey }
  }

  fail KeepsCrashing { name }
}

// The library would crash on a torn line again, so it's given just the whole ones. The ending goes
// by the file's bytes, since a crash can have other causes.
fn rebuild(index: Index, file: Path) -> Ending {
  claim before Indexes.rebuild(_, lines) {
    last io.read(path, _) returned history and path == file and lines == whole_lines(history)
  }

  claim if succeeds {
    last io.read(_, _) returned history and (result == :torn) == ends_torn(history)
  }

  contents = io.read(file, max_history_bytes)
  kept = whole_lines(contents)
  index.rebuild(kept)
  if kept.size < contents.size { :torn } else { :whole }
}

// Calls `build` to bring the drive's index up to date, and then asks it. Returns none if the
// library crashes meanwhile, or gives counts that can't be true. A survey is never pieced together
// from two tries.
fn Rack.try_survey_once<E: Copy>(
  edit self,
  grant: grants.Readable,
  name: Str,
  period: Period,
  build: concurrent fn(Index) -> Ending fails E,
) -> Survey? {
  survey: Survey? = {
    index = @indexes.get_or_insert_by(
      name,
      () => isolation.open_index(grant, histories.file_name_of(name)),
    )
    isolation.catch_crash(() => {
      ending = build(index)
      ask_index(index, period, ending) catch NotBuilt(_) { none }
    })
  } catch tasks.StopReport(_) {
    none
  }

  if survey is none {
    Log.line("the index library crashed on {name}")

    // One crash loses every drive's index. Each is rebuilt from its file when it's next needed.
    @indexes.clear()
  }

  survey
}
