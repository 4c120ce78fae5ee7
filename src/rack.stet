// Keeps an index for each history file in a folder, and makes reports from them.
import glue
import grants
import io
import system
import tasks
import ./index { Counts, Index, Indexes, NotBuilt }
import ./report { Ending, Report, Survey, Surveyed, Unreadable }
import ./trend { Period }

const extension = ".history"

// There's room for thousands of years of readings, but not for a file whose size is corrupt.
const max_history_bytes = 256 << 20

// One rebuild gets past a torn line. The others are for a library that's killed meanwhile.
const max_rebuilds = 3

// There's no report, since one on no drives would read as good news.
pub data NoHistories {}

pub NoHistories is Shown {
  fn text(self) -> LogLine { "the folder has no history files" }
}

// There's no report, since one that left this drive out would have been changed by a crash.
pub data KeepsCrashing { name: Text }

pub KeepsCrashing is Shown {
  fn text(self) -> LogLine {
    "the index library keeps crashing on {@name}, so there's no report"
  }
}

pub type Rack { folder: Path, indexes: Map<Text, Index> }  // by drive name

pub fn Rack.new(folder: Path) -> Rack { Rack { folder, indexes: Map() } }

// Reports on the files as they are now. `grant` lets the library read the rack's folder. It's a
// parameter since a grant can't be kept in a record.
pub fn Rack.report(edit self, grant: grants.Readable, period: Period) -> Report {
  claim if succeeds { result.period == period }

  // A report has a drive, and one history is enough for it, whatever that holds.
  claim if succeeds { result.surveyed.size + result.unreadable.size > 0 }
  claim if fails NoHistories(_) {
    any drive_names(folder) returned names { folder == @folder and names.is_empty() }
  }

  // Each history file's drive is in the report once, and nothing else is.
  claim if succeeds {
    any drive_names(folder) returned names {
      folder == @folder and is_permutation(drives_in(result), names)
    }
  }

  // Each is listed with what its own survey gave, or else that survey couldn't read the file.
  claim if succeeds {
    every drive in result.surveyed {
      any Rack.survey_with_retries(_, _, name, asked) returned survey {
        name == drive.name and asked == period and survey == drive.survey
      }
    }
  }

  claim if succeeds {
    every drive in result.unreadable {
      Rack.survey_with_retries(name: drive.name) failed io.Error(_)
    }
  }

  // No file is read in a way that gets around the limit on its size, which main.stet claims.
  claim never uses files except [io.list_names, io.read, Indexes]

  names = drive_names(@folder)
  if names.is_empty() { fail NoHistories {} }

  present = Set.of(names)
  @indexes.retain((name, _) => present.has(name))

  var made = Report { period }
  for at, name in names {
    invariant is_permutation(drives_in(made), names[..at])

    survey = @survey_with_retries(grant, name, period) catch io.Error(e) {
      made.unreadable.push(Unreadable { name, reason: "{e.reason.error()}" })
      continue
    }

    made.surveyed.push(Surveyed { name, survey })
  }

  made
}

spec fn drives_in(made: Report) -> [Text] {
  made.surveyed.map(drive => drive.name) + made.unreadable.map(drive => drive.name)
}

// They're sorted, so that a report doesn't depend on when each drive was first seen.
fn drive_names(folder: Path) -> List<Text> {
  claim if succeeds {
    any io.list_names(listed) returned file_names {
      listed == folder and is_permutation(result, file_names.filter_map(drive_name))
    }
  }

  claim if succeeds { result.is_sorted() }

  io.list_names(folder).filter_map(drive_name).sorted()
}

fn drive_name(file_name: Str) -> Text? {
  claim (result is not none) == (file_name.ends_with(".history") and file_name != ".history")
  claim if result is some(name) { file_name == "{name}.history" }

  name = try file_name.strip_suffix(extension)
  if name.is_empty() { none } else { name }
}

fn Rack.survey_with_retries(
  edit self,
  grant: grants.Readable,
  name: Str,
  period: Period,
) -> Survey {
  claim if succeeds { is_answer_for(period, result) }
  claim if succeeds { has_earlier_answer(period, result) }
  claim if succeeds { has_last_drop(period, result) }

  // No crash or error of the library makes a drive count as unreadable.
  claim if fails io.Error(_) { io.read failed _ }

  // A rebuild doesn't judge this drive by another's readings.
  claim before io.read(path, _) { path == history_file(old @folder, name) }

  // A file is only called torn if it was read and found so, and never because of a crash.
  claim if succeeds and result.ending == :torn {
    any io.read(_, _) returned history { ends_torn(history) }
  }

  claim if succeeds and result.ending == :whole {
    Indexes.update returned _ or any io.read(_, _) returned history { not ends_torn(history) }
  }

  // The library can't read some files that this program can, such as links, or any file once the
  // folder has been replaced. So only our own read, below, decides that a file is unreadable.
  updated = @try_survey_once(grant, name, period, index => {
    index.update(max_history_bytes)
    Ending.whole  // The library would have crashed on a torn line.
  }) catch glue.LibraryError(_) {
    none
  }

  if updated is some(survey) { return survey }

  file = history_file(@folder, name)
  for _ in 0..max_rebuilds {
    rebuilt = @try_survey_once(grant, name, period, index => rebuild(index, file))
    if rebuilt is some(survey) { return survey }
  }

  fail KeepsCrashing { name }
}

fn history_file(folder: Path, name: Str) -> Path { "{folder}/{name}{extension}" }

// The library would crash on a torn line again, so it's given just the whole ones. The ending goes
// by the file's bytes, since a crash can have other causes.
fn rebuild(index: Index, file: Path) -> Ending {
  claim before Indexes.rebuild(_, lines) {
    last io.read(path, _) returned history and path == file and lines == whole_lines(history)
  }

  claim if succeeds {
    last io.read(_, _) returned history and (result == :torn) == ends_torn(history)
  }

  contents = io.read(file, max_history_bytes)
  kept = whole_lines(contents)
  index.rebuild(kept)
  if kept.size < contents.size { :torn } else { :whole }
}

spec fn ends_torn(history: [u8]) -> Bool { history.size > 0 and history[history.size - 1] != '\n' }

// Calls `build` to bring the drive's index up to date, and then asks it. Returns none if the
// library crashes meanwhile, or gives counts that can't be true. A survey is never pieced together
// from two tries.
fn Rack.try_survey_once<E: Copy>(
  edit self,
  grant: grants.Readable,
  name: Str,
  period: Period,
  build: concurrent fn(Index) -> Ending fails E,
) -> Survey? {
  survey: Survey? = {
    index = @indexes.get_or_insert_by(name, () => open_index(grant, name))
    catch_crash(() => {
      ending = build(index)
      ask_index(index, period, ending) catch NotBuilt(_) { none }
    })
  } catch tasks.StopReport(_) {
    none
  }

  if survey is none {
    Log.line("the index library crashed on {name}")

    // One crash loses every drive's index. Each is rebuilt from its file when it's next needed.
    @indexes.clear()
  }

  survey
}

// Fails with a `tasks.StopReport` if the library crashes during `calls`. This has a name of its own
// so that the claims in main.stet can refer to it.
fn catch_crash<R: Copy + Owned, E: Copy>(calls: concurrent fn() -> R fails E) -> R {
  tasks.isolated(calls)
}

// An isolated task's result is copied, and an index can't be, so a new one is passed out in this.
shared port Handover = Slot { put, take_out }

type Slot { index: Index? = none }

fn Slot.put(edit self, take index: Index) { @index = index }
fn Slot.take_out(edit self) -> Index? { @index.take() }

// This can't use `reopen.after_crash`, which has to run in main's own task. A crash of the library
// during that call would end the program.
fn open_index(grant: grants.Readable, name: Str) -> Index {
  file_name = system.raw_name_bytes("{name}{extension}")
  with Handover = Slot {} {
    catch_crash(() => Handover.put(Index.open(grant, file_name)))
    Handover.take_out() else panic("the task filled the slot")
  }
}

// Whether one answer from the library gave these counts, for the period's windows and its whole.
spec fn is_answer_for(period: Period, survey: Survey) -> Bool {
  any Indexes.count(_, spans) returned counts {
    spans.size == 5
      and counts.size == 5
      and (every i in 0..trend.window_count {
        spans[i] == period.windows()[i] and counts[i] == survey.windows[i]
      })
      and spans[4] == period.whole()
      and counts[4] == survey.whole
  }
}

// Whether one answer gave the earlier counts, for the windows of the report for one day earlier.
// They're only missing if there's no such report.
spec fn has_earlier_answer(period: Period, survey: Survey) -> Bool {
  if period.day_earlier() is some(earlier) {
    survey.earlier_windows is some(windows)
      and any Indexes.count(_, spans) returned counts {
        spans.size == 5 and counts.size == 5 and every i in 0..trend.window_count {
          spans[i] == earlier.windows()[i] and counts[i] == windows[i]
        }
      }
  } else {
    survey.earlier_windows is none
  }
}

// Whether the drop is the one that the library gave for the whole period. There's one exactly when
// the count climbed by less than it grew, so no drop can take sectors off unseen.
spec fn has_last_drop(period: Period, survey: Survey) -> Bool {
  (survey.last_drop is not none)
      == (Int(survey.whole.latest) - Int(survey.whole.earliest) < survey.whole.growth)
    and any Indexes.last_drop(_, span, _) returned drop {
      span == period.whole() and drop == survey.last_drop
    }
}

fn ask_index(index: Index, period: Period, ending: Ending) -> Survey {
  claim if succeeds { is_answer_for(period, result) }
  claim if succeeds { has_earlier_answer(period, result) }
  claim if succeeds { has_last_drop(period, result) }

  // A report can't contradict itself, as by "29 of 29 readings" for a drive that isn't judged.
  claim if succeeds {
    trend.is_judged(period, result.windows) == (result.whole.readings == period.whole().days())
  }

  claim if succeeds and trend.is_judged(period, result.windows) {
    result.windows.sum(window => window.growth) == result.whole.growth
  }

  // A total never has more sectors than the drive lost in the period.
  claim if succeeds { trend.total(period, result.windows) <= result.whole.growth }

  (windows, whole) = count_period(index, period)
  Survey {
    windows,
    earlier_windows: period.day_earlier().map(earlier => count_period(index, earlier).0),
    whole,
    last_gap: index.last_gap(period.whole()),
    last_drop: index.last_drop(period.whole(), whole),
    last_damaged_line: index.last_damaged_line(),
    ending,
  }
}

// Returns the counts for the period's windows, and for its whole. They're asked for together, so
// that they're checked against each other.
fn count_period(index: Index, period: Period) -> ([Counts; trend.window_count], Counts) {
  [a, b, c, d] = period.windows()
  counts = index.count([a, b, c, d, period.whole()])
  ([counts[0], counts[1], counts[2], counts[3]], counts[4])
}

// Leaves out a torn last line. Even one that looks complete may have lost some digits.
fn whole_lines(history: [u8]) -> [u8] {
  claim result.size <= history.size and result == history[..result.size]
  claim result.is_empty() or result[result.size - 1] == '\n'
  claim every at in result.size..history.size { history[at] != '\n' }

  if history.find_last('\n') is some(at) { history[..at + 1] } else { history[..0] }
}
