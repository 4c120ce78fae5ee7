// Surveys a drive in spite of the library's crashes, by rebuilding its index from its file.
import glue
import grants
import io
import tasks
import ./histories { Ending, ends_torn, history_file, max_history_bytes, whole_lines }
import ./index { Index, Indexes, NotBuilt }
import ./isolation { catch_crash, open_index }
import ./survey { Survey, ask_index, has_earlier_answer, has_last_drop, is_answer_for }
import ./trend { Period }

// One rebuild gets past a torn line. The others are for a library that's killed meanwhile.
const max_rebuilds = 3

// There's no report, since one that left this drive out would have been changed by a crash.
pub data KeepsCrashing { name: Text }

pub KeepsCrashing is Shown {
  fn text(self) -> LogLine {
    "the index library keeps crashing on {@name}, so there's no report"
  }
}

// First has the library update the drive's index, and then rebuilds it if that fails. `indexes` has
// the whole folder's, by drive name.
pub fn survey_with_retries(
  edit indexes: Map<Text, Index>,
  grant: grants.Readable,
  folder: Path,
  name: Str,
  period: Period,
) -> Survey {
  claim if succeeds { is_answer_for(period, result) }
  claim if succeeds { has_earlier_answer(period, result) }
  claim if succeeds { has_last_drop(period, result) }

  // No crash or error of the library makes a drive count as unreadable.
  claim if fails io.Error(_) { io.read failed _ }

  // A rebuild doesn't judge this drive by another's readings.
  claim before io.read(path, _) { path == history_file(folder, name) }

  // A file is only called torn if it was read and found so, and never because of a crash.
  claim if succeeds and result.ending == :torn {
    any io.read(_, _) returned history { ends_torn(history) }
  }

  claim if succeeds and result.ending == :whole {
    Indexes.update returned _ or any io.read(_, _) returned history { not ends_torn(history) }
  }

  // The library can't read some files that this program can, such as links, or any file once the
  // folder has been replaced. So only our own read, below, decides that a file is unreadable.
  updated = try_survey_once(edit indexes, grant, name, period, index => {
    index.update(max_history_bytes)
    Ending.whole  // The library would have crashed on a torn line.
  }) catch glue.LibraryError(_) {
    none
  }

  if updated is some(survey) { return survey }

  file = history_file(folder, name)
  for _ in 0..max_rebuilds {
    rebuilt = try_survey_once(edit indexes, grant, name, period, index => rebuild(index, file))
    if rebuilt is some(survey) { return survey }
  }

  fail KeepsCrashing { name }
}

// The library would crash on a torn line again, so it's given just the whole ones. The ending goes
// by the file's bytes, since a crash can have other causes.
fn rebuild(index: Index, file: Path) -> Ending {
  claim before Indexes.rebuild(_, lines) {
    last io.read(path, _) returned history and path == file and lines == whole_lines(history)
  }

  claim if succeeds {
    last io.read(_, _) returned history and (result == :torn) == ends_torn(history)
  }

  contents = io.read(file, max_history_bytes)
  kept = whole_lines(contents)
  index.rebuild(kept)
  if kept.size < contents.size { :torn } else { :whole }
}

// Calls `build` to bring the drive's index up to date, and then asks it. Returns none if the
// library crashes meanwhile, or gives counts that can't be true. A survey is never pieced together
// from two tries.
fn try_survey_once<E: Copy>(
  edit indexes: Map<Text, Index>,
  grant: grants.Readable,
  name: Str,
  period: Period,
  build: concurrent fn(Index) -> Ending fails E,
) -> Survey? {
  survey: Survey? = {
    index = indexes.get_or_insert_by(name, () => open_index(grant, histories.file_name_of(name)))
    catch_crash(() => {
      ending = build(index)
      ask_index(index, period, ending) catch NotBuilt(_) { none }
    })
  } catch tasks.StopReport(_) {
    none
  }

  if survey is none {
    Log.line("the index library crashed on {name}")

    // One crash loses every drive's index. Each is rebuilt from its file when it's next needed.
    indexes.clear()
  }

  survey
}
