// sector-trend report FOLDER [--window DAYS] [--growing SECTORS] [--through DATE]
// sector-trend watch FOLDER [--window DAYS] [--growing SECTORS] [--at TIME]
//
// Warns of drives whose count of reallocated sectors is growing faster and faster, and shows
// the others that are losing sectors. Those that have moved up since the day before are marked.
import cli
import grants
import io
import system
import tasks
import time { Date, TimeOfDay }
import zone
import ./index { Indexes }
import ./isolation
import ./mornings { Mornings, Progress, yesterday }
import ./rack { Rack }
import ./recovery
import ./report { Report }
import ./trend { Period, Threshold }

// Warns of drives whose reallocated sectors are growing faster and faster. FOLDER has a file named
// DRIVE.history for each drive.
data Options {
  command: Command,
  window: trend.WindowDays = 7,  // the length of each window
  growing: Threshold = 10,       // show a drive that isn't flagged if it lost this many sectors
}

type Command =
  | report(folder: cli.File, ReportOptions)  // print one report
  | watch(folder: cli.File, WatchOptions)    // print a report now, and then each morning

data ReportOptions {
  through: Date?,  // the last day of the last window, if not yesterday
}

data WatchOptions {
  // the local time of each report
  at: TimeOfDay = TimeOfDay { hour: 7, minute: 0, second: 0, ms: 0 },
}

Options is cli.Cli {
  command as "COMMAND", window as "--window DAYS", growing as "--growing SECTORS"
}

ReportOptions is cli.Cli { through as "--through DATE" }
WatchOptions is cli.Cli { at as "--at TIME" }

// A crash of the library is a panic in the call, which only an isolated task survives.
claim before Indexes.open(_, _) inside isolation.catch_crash { true }
claim before Indexes.update(_, _) inside isolation.catch_crash { true }
claim before Indexes.rebuild(_, _) inside isolation.catch_crash { true }
claim before Indexes.count(_, _) inside isolation.catch_crash { true }
claim before Indexes.last_gap(_, _) inside isolation.catch_crash { true }
claim before Indexes.last_drop(_, _, _) inside isolation.catch_crash { true }
claim before Indexes.last_damaged_line(_) inside isolation.catch_crash { true }

// No counts are taken from an index that has been left as it was since an earlier try or morning.
claim before Indexes.count(_, _) inside recovery.try_survey_once {
  Indexes.update returned _ or Indexes.rebuild returned _
}

// Every rebuild goes through the function that's proved to leave out a torn line.
claim never uses Indexes.rebuild except [recovery.rebuild]

// No file is read without a limit, since running out of memory would hold back every warning.
// Both readers have the same one, so that a crash doesn't decide whether a file is too large.
claim before Indexes.update(_, max_bytes) { max_bytes == 256 << 20 }
claim before io.read(_, max_bytes) inside rack.Rack.report { max_bytes == 256 << 20 }

// No report is worded on no drives, since it would read as good news.
claim before Report.text(made, _) { made.surveyed.size + made.unreadable.size > 0 }

// How often the watcher retries a report, and sees whether the clock or its zone has been set.
const check_interval = 1m

// Returns the exit code, which is 1 if a history file couldn't be read.
fn report_once(
  folder: Path,
  window_days: trend.WindowDays,
  threshold: Threshold,
  through: Date?,
) -> u8 {
  // It prints the report that was made, and nothing else.
  claim if succeeds {
    any Rack.report(_, _, period) returned made {
      io.printed() == made.text(threshold).bytes
        and period.window_days == window_days
        and (if through is some(date) { period.last_day == date.day_number() })
        and (result == 0) == made.unreadable.is_empty()
    }
  }

  last_day = through else yesterday(zone.local(system.time_zone()), Clock.now())
  period = Period.ending(last_day, window_days)
  var drives = Rack.new(folder)
  made = drives.report(grants.readable(folder), period)
  io.write_stdout(made.text(threshold))
  if made.unreadable.is_empty() { 0 } else { 1 }
}

fn watch(folder: Path, window_days: trend.WindowDays, threshold: Threshold, at: TimeOfDay) {
  claim before io.write_stdout(printed) {
    last Rack.report(_, _, period) returned made
      and period.window_days == window_days
      and printed == "{made.text(threshold)}\n".bytes
  }

  // However often the library crashes, the watcher doesn't give up.
  claim never (fails recovery.KeepsCrashing(_))

  var schedule = Mornings { local: zone.local(system.time_zone()), at }
  var drives = Rack.new(folder), progress = Progress.starting
  loop {
    now = Clock.now()
    (this_morning, next_morning) = schedule.around(now)
    if progress != :reported(this_morning) {
      period = Period.ending(schedule.last_day(now, progress), window_days)
      if try_report(edit drives, folder, period, progress) is some(made) {
        io.write_stdout("{made.text(threshold)}\n")
        progress = :reported(this_morning)
      } else if progress == :starting {
        progress = :held_back
      }
    }

    if tasks.sleep((next_morning - Clock.now()).clamp(0s, check_interval)) is not :woke { return }

    schedule.local = zone.local(system.time_zone()) catch e {
      Log.line("sector-trend: {e}; keeping to the last time zone")
      continue
    }
  }
}

// Returns none if the watcher should try again, and fails if it should give up.
fn try_report(edit drives: Rack, folder: Path, period: Period, progress: Progress) -> Report? {
  drives.report(grants.readable(folder), period) catch e {
    // A folder that can't be read at the start, or has no histories, is probably the wrong one.
    // Once a try has found histories there, even one that was held back, it may just be unmounted.
    if progress == :starting and e is io.Error(_) | rack.NoHistories(_) { fail e }
    Log.line("sector-trend: {e}; trying again in {check_interval}")
    none
  }
}

fn run(options: Options) -> u8 {
  match options.command {
    :report(folder, chosen) =>
      report_once(folder.path(), options.window, options.growing, chosen.through)
    :watch(folder, chosen) => {
      watch(folder.path(), options.window, options.growing, chosen.at)
      0
    }
  }
}

fn main() -> u8 {
  options = cli.read<Options>("sector-trend") catch e { return cli.report(e) }
  run(options) catch e { io.report(2, "sector-trend: {e}") }
}
