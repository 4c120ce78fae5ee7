// sector-trend report FOLDER [--window DAYS] [--through DATE]
//
// Warns of drives whose count of reallocated sectors is growing faster and faster.
import cli
import grants
import io
import system
import time { Date }
import zone { Zone }
import ./rack { Rack }
import ./trend { Period }

// Warns of drives whose reallocated sectors are growing faster and faster. FOLDER has a file named
// DRIVE.history for each drive.
data Options {
  command: Command,
  window: trend.WindowDays = 7,  // the length of each window
}

type Command =
  | report(folder: cli.File, ReportOptions)  // print one report

data ReportOptions {
  through: Date?,  // the last day of the last window, if not yesterday
}

Options is cli.Cli { command as "COMMAND", window as "--window DAYS" }
ReportOptions is cli.Cli { through as "--through DATE" }

// Today's readings may not have been taken yet, so a report ends the day before.
fn yesterday(local: Zone) -> Date {
  local.to_local(Clock.now()).date.plus_days(-1) else panic("the clock is past the year 0")
}

// Returns the exit code, which is 1 if a history file couldn't be read.
fn report_once(folder: Path, window_days: trend.WindowDays, through: Date?) -> u8 {
  period = Period.ending(through else yesterday(zone.local(system.time_zone())), window_days)
  var drives = Rack.new(folder)
  made = drives.report(grants.readable(folder), period)
  io.write_stdout(made.text())
  if made.unreadable.is_empty() { 0 } else { 1 }
}

fn run(options: Options) -> u8 {
  match options.command {
    :report(folder, chosen) => report_once(folder.path(), options.window, chosen.through)
  }
}

fn main() -> u8 {
  options = cli.read<Options>("sector-trend") catch e { return cli.report(e) }
  run(options) catch e { io.report(2, "sector-trend: {e}") }
}
