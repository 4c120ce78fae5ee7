// Works out when the watcher's reports are due, and the day that each ends on.
import time { Date, TimeOfDay }
import zone { LocalTime, Zone }

pub data Mornings { local: Zone, at: TimeOfDay }

// How far a watcher has got.
pub type Progress =
  | starting          // It hasn't yet tried to make a report.
  | held_back         // It has tried, but crashes held back its first report.
  | reported(Moment)  // It has printed the report for the morning at that moment.

// Returns the last morning that has come by `now`, and the first that hasn't.
pub fn Mornings.around(self, now: Moment) -> (Moment, Moment) {
  claim result.0 <= now < result.1

  date = @latest_date(now)
  (@on(date), @on(days_after(date, 1)))
}

// Returns the last day of the watcher's report, if it's made now. The first report isn't scheduled,
// so it ends yesterday, however many tries it takes. A later one goes by its morning's own date for
// an hour, so that no day is skipped if midnight passes meanwhile.
pub fn Mornings.last_day(self, now: Moment, progress: Progress) -> Date {
  if progress is :starting | :held_back { return yesterday(@local, now) }

  date = @latest_date(now)
  if now - @on(date) <= 1h { days_after(date, -1) } else { yesterday(@local, now) }
}

// Returns the date of the last morning that has come by `now`.
fn Mornings.latest_date(self, now: Moment) -> Date {
  claim @on(result) <= now < @on(days_after(result, 1))

  // Around a change of the clocks, one date's morning can fall on another, so this searches.
  var date = @local.to_local(now).date
  while @on(date) > now { date = days_after(date, -1) }
  while @on(days_after(date, 1)) <= now { date = days_after(date, 1) }

  date
}

// Each date has one morning, even if the clocks skip that time or show it twice.
fn Mornings.on(self, date: Date) -> Moment {
  match @local.to_moment(LocalTime { date, time: @at }) {
    :unique(moment) => moment
    :ambiguous(first, _) => first
    :skipped(_, later) => later
  }
}

// Returns a report's usual last day. Today's readings may not have been taken yet.
pub fn yesterday(local: Zone, now: Moment) -> Date { days_after(local.to_local(now).date, -1) }

fn days_after(date: Date, days: Int) -> Date {
  date.plus_days(days) else panic("the clock is between the years 1 and 9998")
}
