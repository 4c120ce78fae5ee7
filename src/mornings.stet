// Works out when the watcher's reports are due.
import time { Date, TimeOfDay }
import zone { LocalTime, Zone }

pub data Mornings { local: Zone, at: TimeOfDay }

// Returns the last morning that has come by `now`, and the first that hasn't.
pub fn Mornings.around(self, now: Moment) -> (Moment, Moment) {
  claim result.0 <= now < result.1

  // Around a change of the clocks, one date's morning can fall on another, so this searches.
  var date = @local.to_local(now).date
  while @on(date) > now { date = days_after(date, -1) }
  while @on(days_after(date, 1)) <= now { date = days_after(date, 1) }

  (@on(date), @on(days_after(date, 1)))
}

// Each date has one morning, even if the clocks skip that time or show it twice.
fn Mornings.on(self, date: Date) -> Moment {
  match @local.to_moment(LocalTime { date, time: @at }) {
    :unique(moment) => moment
    :ambiguous(first, _) => first
    :skipped(_, later) => later
  }
}

// Returns the last day of a report that's made now. Today's readings may not have been taken yet.
pub fn yesterday(local: Zone, now: Moment) -> Date { days_after(local.to_local(now).date, -1) }

fn days_after(date: Date, days: Int) -> Date {
  date.plus_days(days) else panic("the clock is between the years 1 and 9998")
}
