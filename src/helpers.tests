import time { Date }
import ./index { Counts }
import ./trend { Period }

pub fn date(text: Str) -> Date { Date.parse(text) else panic("the test's date is valid") }

// Returns a history with a reading each day, of which the last is on `last`. A none is a day that
// was missed.
pub fn history(last: Str, counts: [Int?]) -> Text {
  end = date(last)
  var text = ""
  for position, count in counts {
    day = end.plus_days(position + 1 - counts.size) else panic("the test's dates are in range")
    if count is some(sectors) { text.add("{day} reallocated={sectors} temperature=34\n") }
  }

  text
}

// Returns a history that's too long to write out. Its days are numbered from 0, up to 2027-01-06.
pub fn daily(days: Size, count_on: fn(Int) -> Int?) -> Text {
  history("2027-01-06", List.filled_by(days, count_on))
}

pub fn weeks() -> Period { Period.ending(date("2027-01-29"), 7) }

// Returns the counts for the windows of `weeks()`, with no reading missing.
pub fn complete_weeks(growth: [Size; 4]) -> [Counts; 4] {
  var windows = [Counts { readings: 8, growth: 0, earliest: 0, latest: 0 }; 4]
  for i, grown in growth { windows[i].growth = grown }
  windows
}
