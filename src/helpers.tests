import time { Date }

// Returns a history with a reading each day, of which the last is on `last`. A none is a day that
// was missed.
pub fn history(last: Str, counts: [u32?]) -> Text {
  end = Date.parse(last) else panic("the test's date is valid")
  var text = ""
  for position, count in counts {
    date = end.plus_days(position + 1 - counts.size) else panic("the test's dates are in range")
    if count is some(sectors) { text.add("{date} reallocated={sectors} temperature=34\n") }
  }

  text
}
