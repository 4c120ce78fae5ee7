fn berlin() -> Zone { zone.local("CET-1CEST,M3.5.0,M10.5.0/3") }
fn moment(text: Str) -> Moment { time.parse(text) else panic("the test's time is valid") }

fn around(at: Str, now: Str) -> (Moment, Moment) {
  mornings = Mornings { local: berlin(), at: TimeOfDay.parse(at) else panic("it's a valid time") }
  mornings.around(moment(now))
}

test "a morning has come at its very first moment" {
  expect around("07:00", "2027-01-07T06:59:59+01:00")
    == (moment("2027-01-06T07:00:00+01:00"), moment("2027-01-07T07:00:00+01:00"))
  expect around("07:00", "2027-01-07T07:00:00+01:00")
    == (moment("2027-01-07T07:00:00+01:00"), moment("2027-01-08T07:00:00+01:00"))
}

test "a time that the clocks skip still comes that day" {
  expect around("02:30", "2027-03-28T01:00:00+01:00").1 == moment("2027-03-28T03:30:00+02:00")
}

test "a time that the clocks show twice comes once" {
  expect around("02:30", "2027-10-31T02:10:00+01:00")
    == (moment("2027-10-31T02:30:00+02:00"), moment("2027-11-01T02:30:00+01:00"))
}

test "a report goes by the date that it was due on for an hour, and then ends yesterday" {
  mornings = Mornings { local: berlin(), at: TimeOfDay { hour: 23, minute: 30, second: 0, ms: 0 } }
  (now, last_day) = each(
    ("2027-01-07T23:30:00+01:00", "2027-01-06"),
    ("2027-01-08T00:00:00+01:00", "2027-01-06"),
    ("2027-01-08T00:30:00+01:00", "2027-01-06"),
    ("2027-01-08T00:30:00.001+01:00", "2027-01-07"),
    ("2027-01-08T23:29:59+01:00", "2027-01-07"),
  )
  progress = Progress.reported(moment("2027-01-06T23:30:00+01:00"))
  expect "{mornings.last_day(moment(now), progress)}" == last_day
}

test "a first report ends yesterday, even if it was held back until just after one was due" {
  mornings = Mornings { local: berlin(), at: TimeOfDay { hour: 23, minute: 30, second: 0, ms: 0 } }
  progress = each(Progress.starting, Progress.held_back)
  expect "{mornings.last_day(moment("2027-01-08T00:10:00+01:00"), progress)}" == "2027-01-07"
}

test "yesterday goes by the local date" {
  expect "{yesterday(berlin(), moment("2027-01-06T23:30:00Z"))}" == "2027-01-06"
}
