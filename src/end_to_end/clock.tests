// When the watcher's reports come, and which day each ends on, as the clock and its zone change.
import time { TimeOfDay }
import tzdata
import server/scenarios {
  HostProcess, move_clock, remove_file, run_command, start_command, wait, write_file,
}
import ../helpers { date, history }
import ../main { report_count, with_rack }
import ../mornings { Mornings }

fn set_time_zone(name: Str) {
  write_file("/etc/localtime", tzdata.tzif(name) else panic("the test's zone exists"))
}

// Returns the last day of each report so far.
fn last_days(watcher: HostProcess) -> List<Text> {
  watcher.stdout().lines().filter_map(line => {
    copy (try line.strip_prefix("Reallocated sectors through ")).first_bytes(10)
  })
}

test "the watcher reports at its start, and then once each morning" with scenarios {
  with_rack([("sda.history", "")], () => {
    watcher = start_command("watch rack")
    wait(21h + 55m)
    expect report_count(watcher) == 1
    wait(10m)
    expect report_count(watcher) == 2
    wait(23h)
    expect report_count(watcher) == 2
  })
}

test "a clock that's set forward or back gives one report, for the new date" with scenarios {
  (days, last_day) = each((10, "2027-03-10"), (-10, "2027-02-18"))
  with_rack([("sda.history", "")], () => {
    watcher = start_command("watch rack")
    wait(1m)
    move_clock(24h * days)
    wait(5m)
    expect report_count(watcher) == 2 and watcher.stdout().contains("through {last_day}")
  })
}

test "a watcher follows a change of the machine's time zone" with scenarios {
  with_rack([("sda.history", "")], () => {
    watcher = start_command("watch rack")
    wait(1m)
    set_time_zone("America/Los_Angeles")
    wait(22h + 5m)  // It's 07:06 by the old zone, and 23:06 on the day before by the new one.
    expect watcher.stdout().ends_with("{run_command("report rack").stdout}\n")
  })
}

test "from any zone to any other, the next report is a fresh run's, at 07:00 there" with scenarios {
  zones = ["Pacific/Pago_Pago", "Asia/Kathmandu", "Pacific/Kiritimati"]
  first = each(zones)
  second = each(zones)
  with_rack([("sda.history", "")], () => {
    set_time_zone(first)
    watcher = start_command("watch rack")
    wait(1m)
    set_time_zone(second)
    wait(5m)

    there = tzdata.load(second) else panic("the test's zone exists")
    seven = TimeOfDay { hour: 7, minute: 0, second: 0, ms: 0 }
    morning = Mornings { local: there, at: seven }.around(Clock.now()).1
    wait(morning - Clock.now() - 1m)
    earlier = watcher.stdout()
    wait(2m)
    expect watcher.stdout() == "{earlier}{run_command("report rack").stdout}\n"
  })
}

test "a time zone that can no longer be read doesn't stop the watcher" with scenarios {
  with_rack([("sda.history", "")], () => {
    watcher = start_command("watch rack --at 09:30")
    wait(1m)
    write_file("/etc/localtime", "damaged")
    wait(1h)
    expect report_count(watcher) == 2 and watcher.stderr().contains("keeping to the last time zone")
  })
}

test "a watcher's first report ends yesterday, even just after one was due" with scenarios {
  with_rack([("sda.history", "")], () => {
    move_clock(15h + 10m)
    watcher = start_command("watch rack --at 23:30")
    wait(1m)
    expect last_days(watcher) == ["2027-03-01"]
  })
}

test "a report that's due just before midnight doesn't skip a day" with scenarios {
  with_rack([("sda.history", "")], () => {
    watcher = start_command("watch rack --at 23:59:59.999")
    wait(14h + 59m + 30s)
    move_clock(1s)  // The watcher is asleep until then, so it wakes after midnight.
    wait(1m)
    expect last_days(watcher) == ["2027-02-28", "2027-02-28"]
  })
}

test "a report isn't moved to the next day by clocks that jump from 23:00 to midnight"
    with scenarios {
  with_rack([("sda.history", "")], () => {
    set_time_zone("America/Nuuk")
    move_clock(24h * 25)  // It's 07:00 on March 26 there, and the clocks jump on the 27th.
    watcher = start_command("watch rack --at 23:00")
    wait(24h * 3)
    expect last_days(watcher) == ["2027-03-25", "2027-03-25", "2027-03-26", "2027-03-27"]
  })
}

test "a report that's tried again after midnight keeps its day, unless it's over an hour late"
    with scenarios {
  (missing_for, last_day) = each((45m, "2027-02-28"), (65m, "2027-03-01"))
  drive = history("2027-02-28", [0, 0, 1, 3, 6])
  with_rack([("sda.history", drive)], () => {
    watcher = start_command("watch rack --window 1 --at 23:30")
    wait(1m)
    first = watcher.stdout()
    remove_file("rack/sda.history")
    wait(14h + 29m + missing_for)
    write_file("rack/sda.history", drive)
    wait(2m)

    fresh = run_command("report rack --window 1 --through {last_day}").stdout
    expect watcher.stdout() == "{first}{fresh}\n"
  })
}

// The clocks change within two days after each date.
table ClockChange    | zone_name: Str     | date: Str {
  none_at_all        | "UTC"              | "2027-12-30"
  on_to_midnight     | "America/Nuuk"     | "2027-03-26"
  back_from_midnight | "America/Nuuk"     | "2027-10-29"
  on_from_midnight   | "America/Havana"   | "2027-03-13"
  back_to_midnight   | "America/Havana"   | "2027-11-06"
  back_over_midnight | "America/St_Johns" | "2010-11-06"
}

type MinutesToMidnight = Int where 1 <= it <= 24 * 60
type MinutesLate = Int where 0 <= it <= 58  // It may take the watcher another to wake.

test "at any time of day, reports that are up to an hour late end on one day after another" (
  change: ClockChange,
  to_midnight: MinutesToMidnight,
  late: MinutesLate,
) with scenarios {
  minutes = 24 * 60 - to_midnight
  at = TimeOfDay { hour: minutes / 60, minute: minutes % 60, second: 0, ms: 0 }
  there = tzdata.load(change.zone_name) else panic("the test's zone exists")
  first = date(change.date)
  with_rack([("sda.history", "")], () => {
    set_time_zone(change.zone_name)
    move_clock(there.start_of_day(first) - 10s - Clock.now())
    watcher = start_command("watch rack --at {at}")
    wait(1s)

    var expected = last_days(watcher)
    for day in 0..4 {
      due = Mornings { local: there, at }.around(Clock.now()).1
      move_clock(due + 1m * late - Clock.now())
      wait(1m + 1s)
      expected.push("{first.plus_days(day - 1) else panic("the date is in range")}")
    }

    expect last_days(watcher) == expected
  })
}
