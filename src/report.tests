import ./helpers { complete_weeks, weeks }
import ./index { Counts, Span }

fn drive(name: Str, growth: [Size; 4]) -> Surveyed {
  windows = complete_weeks(growth)
  whole = Counts { readings: 29, growth: growth.sum(), earliest: 100, latest: 100 }
  Surveyed {
    name,
    survey: Survey {
      windows,
      earlier_windows: windows,
      whole,
      last_gap: none,
      last_drop: none,
      last_damaged_line: none,
      ending: :whole,
    },
  }
}

test "a quiet rack gets just the heading" {
  expect Report { period: weeks(), surveyed: [drive("sda", [0, 0, 0, 0])] }.text(10)
    == "Reallocated sectors through 2027-01-29: 0 of 1 drive flagged\n"
}

test "flagged drives are ranked by their latest growth, and ties go by name" {
  drives = [
    drive("sdd", [0, 1, 2, 8]),
    drive("sdb", [50, 50, 50, 50]),
    drive("sdc", [0, 1, 2, 30]),
    drive("sda", [5, 6, 7, 8]),
  ]
  expect Report { period: weeks(), surveyed: drives }.text(10) == """
    Reallocated sectors through 2027-01-29: 3 of 4 drives flagged, 1 growing

    Growth in the 7 days up to each date:
    Rank  Drive  2027-01-08  2027-01-15  2027-01-22  2027-01-29  Count
       1  sdc            +0          +1          +2         +30    100
       2  sda            +5          +6          +7          +8    100
       3  sdd            +0          +1          +2          +8    100

    Growing but not flagged, in the 7 days up to each date:
    Rank  Drive  2027-01-08  2027-01-15  2027-01-22  2027-01-29  Total  Count
       1  sdb           +50         +50         +50         +50   +200    100

    """
}

test "growing drives are ranked by the total of their complete windows, and ties go by name" {
  var gappy = drive("gappy", [5, 9000, 3, 3])
  gappy.survey.windows[1].readings = 7
  drives = [
    drive("sdc", [0, 0, 0, 11]),
    drive("sdb", [3, 3, 2, 2]),
    gappy,
    drive("sda", [12, 0, 0, 0]),
  ]
  expect Report { period: weeks(), surveyed: drives }.ranked(:growing, 10)
      .map(listed => listed.name)
    == ["sda", "gappy", "sdc", "sdb"]
  expect ranked_rows(weeks(), :growing, [gappy], 10)[1]
    == ["1", "gappy", "+5", "?", "+3", "+3", "+11", "100"]
}

test "the first line counts the growing drives with commas, and only if there are any" {
  report = Report { period: weeks(), surveyed: List.filled(1000, drive("sda", [9, 0, 0, 0])) }
  expect report.text(9).lines()[0].ends_with(": 0 of 1,000 drives flagged, 1,000 growing")
  expect report.text(10) == "Reallocated sectors through 2027-01-29: 0 of 1,000 drives flagged\n"
}

test "a drive that can't be judged is named, with the reason" {
  var gappy = drive("sda", [0, 1, 2, 3])
  gappy.survey.windows[2].readings = 6
  gappy.survey.whole.readings = 27
  gappy.survey.last_gap = Span { first: weeks().last_day - 10, last: weeks().last_day - 9 }
  gappy.survey.last_damaged_line = 17
  unreadable = Unreadable { name: "odd\nname", reason: "permission denied" }
  expect Report { period: weeks(), surveyed: [gappy], unreadable: [unreadable] }.text(10) == """
    Reallocated sectors through 2027-01-29: 0 of 2 drives flagged

    Not judged:
    sda       27 of 29 readings; last gap 2027-01-19 to 2027-01-20; line 17 is damaged
    odd\u{fffd}name  can't be read: permission denied

    """
}

table Pace | growth: [Size; 4] {
  quiet    | [0, 0, 0, 0]
  steady   | [5, 5, 5, 5]
  sudden   | [0, 0, 0, 4_000_000_000]
  rising   | [0, 1, 2, 3]
}

data Change { name: Text, was: Pace, now: Pace, has_gap: Bool }

test "a mark changes nothing else in a report, whatever the names" (changes: List<Change>) {
  var unmarked = Report { period: weeks() }, marked = Report { period: weeks() }
  for change in changes {
    var listed = drive(change.name, change.now.growth)
    if change.has_gap { listed.survey.windows[0].readings = 7 }
    listed.survey.earlier_windows = listed.survey.windows
    unmarked.surveyed.push(listed)
    listed.survey.earlier_windows = complete_weeks(change.was.growth)
    marked.surveyed.push(listed)
  }

  expect marked.text(10).replace("  new\n", "\n") == unmarked.text(10)
}
