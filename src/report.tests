fn weeks() -> Period {
  Period.ending(Date.parse("2027-01-29") else panic("the date is valid"), 7)
}

fn drive(name: Str, growth: [Size; 4]) -> Surveyed {
  var windows = [Counts { readings: 8, growth: 0, latest: 100 }; 4]
  for i, grown in growth { windows[i].growth = grown }
  whole = Counts { readings: 29, growth: growth.sum(), latest: 100 }
  Surveyed { name, survey: Survey { windows, whole, last_damaged_line: none } }
}

test "an empty rack gets just the heading" {
  expect Report { period: weeks() }.text()
    == "Reallocated sectors through 2027-01-29: 0 of 0 drives flagged\n"
}

test "flagged drives are ranked by their latest growth, and ties go by name" {
  drives = [
    drive("sdd", [0, 1, 2, 8]),
    drive("sdb", [50, 50, 50, 50]),
    drive("sdc", [0, 1, 2, 30]),
    drive("sda", [5, 6, 7, 8]),
  ]
  expect Report { period: weeks(), surveyed: drives }.text() == """
    Reallocated sectors through 2027-01-29: 3 of 4 drives flagged

    Growth in the 7 days up to each date:
    Rank  Drive  2027-01-08  2027-01-15  2027-01-22  2027-01-29  Count
       1  sdc            +0          +1          +2         +30    100
       2  sda            +5          +6          +7          +8    100
       3  sdd            +0          +1          +2          +8    100

    """
}

test "a drive that can't be judged is named, with the reason" {
  var gappy = drive("sda", [0, 1, 2, 3])
  gappy.survey.windows[2].readings = 6
  gappy.survey.whole.readings = 27
  gappy.survey.last_damaged_line = 17
  unreadable = Unreadable { name: "odd\nname", reason: "permission denied" }
  expect Report { period: weeks(), surveyed: [gappy], unreadable: [unreadable] }.text() == """
    Reallocated sectors through 2027-01-29: 0 of 2 drives flagged

    Not judged:
    sda       27 of 29 readings; line 17 is damaged
    odd\u{fffd}name  can't be read: permission denied

    """
}
