// Which days a report looks at, and when a window is complete.
import server/scenarios
import ../helpers { history }
import ../main { report_on }

test "a reading from the far future doesn't move the windows" with scenarios {
  drive = history("2027-02-28", [0, 0, 1, 3, 6])
  expect report_on([("sda.history", "9999-12-31 reallocated=1\n{drive}")], "--window 1")
    == report_on([("sda.history", drive)], "--window 1")
}

test "old growth is only flagged in a report through its own date" with scenarios {
  drive = history("2026-06-30", [0, 0, 1, 3, 6])
  expect report_on([("sda.history", drive)], "--window 1").contains("0 of 1 drive flagged")
  expect report_on([("sda.history", drive)], "--window 1 --through 2026-06-30")
    .contains("1 of 1 drive flagged")
}

test "a missing day leaves its window incomplete, or both where two meet" with scenarios {
  rack: List<(Str, Text)> = [
    ("meet.history", history("2027-01-06", [0, 5, 10, 20, none, 200, 300, 301, 303])),
    ("inside.history", history("2027-01-06", [0, 0, 0, 0, 0, 0, 0, none, 5000])),
    ("quiet.history", history("2027-01-04", [10, 20, 30, 40, 50, 60, 70])),
    ("twice.history", history("2027-01-06", [7, 7, none, none, 7, 7, 7, 7])),
    ("late.history", history("2027-01-06", [1, none, none, none, none, none, 4, 10, 16, 99])),
  ]
  expected = """
    Reallocated sectors through 2027-01-06: 0 of 5 drives flagged, 3 growing

    Growing but not flagged, in the 2 days up to each date:
    Rank  Drive  2026-12-31  2027-01-02  2027-01-04  2027-01-06  Total  Count
       1  late            ?           ?           ?         +89    +89     99
       2  quiet         +20         +20         +20           ?    +60     70
       3  meet          +10           ?           ?          +3    +13    303

    Not judged:
    inside  8 of 9 readings; last gap 2027-01-05; count went from 0 to 5000
    late    4 of 9 readings; last gap 2026-12-29 to 2027-01-02; count went from 4 to 99
    meet    8 of 9 readings; last gap 2027-01-02; count went from 0 to 303
    quiet   7 of 9 readings; last gap 2027-01-05 to 2027-01-06; count went from 10 to 70
    twice   6 of 9 readings; last gap 2027-01-01 to 2027-01-02

    """
  expect report_on(rack, "--through 2027-01-06 --window 2") == expected
}

test "a leap day needs a reading like any other" with scenarios {
  rack: List<(Str, Text)> = [
    ("leap.history", history("2028-03-03", [0, 0, 0, 0, 1, 1, 1, 2, 3, 3, 4, 5, 6])),
    ("skips.history", history("2028-03-03", [0, 0, 0, 0, 5, 5, 10, 15, 20, none, 25, 25, 25])),
  ]
  expected = """
    Reallocated sectors through 2028-03-03: 1 of 2 drives flagged, 1 growing

    Growth in the 3 days up to each date:
    Rank  Drive  2028-02-23  2028-02-26  2028-02-29  2028-03-03  Count
       1  leap           +0          +1          +2          +3      6  new

    Growing but not flagged, in the 3 days up to each date:
    Rank  Drive  2028-02-23  2028-02-26  2028-02-29  2028-03-03  Total  Count
       1  skips          +0         +10           ?           ?    +10     25

    Not judged:
    skips  12 of 13 readings; last gap 2028-02-29; count went from 0 to 25

    """
  expect report_on(rack, "--through 2028-03-03 --window 3") == expected
}
