// What a count that drops does to growth, and which drives are under "Count dropped".
import server/scenarios
import ../helpers { daily, history }
import ../main { report_on }

test "a reset in the middle of a window doesn't hide the growth around it" with scenarios {
  drive = history("2027-02-28", [50, 50, 51, 52, 53, 56, 0, 2, 5])
  expect report_on([("sda.history", drive)], "--window 2").ends_with("""
    +1          +2          +3          +5      5  new

    Count dropped:
    sda  from 56 to 0 on 2027-02-26

    """)
}

test "a drop adds nothing to a total, and a later reading isn't the count" with scenarios {
  rack: List<(Str, Text)> = [
    ("reset.history", history("2027-01-06", [900, 903, 2, 4, 4])),
    ("dropped.history", history("2027-01-06", [900, 900, 0, 0, 4])),
    ("swapped.history", history("2027-01-06", [700, 700, none, 3, 3])),
    ("future.history", history("2027-01-07", [0, 2, 4, 6, none, 5000])),
  ]
  expected = """
    Reallocated sectors through 2027-01-06: 0 of 4 drives flagged, 2 growing

    Growing but not flagged, in the 1 day up to each date:
    Rank  Drive   2027-01-03  2027-01-04  2027-01-05  2027-01-06  Total  Count
       1  future          +2          +2          +2           ?     +6      6
       2  reset           +3          +0          +2          +0     +5      4

    Count dropped:
    dropped  from 900 to 0 on 2027-01-04
    reset    from 903 to 2 on 2027-01-04
    swapped  from 700 to 3 on 2027-01-05

    Not judged:
    future   4 of 5 readings; last gap 2027-01-06; count went from 0 to 6
    swapped  4 of 5 readings; last gap 2027-01-04; count went from 700 to 3

    """
  expect report_on(rack, "--through 2027-01-06 --window 1 --growing 5") == expected
}

test "a false 0 and a count that was cut short are both shown as drops" with scenarios {
  bad_zero =
    daily(29, day => if day == 25 { 0 } else { [1000, 1000, 1001, 1003, 1003][day.ceil_div(7)] })
  cut_short =
    daily(29, day => if day == 28 { 10 } else { [1000, 1000, 1001, 1003, 1006][day.ceil_div(7)] })
  rack: List<(Str, Text)> = [
    ("sda.history", bad_zero),
    ("bay-12.history", cut_short),
    ("sdb.history", daily(29, _ => 5)),
  ]
  expected = """
    Reallocated sectors through 2027-01-06: 2 of 3 drives flagged

    Growth in the 7 days up to each date:
    Rank  Drive   2026-12-16  2026-12-23  2026-12-30  2027-01-06  Count
       1  sda             +0          +1          +2       +1003   1003  new
       2  bay-12          +0          +1          +2          +3     10  new

    Count dropped:
    bay-12  from 1006 to 10 on 2027-01-06
    sda     from 1003 to 0 on 2027-01-03

    """
  expect report_on(rack, "--through 2027-01-06") == expected

  // With shorter windows, this is all that names the drive.
  expect report_on([("bay-12.history", cut_short)], "--through 2027-01-06 --window 1") == """
    Reallocated sectors through 2027-01-06: 0 of 1 drive flagged

    Count dropped:
    bay-12  from 1006 to 10 on 2027-01-06

    """
}

test "a drive's latest drop is shown, if both readings are in the report's days" with scenarios {
  redone = history("2027-01-04", [5, 5, 900]) + history("2027-01-06", [5, 5, 5])
  shuffled = history("2027-01-06", [1, 1, 2, 2, 3]).lines().reversed().join("\n") + "\n"
  rack: List<(Str, Text)> = [
    ("before.history", history("2027-01-06", [900, 5, 5, 5, 5, 5])),
    ("first.history", history("2027-01-06", [900, 5, 5, 5, 5])),
    ("after.history", history("2027-01-07", [5, 5, 5, 5, 5, 0])),
    ("gap-before.history", history("2027-01-06", [900, none, 5, 5, 5, 5])),
    ("across.history", history("2027-01-06", [50, none, none, 7, 7])),
    ("twice.history", history("2027-01-06", [90, 10, 30, 29, 29])),
    ("redone.history", redone),
    ("shuffled.history", shuffled),
    ("torn.history", history("2027-01-05", [1000, 1000, 1000, 1000]) + "2027-01-06 reallocated=10"),
  ]
  expected = """
    Reallocated sectors through 2027-01-06: 0 of 9 drives flagged, 1 growing

    Growing but not flagged, in the 1 day up to each date:
    Rank  Drive  2027-01-03  2027-01-04  2027-01-05  2027-01-06  Total  Count
       1  twice          +0         +20          +0          +0    +20     29

    Count dropped:
    across  from 50 to 7 on 2027-01-05
    first   from 900 to 5 on 2027-01-03
    twice   from 30 to 29 on 2027-01-05

    Not judged:
    across      3 of 5 readings; last gap 2027-01-03 to 2027-01-04; count went from 50 to 7
    gap-before  4 of 5 readings; last gap 2027-01-02
    torn        4 of 5 readings; last gap 2027-01-06; last line is torn

    """
  expect report_on(rack, "--through 2027-01-06 --window 1") == expected
}
