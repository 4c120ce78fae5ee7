// Which lines of a history count as readings.
import server/scenarios
import ../helpers { history }
import ../main { report_on }

// Returns a history up to `last` in which `fields` follows each count.
fn with_fields(last: Str, counts: [Int?], fields: Str) -> Text {
  history(last, counts).replace("temperature=34", fields)
}

test "CR LF, tabs and blank lines are read, and a damaged day can be written again" with scenarios {
  crlf = history("2027-01-06", [1, 2, 4, 7, 11]).replace(" temperature=34\n", "\r\n")
  tabs = history("2027-01-06", [0, 0, 1, 3, 8])
    .replace(" temperature=34", "")
    .replace(" ", "\tstatus=ok\t")
  steady = history("2027-01-05", [3, 3, 3, 3])
  mended = history("2027-01-04", [0, 20, 40])
    + "2027-01-05 reallocated=-1\n"
    + history("2027-01-06", [60, 80])
  rack: List<(Str, Text)> = [
    ("crlf.history", crlf),
    ("tabs.history", "\n{tabs}\n"),
    ("no-such-day.history", "{steady}2027-02-30 reallocated=3\n"),
    ("too-big.history", "{steady}2027-01-06 reallocated=4294967296\n"),
    ("mended.history", mended),
  ]
  expected = """
    Reallocated sectors through 2027-01-06: 2 of 5 drives flagged, 1 growing

    Growth in the 1 day up to each date:
    Rank  Drive  2027-01-03  2027-01-04  2027-01-05  2027-01-06  Count
       1  tabs           +0          +1          +2          +5      8  new
       2  crlf           +1          +2          +3          +4     11  new

    Growing but not flagged, in the 1 day up to each date:
    Rank  Drive   2027-01-03  2027-01-04  2027-01-05  2027-01-06  Total  Count
       1  mended         +20         +20         +20         +20    +80     80

    Not judged:
    no-such-day  4 of 5 readings; last gap 2027-01-06; line 5 is damaged
    too-big      4 of 5 readings; last gap 2027-01-06; line 5 is damaged

    """
  expect report_on(rack, "--through 2027-01-06 --window 1") == expected
}

test "a torn last line isn't a reading, though it looks like one" with scenarios {
  drive = history("2027-02-27", [0, 0, 1, 3]) + "2027-02-28 reallocated=12"
  expect report_on([("sda.history", drive)], "--window 1").ends_with(
    "Not judged:\nsda  4 of 5 readings; last gap 2027-02-28; count went from 0 to 3; last line is torn\n"
  )
}

test "a field that holds a date is ignored after the count, but not before it" with scenarios {
  rising: List<Int?> = [1, 2, 4, 7, 11]
  several = "2026-12-01 fitted=2024-02-29 temperature=34"
  before = history("2027-01-06", rising).replace("reallocated", "last_test=2026-12-01 reallocated")
  rack: List<(Str, Text)> = [
    ("after.history", with_fields("2027-01-06", rising, "last_test=2026-12-01")),
    ("between.history", with_fields("2027-01-06", [0, 0, 1, 3, 8], several)),
    ("before.history", before),
  ]
  expected = """
    Reallocated sectors through 2027-01-06: 2 of 3 drives flagged

    Growth in the 1 day up to each date:
    Rank  Drive    2027-01-03  2027-01-04  2027-01-05  2027-01-06  Count
       1  between          +0          +1          +2          +5      8  new
       2  after            +1          +2          +3          +4     11  new

    Not judged:
    before  0 of 5 readings; line 5 is damaged

    """
  expect report_on(rack, "--through 2027-01-06 --window 1") == expected
}

test "two lines that have run together are damaged, though their fields hold dates" with scenarios {
  start = with_fields("2027-01-04", [20, 20, 20], "last_test=2026-12-01")
  next = with_fields("2027-01-06", [30], "last_test=2026-12-01")
  rack: List<(Str, Text)> = [
    ("two-counts.history", "{start}2027-01-05 reallocated=20 last_test={next}"),
    ("in-count.history", "{start}2027-01-05 reallocated=2{next}"),
    ("no-count.history", "{start}2027-01-05 realloc{next}"),
  ]
  expected = """
    Reallocated sectors through 2027-01-06: 0 of 3 drives flagged

    Not judged:
    in-count    3 of 5 readings; last gap 2027-01-05 to 2027-01-06; line 4 is damaged
    no-count    3 of 5 readings; last gap 2027-01-05 to 2027-01-06; line 4 is damaged
    two-counts  3 of 5 readings; last gap 2027-01-05 to 2027-01-06; line 4 is damaged

    """
  expect report_on(rack, "--through 2027-01-06 --window 1") == expected
}
