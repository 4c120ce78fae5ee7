// Which drives are shown as growing, and their totals.
import server/scenarios { run_command, start_command, wait }
import ../helpers { daily, history }
import ../main { report_on, with_rack }

test "a sudden loss and a steady one are shown, though neither is flagged" with scenarios {
  rack: List<(Str, Text)> = [
    ("sda.history", daily(29, day => [0, 0, 1, 3, 7][day.ceil_div(7)])),
    ("sdb.history", daily(29, day => 8 + 400 * max(day - 23, 0))),
    ("sdc.history", daily(29, day => if day == 10 { none } else { 500 + 40 * day })),
    ("sdd.history", daily(29, day => if day < 20 { 0 } else { 1 })),
    ("sde.history", daily(29, _ => 8)),
  ]
  expected = """
    Reallocated sectors through 2027-01-06: 1 of 5 drives flagged, 2 growing

    Growth in the 7 days up to each date:
    Rank  Drive  2026-12-16  2026-12-23  2026-12-30  2027-01-06  Count
       1  sda            +0          +1          +2          +4      7  new

    Growing but not flagged, in the 7 days up to each date:
    Rank  Drive  2026-12-16  2026-12-23  2026-12-30  2027-01-06  Total  Count
       1  sdb            +0          +0          +0       +2000  +2000   2008
       2  sdc          +280           ?        +280        +280   +840   1620

    Not judged:
    sdc  28 of 29 readings; last gap 2026-12-19; count went from 500 to 1620

    """
  expect report_on(rack, "--through 2027-01-06") == expected
}

test "a total of 10 is shown and 9 isn't, and growth before the windows doesn't count"
    with scenarios {
  rack: List<(Str, Text)> = [
    ("nine.history", history("2027-01-06", [5, 14, 14, 14, 14])),
    ("ten.history", history("2027-01-06", [5, 15, 15, 15, 15])),
    ("also-ten.history", history("2027-01-06", [0, 3, 6, 8, 10])),
    ("eleven.history", history("2027-01-06", [100, 100, 100, 111, 111])),
    ("old.history", history("2027-01-06", [0, 900, 900, 900, 900, 900])),
  ]
  expected = """
    Reallocated sectors through 2027-01-06: 0 of 5 drives flagged, 3 growing

    Growing but not flagged, in the 1 day up to each date:
    Rank  Drive     2027-01-03  2027-01-04  2027-01-05  2027-01-06  Total  Count
       1  eleven            +0          +0         +11          +0    +11    111
       2  also-ten          +3          +3          +2          +2    +10     10  new
       3  ten              +10          +0          +0          +0    +10     15

    """
  expect report_on(rack, "--through 2027-01-06 --window 1") == expected
}

test "both commands show a drive that lost 10 sectors, or as many as --growing says"
    with scenarios {
  (lost, option, is_shown) =
    each((10, "", true), (9, "", false), (9, "--growing 9", true), (10, "--growing 11", false))
  drive = history("2027-02-28", [0, 0, 0, 0, lost])
  with_rack([("sda.history", drive)], () => {
    printed = run_command("report rack --window 1 {option}").stdout
    expect printed.contains("0 of 1 drive flagged, 1 growing") == is_shown
    watcher = start_command("watch rack --window 1 {option}")
    wait(1m)
    expect watcher.stdout() == "{printed}\n"
  })
}

test "with no growing drive, the report doesn't mention any" with scenarios {
  rack: List<(Str, Text)> = [
    ("rising.history", history("2027-01-06", [10, 11, 13, 16, 21])),
    ("steady.history", history("2027-01-06", [0, 200, 400, 600, 800])),
    ("gap.history", history("2027-01-06", [0, 999, none, 5000, 5000])),
  ]
  expected = """
    Reallocated sectors through 2027-01-06: 1 of 3 drives flagged

    Growth in the 1 day up to each date:
    Rank  Drive   2027-01-03  2027-01-04  2027-01-05  2027-01-06  Count
       1  rising          +1          +2          +3          +5     21  new

    Not judged:
    gap  4 of 5 readings; last gap 2027-01-04; count went from 0 to 5000

    """
  expect report_on(rack, "--through 2027-01-06 --window 1 --growing 1000") == expected
}

test "a total can be more than the largest count" with scenarios {
  most = 4_294_967_295
  rack: List<(Str, Text)> = [
    ("swings.history", history("2027-01-06", [0, most, 0, most, 0, most, 0, most, most])),
    ("full.history", history("2027-01-06", [most; 9])),
  ]
  expected = """
    Reallocated sectors through 2027-01-06: 0 of 2 drives flagged, 1 growing

    Growing but not flagged, in the 2 days up to each date:
    Rank  Drive    2026-12-31   2027-01-02   2027-01-04   2027-01-06         Total       Count
       1  swings  +4294967295  +4294967295  +4294967295  +4294967295  +17179869180  4294967295

    Count dropped:
    swings  from 4294967295 to 0 on 2027-01-04

    """
  expect report_on(rack, "--through 2027-01-06 --window 2") == expected
}
