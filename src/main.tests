// These tests, and those in end_to_end/, which go by subject, run the real main and the real
// library on a simulated machine, where today is 2027-03-01, at 09:00. The library can't see that
// machine's disk, so the program reads the files for it. The scripts in test/ have the library read
// them itself.
import server/scenarios { HostProcess, main_host, run_command, start_command, wait, write_file }
import ./helpers { daily, history }

// Runs the scene on a machine whose folder rack/ has these files, each a name and its contents.
pub fn with_rack(rack: [(Str, Text)], scene: fn()) {
  scenarios.run(main, autostart: false, () => {
    for (name, contents) in rack { write_file("rack/{name}", contents) }
    scene()
  })
}

// Returns what `report` prints about such a folder. It has to log nothing, and exit with this code.
pub fn report_on(rack: [(Str, Text)], options: Str, exit_code: u8 = 0) -> Text {
  var printed = ""
  with_rack(rack, () => {
    ended = run_command("report rack {options}")
    expect ended.exit_code == exit_code and ended.stderr == ""
    printed = ended.stdout
  })

  printed
}

pub fn report_count(watcher: HostProcess) -> Int { watcher.stdout().count("Reallocated sectors") }

test "a report ranks the flagged drives, and names those that it can't judge" with scenarios {
  rack: List<(Str, Text)> = [
    ("slow.history", history("2027-02-28", [10, 10, 11, 13, 16])),
    ("fast.history", history("2027-02-28", [0, 1, 3, 9, 50])),
    ("steady.history", history("2027-02-28", [0, 90, 180, 270, 360])),
    ("gappy.history", history("2027-02-28", [0, 1, none, 9, 50])),
    ("notes.txt", history("2027-02-28", [0, 1, 3, 9, 50])),
  ]
  expected = """
    Reallocated sectors through 2027-02-28: 2 of 4 drives flagged, 2 growing

    Growth in the 1 day up to each date:
    Rank  Drive  2027-02-25  2027-02-26  2027-02-27  2027-02-28  Count
       1  fast           +1          +2          +6         +41     50  new
       2  slow           +0          +1          +2          +3     16  new

    Growing but not flagged, in the 1 day up to each date:
    Rank  Drive   2027-02-25  2027-02-26  2027-02-27  2027-02-28  Total  Count
       1  steady         +90         +90         +90         +90   +360    360
       2  gappy           +1           ?           ?         +41    +42     50  new

    Not judged:
    gappy  4 of 5 readings; last gap 2027-02-26; count went from 0 to 50

    """
  expect report_on(rack, "--window 1") == expected
}

test "a torn last line isn't a reading, though it looks like one" with scenarios {
  drive = history("2027-02-27", [0, 0, 1, 3]) + "2027-02-28 reallocated=12"
  expect report_on([("sda.history", drive)], "--window 1").ends_with(
    "Not judged:\nsda  4 of 5 readings; last gap 2027-02-28; count went from 0 to 3; last line is torn\n"
  )
}

test "the last gap is cut off at the period's ends, and needs a reading in it" with scenarios {
  began_late = [("sda.history", history("2027-02-28", [1, none, none, none, 1, 1, 1]))]
  expect report_on(began_late, "--window 1").ends_with("; last gap 2027-02-24 to 2027-02-25\n")
  expect report_on(began_late, "--window 1 --through 2027-02-24")
    .ends_with("; last gap 2027-02-23 to 2027-02-24\n")
  expect report_on(began_late, "--window 1 --through 2027-03-05").ends_with("0 of 5 readings\n")
}

test "a count that moved across a gap is shown, but doesn't make a drive growing" with scenarios {
  (first, last, moved, dropped) = each(
    (8, 2008, "; count went from 8 to 2008", ""),
    (8, 3, "; count went from 8 to 3", "\nCount dropped:\nsda  from 8 to 3 on 2027-02-27\n"),
    (8, 8, "", ""),
  )
  drive = history("2027-02-28", [1, none, first, none, last, none])
  expect report_on([("sda.history", drive)], "--window 1") == """
    Reallocated sectors through 2027-02-28: 0 of 1 drive flagged
    {dropped}
    Not judged:
    sda  2 of 5 readings; last gap 2027-02-28{moved}

    """
}

test "a reading from the far future doesn't move the windows" with scenarios {
  drive = history("2027-02-28", [0, 0, 1, 3, 6])
  expect report_on([("sda.history", "9999-12-31 reallocated=1\n{drive}")], "--window 1")
    == report_on([("sda.history", drive)], "--window 1")
}

test "old growth is only flagged in a report through its own date" with scenarios {
  drive = history("2026-06-30", [0, 0, 1, 3, 6])
  expect report_on([("sda.history", drive)], "--window 1").contains("0 of 1 drive flagged")
  expect report_on([("sda.history", drive)], "--window 1 --through 2026-06-30")
    .contains("1 of 1 drive flagged")
}

test "a file that can't be read doesn't hold back the others' warnings" with scenarios {
  drive = history("2027-02-28", [0, 0, 1, 3, 6])
  with_rack([("a.history", drive), ("b.history", drive)], () => {
    main_host().edit_disk(disk => disk.denied.push("rack/a.history"))
    ended = run_command("report rack --window 1")
    expect ended.exit_code == 1 and ended.stdout.contains("1 of 2 drives flagged")
    expect ended.stdout.ends_with("Not judged:\na  can't be read: access is denied\n")
  })
}

test "a sudden loss and a steady one are shown, though neither is flagged" with scenarios {
  rack: List<(Str, Text)> = [
    ("sda.history", daily(29, day => [0, 0, 1, 3, 7][day.ceil_div(7)])),
    ("sdb.history", daily(29, day => 8 + 400 * max(day - 23, 0))),
    ("sdc.history", daily(29, day => if day == 10 { none } else { 500 + 40 * day })),
    ("sdd.history", daily(29, day => if day < 20 { 0 } else { 1 })),
    ("sde.history", daily(29, _ => 8)),
  ]
  expected = """
    Reallocated sectors through 2027-01-06: 1 of 5 drives flagged, 2 growing

    Growth in the 7 days up to each date:
    Rank  Drive  2026-12-16  2026-12-23  2026-12-30  2027-01-06  Count
       1  sda            +0          +1          +2          +4      7  new

    Growing but not flagged, in the 7 days up to each date:
    Rank  Drive  2026-12-16  2026-12-23  2026-12-30  2027-01-06  Total  Count
       1  sdb            +0          +0          +0       +2000  +2000   2008
       2  sdc          +280           ?        +280        +280   +840   1620

    Not judged:
    sdc  28 of 29 readings; last gap 2026-12-19; count went from 500 to 1620

    """
  expect report_on(rack, "--through 2027-01-06") == expected
}

test "a total of 10 is shown and 9 isn't, and growth before the windows doesn't count"
    with scenarios {
  rack: List<(Str, Text)> = [
    ("nine.history", history("2027-01-06", [5, 14, 14, 14, 14])),
    ("ten.history", history("2027-01-06", [5, 15, 15, 15, 15])),
    ("also-ten.history", history("2027-01-06", [0, 3, 6, 8, 10])),
    ("eleven.history", history("2027-01-06", [100, 100, 100, 111, 111])),
    ("old.history", history("2027-01-06", [0, 900, 900, 900, 900, 900])),
  ]
  expected = """
    Reallocated sectors through 2027-01-06: 0 of 5 drives flagged, 3 growing

    Growing but not flagged, in the 1 day up to each date:
    Rank  Drive     2027-01-03  2027-01-04  2027-01-05  2027-01-06  Total  Count
       1  eleven            +0          +0         +11          +0    +11    111
       2  also-ten          +3          +3          +2          +2    +10     10  new
       3  ten              +10          +0          +0          +0    +10     15

    """
  expect report_on(rack, "--through 2027-01-06 --window 1") == expected
}

test "a missing day leaves its window incomplete, or both where two meet" with scenarios {
  rack: List<(Str, Text)> = [
    ("meet.history", history("2027-01-06", [0, 5, 10, 20, none, 200, 300, 301, 303])),
    ("inside.history", history("2027-01-06", [0, 0, 0, 0, 0, 0, 0, none, 5000])),
    ("quiet.history", history("2027-01-04", [10, 20, 30, 40, 50, 60, 70])),
    ("twice.history", history("2027-01-06", [7, 7, none, none, 7, 7, 7, 7])),
    ("late.history", history("2027-01-06", [1, none, none, none, none, none, 4, 10, 16, 99])),
  ]
  expected = """
    Reallocated sectors through 2027-01-06: 0 of 5 drives flagged, 3 growing

    Growing but not flagged, in the 2 days up to each date:
    Rank  Drive  2026-12-31  2027-01-02  2027-01-04  2027-01-06  Total  Count
       1  late            ?           ?           ?         +89    +89     99
       2  quiet         +20         +20         +20           ?    +60     70
       3  meet          +10           ?           ?          +3    +13    303

    Not judged:
    inside  8 of 9 readings; last gap 2027-01-05; count went from 0 to 5000
    late    4 of 9 readings; last gap 2026-12-29 to 2027-01-02; count went from 4 to 99
    meet    8 of 9 readings; last gap 2027-01-02; count went from 0 to 303
    quiet   7 of 9 readings; last gap 2027-01-05 to 2027-01-06; count went from 10 to 70
    twice   6 of 9 readings; last gap 2027-01-01 to 2027-01-02

    """
  expect report_on(rack, "--through 2027-01-06 --window 2") == expected
}

test "torn, damaged, empty and stale histories each get their reasons" with scenarios {
  rack: List<(Str, Text)> = [
    ("torn.history", history("2027-01-05", [10, 30, 50, 70]) + "2027-01-06 reallocated=9"),
    ("today.history", history("2027-01-06", [10, 30, 50, 70, 90]) + "2027-01-07 reall"),
    (
      "both.history",
      history("2027-01-03", [4, 4])
        + "2027-01-04 reallo2027-01-05 reallocated=4\n2027-01-06 reallocated=4\n2027-01-07",
    ),
    ("empty.history", ""),
    ("stub.history", "2027-01-06 reallocated=3"),
    ("gone.history", history("2026-06-01", [77])),
  ]
  expected = """
    Reallocated sectors through 2027-01-06: 0 of 6 drives flagged, 2 growing

    Growing but not flagged, in the 1 day up to each date:
    Rank  Drive  2027-01-03  2027-01-04  2027-01-05  2027-01-06  Total  Count
       1  today         +20         +20         +20         +20    +80     90
       2  torn          +20         +20         +20           ?    +60     70

    Not judged:
    both   3 of 5 readings; last gap 2027-01-04 to 2027-01-05; line 3 is damaged; last line is torn
    empty  0 of 5 readings
    gone   0 of 5 readings
    stub   0 of 5 readings; last line is torn
    torn   4 of 5 readings; last gap 2027-01-06; count went from 10 to 70; last line is torn

    """
  expect report_on(rack, "--through 2027-01-06 --window 1") == expected
}

test "with no growing drive, the report doesn't mention any" with scenarios {
  rack: List<(Str, Text)> = [
    ("rising.history", history("2027-01-06", [10, 11, 13, 16, 21])),
    ("steady.history", history("2027-01-06", [0, 200, 400, 600, 800])),
    ("gap.history", history("2027-01-06", [0, 999, none, 5000, 5000])),
  ]
  expected = """
    Reallocated sectors through 2027-01-06: 1 of 3 drives flagged

    Growth in the 1 day up to each date:
    Rank  Drive   2027-01-03  2027-01-04  2027-01-05  2027-01-06  Count
       1  rising          +1          +2          +3          +5     21  new

    Not judged:
    gap  4 of 5 readings; last gap 2027-01-04; count went from 0 to 5000

    """
  expect report_on(rack, "--through 2027-01-06 --window 1 --growing 1000") == expected
}

test "flagged, growing, unjudged and unreadable drives each keep their place" with scenarios {
  rack: List<(Str, Text)> = [
    ("fast.history", history("2027-01-06", [0, 100, 300, 600, 1000])),
    ("slow.history", history("2027-01-06", [3, 3, 3, 3, 4])),
    ("zz.history", history("2027-01-06", [1, 2, 4, 8])),
    ("flat.history", history("2027-01-06", [9, 9, 9, 9, 9])),
    ("aa.history/stray.txt", "x\n"),
  ]
  expected = """
    Reallocated sectors through 2027-01-06: 1 of 5 drives flagged, 2 growing

    Growth in the 1 day up to each date:
    Rank  Drive  2027-01-03  2027-01-04  2027-01-05  2027-01-06  Count
       1  fast         +100        +200        +300        +400   1000  new

    Growing but not flagged, in the 1 day up to each date:
    Rank  Drive  2027-01-03  2027-01-04  2027-01-05  2027-01-06  Total  Count
       1  zz              ?          +1          +2          +4     +7      8
       2  slow           +0          +0          +0          +1     +1      4  new

    Not judged:
    zz  4 of 5 readings; last gap 2027-01-02; count went from 1 to 8
    aa  can't be read: it's a folder

    """
  expect report_on(rack, "--through 2027-01-06 --window 1 --growing 1", exit_code: 1) == expected
}

// Returns a history up to `last` in which `fields` follows each count.
fn with_fields(last: Str, counts: [Int?], fields: Str) -> Text {
  history(last, counts).replace("temperature=34", fields)
}

test "a field that holds a date is ignored after the count, but not before it" with scenarios {
  rising: List<Int?> = [1, 2, 4, 7, 11]
  several = "2026-12-01 fitted=2024-02-29 temperature=34"
  before = history("2027-01-06", rising).replace("reallocated", "last_test=2026-12-01 reallocated")
  rack: List<(Str, Text)> = [
    ("after.history", with_fields("2027-01-06", rising, "last_test=2026-12-01")),
    ("between.history", with_fields("2027-01-06", [0, 0, 1, 3, 8], several)),
    ("before.history", before),
  ]
  expected = """
    Reallocated sectors through 2027-01-06: 2 of 3 drives flagged

    Growth in the 1 day up to each date:
    Rank  Drive    2027-01-03  2027-01-04  2027-01-05  2027-01-06  Count
       1  between          +0          +1          +2          +5      8  new
       2  after            +1          +2          +3          +4     11  new

    Not judged:
    before  0 of 5 readings; line 5 is damaged

    """
  expect report_on(rack, "--through 2027-01-06 --window 1") == expected
}

test "two lines that have run together are damaged, though their fields hold dates" with scenarios {
  start = with_fields("2027-01-04", [20, 20, 20], "last_test=2026-12-01")
  next = with_fields("2027-01-06", [30], "last_test=2026-12-01")
  rack: List<(Str, Text)> = [
    ("two-counts.history", "{start}2027-01-05 reallocated=20 last_test={next}"),
    ("in-count.history", "{start}2027-01-05 reallocated=2{next}"),
    ("no-count.history", "{start}2027-01-05 realloc{next}"),
  ]
  expected = """
    Reallocated sectors through 2027-01-06: 0 of 3 drives flagged

    Not judged:
    in-count    3 of 5 readings; last gap 2027-01-05 to 2027-01-06; line 4 is damaged
    no-count    3 of 5 readings; last gap 2027-01-05 to 2027-01-06; line 4 is damaged
    two-counts  3 of 5 readings; last gap 2027-01-05 to 2027-01-06; line 4 is damaged

    """
  expect report_on(rack, "--through 2027-01-06 --window 1") == expected
}

test "a drive is in every list that applies to it" with scenarios {
  rack: List<(Str, Text)> = [
    ("rising.history", history("2027-01-06", [0, 0, 1, 3, 6, 10])),
    ("reset.history", history("2027-01-06", [7, 90, 0, 1, 3, 6])),
    ("messy.history", history("2027-01-06", [0, 40, 0, none, 5, 25])),
    ("quiet.history", history("2027-01-06", [4, 4, 4, 4, 4, 4])),
  ]
  expected = """
    Reallocated sectors through 2027-01-06: 2 of 4 drives flagged, 1 growing

    Growth in the 1 day up to each date:
    Rank  Drive   2027-01-03  2027-01-04  2027-01-05  2027-01-06  Count
       1  rising          +1          +2          +3          +4     10
       2  reset           +0          +1          +2          +3      6  new

    Growing but not flagged, in the 1 day up to each date:
    Rank  Drive  2027-01-03  2027-01-04  2027-01-05  2027-01-06  Total  Count
       1  messy          +0           ?           ?         +20    +20     25

    Count dropped:
    messy  from 40 to 0 on 2027-01-03
    reset  from 90 to 0 on 2027-01-03

    Not judged:
    messy  4 of 5 readings; last gap 2027-01-04; count went from 40 to 25

    """
  expect report_on(rack, "--through 2027-01-06 --window 1") == expected
}

test "ties go by the bytes of the drives' names" with scenarios {
  tied = history("2027-01-06", [0, 0, 1, 3, 6])
  rack: List<(Str, Text)> = [
    ("sd1.history", tied),
    ("sd2.history", tied),
    ("sd10.history", tied),
    ("sdB.history", tied),
    ("sda.history", tied),
    ("bay 7.history", tied),
    ("sd.x.history", tied),
    ("sd-x.history", tied),
    ("Z.history", tied),
    ("top.history", history("2027-01-06", [0, 0, 1, 3, 7])),
    ("fell.history", history("2027-01-06", [0, 5, 6, 8, 12])),
  ]
  expected = """
    Reallocated sectors through 2027-01-06: 10 of 11 drives flagged, 1 growing

    Growth in the 1 day up to each date:
    Rank  Drive  2027-01-03  2027-01-04  2027-01-05  2027-01-06  Count
       1  top            +0          +1          +2          +4      7  new
       2  Z              +0          +1          +2          +3      6  new
       3  bay 7          +0          +1          +2          +3      6  new
       4  sd-x           +0          +1          +2          +3      6  new
       5  sd.x           +0          +1          +2          +3      6  new
       6  sd1            +0          +1          +2          +3      6  new
       7  sd10           +0          +1          +2          +3      6  new
       8  sd2            +0          +1          +2          +3      6  new
       9  sdB            +0          +1          +2          +3      6  new
      10  sda            +0          +1          +2          +3      6  new

    Growing but not flagged, in the 1 day up to each date:
    Rank  Drive  2027-01-03  2027-01-04  2027-01-05  2027-01-06  Total  Count
       1  fell           +5          +1          +2          +4    +12     12  new

    """
  expect report_on(rack, "--through 2027-01-06 --window 1") == expected
}

test "CR LF, tabs and blank lines are read, and a damaged day can be written again" with scenarios {
  crlf = history("2027-01-06", [1, 2, 4, 7, 11]).replace(" temperature=34\n", "\r\n")
  tabs = history("2027-01-06", [0, 0, 1, 3, 8])
    .replace(" temperature=34", "")
    .replace(" ", "\tstatus=ok\t")
  steady = history("2027-01-05", [3, 3, 3, 3])
  mended = history("2027-01-04", [0, 20, 40])
    + "2027-01-05 reallocated=-1\n"
    + history("2027-01-06", [60, 80])
  rack: List<(Str, Text)> = [
    ("crlf.history", crlf),
    ("tabs.history", "\n{tabs}\n"),
    ("no-such-day.history", "{steady}2027-02-30 reallocated=3\n"),
    ("too-big.history", "{steady}2027-01-06 reallocated=4294967296\n"),
    ("mended.history", mended),
  ]
  expected = """
    Reallocated sectors through 2027-01-06: 2 of 5 drives flagged, 1 growing

    Growth in the 1 day up to each date:
    Rank  Drive  2027-01-03  2027-01-04  2027-01-05  2027-01-06  Count
       1  tabs           +0          +1          +2          +5      8  new
       2  crlf           +1          +2          +3          +4     11  new

    Growing but not flagged, in the 1 day up to each date:
    Rank  Drive   2027-01-03  2027-01-04  2027-01-05  2027-01-06  Total  Count
       1  mended         +20         +20         +20         +20    +80     80

    Not judged:
    no-such-day  4 of 5 readings; last gap 2027-01-06; line 5 is damaged
    too-big      4 of 5 readings; last gap 2027-01-06; line 5 is damaged

    """
  expect report_on(rack, "--through 2027-01-06 --window 1") == expected
}

test "a total can be more than the largest count" with scenarios {
  most = 4_294_967_295
  rack: List<(Str, Text)> = [
    ("swings.history", history("2027-01-06", [0, most, 0, most, 0, most, 0, most, most])),
    ("full.history", history("2027-01-06", [most; 9])),
  ]
  expected = """
    Reallocated sectors through 2027-01-06: 0 of 2 drives flagged, 1 growing

    Growing but not flagged, in the 2 days up to each date:
    Rank  Drive    2026-12-31   2027-01-02   2027-01-04   2027-01-06         Total       Count
       1  swings  +4294967295  +4294967295  +4294967295  +4294967295  +17179869180  4294967295

    Count dropped:
    swings  from 4294967295 to 0 on 2027-01-04

    """
  expect report_on(rack, "--through 2027-01-06 --window 2") == expected
}

test "a leap day needs a reading like any other" with scenarios {
  rack: List<(Str, Text)> = [
    ("leap.history", history("2028-03-03", [0, 0, 0, 0, 1, 1, 1, 2, 3, 3, 4, 5, 6])),
    ("skips.history", history("2028-03-03", [0, 0, 0, 0, 5, 5, 10, 15, 20, none, 25, 25, 25])),
  ]
  expected = """
    Reallocated sectors through 2028-03-03: 1 of 2 drives flagged, 1 growing

    Growth in the 3 days up to each date:
    Rank  Drive  2028-02-23  2028-02-26  2028-02-29  2028-03-03  Count
       1  leap           +0          +1          +2          +3      6  new

    Growing but not flagged, in the 3 days up to each date:
    Rank  Drive  2028-02-23  2028-02-26  2028-02-29  2028-03-03  Total  Count
       1  skips          +0         +10           ?           ?    +10     25

    Not judged:
    skips  12 of 13 readings; last gap 2028-02-29; count went from 0 to 25

    """
  expect report_on(rack, "--through 2028-03-03 --window 3") == expected
}

test "a wrong command line or a missing folder gives no report" with scenarios {
  (arguments, message) = each(
    ("report nowhere", "no such file or folder"),
    ("watch nowhere", "no such file or folder"),
    ("watch rack --at 25:00", "--at"),
    ("report rack --window 0", "must be at least 1"),
    ("report rack --window 9223372036854775807", "before the year 0"),
    ("report rack --through 0000-01-04 --window 1", "before the year 0"),
    ("report rack --through 2027-02-30", "--through"),
    ("watch rack --growing 0", "growing"),
    ("report rack --growing 0", "growing"),
    ("report rack --growing -1", "growing"),
    ("report rack --growing 1.5", "growing"),
    ("report rack --growing ten", "growing"),
    ("report rack --growing", "growing"),
  )
  with_rack([("sda.history", "")], () => {
    ended = run_command(arguments)
    expect ended.exit_code == 2 and ended.stdout == "" and ended.stderr.contains(message)
  })
}

test "a folder with no history gets no report, from either command" with scenarios {
  drive = history("2027-01-06", [1, 2, 4, 7, 11])
  strays: List<(Str, Text)> = [
    ("sda.log", drive),
    ("old/sdb.history", drive),
    (".history", drive),
    ("notes.txt", "The disk isn't mounted.\n"),
  ]
  arguments = each("report rack --through 2027-01-06 --window 1", "watch rack")
  with_rack(strays, () => {
    ended = run_command(arguments)
    expect ended.exit_code == 2 and ended.stdout == ""
    expect ended.stderr.contains("the folder has no history files")
  })
}

test "one history is enough for a report, even if it's empty or can't be read" with scenarios {
  heading = "Reallocated sectors through 2027-01-06: 0 of 1 drive flagged\n\nNot judged:\n"
  options = "--through 2027-01-06 --window 1"
  expect report_on([("sda.history", "")], options) == "{heading}sda  0 of 5 readings\n"
  expect report_on([("sda.history/stray.txt", "")], options, exit_code: 1)
    == "{heading}sda  can't be read: it's a folder\n"
}

test "both commands show a drive that lost 10 sectors, or as many as --growing says"
    with scenarios {
  (lost, option, is_shown) =
    each((10, "", true), (9, "", false), (9, "--growing 9", true), (10, "--growing 11", false))
  drive = history("2027-02-28", [0, 0, 0, 0, lost])
  with_rack([("sda.history", drive)], () => {
    printed = run_command("report rack --window 1 {option}").stdout
    expect printed.contains("0 of 1 drive flagged, 1 growing") == is_shown
    watcher = start_command("watch rack --window 1 {option}")
    wait(1m)
    expect watcher.stdout() == "{printed}\n"
  })
}
