// Which drives are marked `new`, by `report` and by the watcher.
import server/scenarios { run_command, start_command, wait, write_file }
import ../helpers { daily, history }
import ../main { report_on, with_rack }

// Returns 2 if a report on one drive flags it, 1 if it lists it as growing, and otherwise 0.
fn level_in(printed: Str) -> Int {
  if printed.contains("1 of 1 drive flagged") { return 2 }
  if printed.contains(", 1 growing") { 1 } else { 0 }
}

test "only the drives that weren't in their table a day earlier are marked" with scenarios {
  rack: List<(Str, Text)> = [
    ("sda.history", daily(30, day => [0, 0, 1, 3, 7][(day + 2) / 7])),
    ("sdb.history", daily(30, day => if day == 29 { 13 } else { [3, 3, 4, 7, 7][(day + 2) / 7] })),
    ("sdc.history", daily(30, day => 460 + 40 * day)),
    ("sdd.history", daily(30, day => if day == 29 { 2008 } else { 8 })),
    ("sde.history", daily(30, _ => 8)),
  ]
  expected = """
    Reallocated sectors through 2027-01-06: 2 of 5 drives flagged, 2 growing

    Growth in the 7 days up to each date:
    Rank  Drive  2026-12-16  2026-12-23  2026-12-30  2027-01-06  Count
       1  sdb            +0          +1          +3          +6     13  new
       2  sda            +0          +1          +2          +4      7

    Growing but not flagged, in the 7 days up to each date:
    Rank  Drive  2026-12-16  2026-12-23  2026-12-30  2027-01-06  Total  Count
       1  sdd            +0          +0          +0       +2000  +2000   2008  new
       2  sdc          +280        +280        +280        +280  +1120   1620

    """
  expect report_on(rack, "--through 2027-01-06") == expected
}

test "a move from growing to flagged is new, and the move back isn't" with scenarios {
  rack: List<(Str, Text)> = [
    ("up.history", history("2027-01-06", [0, 9, 11, 14, 19, 27])),
    ("down.history", history("2027-01-06", [0, 1, 3, 6, 10, 14])),
    ("stays.history", history("2027-01-06", [0, 1, 3, 6, 10, 15])),
    ("steady.history", history("2027-01-06", [0, 5, 10, 15, 20, 25])),
    ("starts.history", history("2027-01-06", [0, 0, 0, 0, 9, 10])),
    ("stops.history", history("2027-01-06", [0, 0, 1, 3, 6, 6])),
    ("small.history", history("2027-01-06", [0, 0, 0, 1, 3, 6])),
  ]
  expected = """
    Reallocated sectors through 2027-01-06: 3 of 7 drives flagged, 3 growing

    Growth in the 1 day up to each date:
    Rank  Drive  2027-01-03  2027-01-04  2027-01-05  2027-01-06  Count
       1  up             +2          +3          +5          +8     27  new
       2  stays          +2          +3          +4          +5     15
       3  small          +0          +1          +2          +3      6  new

    Growing but not flagged, in the 1 day up to each date:
    Rank  Drive   2027-01-03  2027-01-04  2027-01-05  2027-01-06  Total  Count
       1  steady          +5          +5          +5          +5    +20     25
       2  down            +2          +3          +4          +4    +13     14
       3  starts          +0          +0          +9          +1    +10     10  new

    """
  expect report_on(rack, "--through 2027-01-06 --window 1") == expected
}

test "a drive that comes back is new again, and one that only grows faster isn't" with scenarios {
  rack: List<(Str, Text)> = [
    ("again.history", history("2027-01-06", [0, 0, 0, 1, 1, 1, 3, 6, 6, 6, 10])),
    ("back.history", history("2027-01-06", [0, 10, 10, 10, 10, 10, 10, 10, 10, 10, 20])),
    ("leaps.history", history("2027-01-06", [0, 0, 0, 0, 0, 0, 10, 10, 10, 10, 910])),
  ]
  expected = """
    Reallocated sectors through 2027-01-06: 1 of 3 drives flagged, 2 growing

    Growth in the 2 days up to each date:
    Rank  Drive  2026-12-31  2027-01-02  2027-01-04  2027-01-06  Count
       1  again          +1          +2          +3          +4     10  new

    Growing but not flagged, in the 2 days up to each date:
    Rank  Drive  2026-12-31  2027-01-02  2027-01-04  2027-01-06  Total  Count
       1  leaps          +0         +10          +0        +900   +910    910
       2  back           +0          +0          +0         +10    +10     20  new

    """
  expect report_on(rack, "--through 2027-01-06 --window 2") == expected
}

test "a newly flagged drive is new even if it wasn't judged, and no reason is marked"
    with scenarios {
  rack: List<(Str, Text)> = [
    ("cleared.history", history("2027-01-06", [7, none, 10, 11, 13, 16, 20])),
    ("fitted.history", history("2027-01-06", [0, 1, 3, 6, 10])),
    ("gappy.history", history("2027-01-06", [0, 20, 40, none, 80, 100])),
    ("resumed.history", history("2027-01-06", [0, 0, 0, none, 50, 70])),
    ("torn.history", history("2027-01-05", [0, 10, 30, 60, 100]) + "2027-01-06 reallocated=15"),
  ]
  expected = """
    Reallocated sectors through 2027-01-06: 2 of 5 drives flagged, 3 growing

    Growth in the 1 day up to each date:
    Rank  Drive    2027-01-03  2027-01-04  2027-01-05  2027-01-06  Count
       1  cleared          +1          +2          +3          +4     20  new
       2  fitted           +1          +2          +3          +4     10  new

    Growing but not flagged, in the 1 day up to each date:
    Rank  Drive    2027-01-03  2027-01-04  2027-01-05  2027-01-06  Total  Count
       1  torn            +20         +30         +40           ?    +90    100
       2  gappy           +20           ?           ?         +20    +40    100
       3  resumed          +0           ?           ?         +20    +20     70  new

    Not judged:
    gappy    4 of 5 readings; last gap 2027-01-04; count went from 20 to 100
    resumed  4 of 5 readings; last gap 2027-01-04; count went from 0 to 70
    torn     4 of 5 readings; last gap 2027-01-06; count went from 10 to 100; last line is torn

    """
  expect report_on(rack, "--through 2027-01-06 --window 1") == expected
}

test "the earlier report goes by the same --growing" with scenarios {
  rack: List<(Str, Text)> = [
    ("six.history", history("2027-01-06", [0, 0, 0, 6, 6, 12])),
    ("four.history", history("2027-01-06", [0, 0, 0, 4, 4, 5])),
    ("was-flagged.history", history("2027-01-06", [0, 0, 1, 3, 6, 6])),
    ("reset.history", history("2027-01-07", [500, 500, 500, 500, 0, 12, 40])),
  ]
  from_ten = """
    Reallocated sectors through 2027-01-06: 0 of 4 drives flagged, 2 growing

    Growing but not flagged, in the 1 day up to each date:
    Rank  Drive  2027-01-03  2027-01-04  2027-01-05  2027-01-06  Total  Count
       1  reset          +0          +0          +0         +12    +12     12  new
       2  six            +0          +6          +0          +6    +12     12  new

    Count dropped:
    reset  from 500 to 0 on 2027-01-05

    """
  expect report_on(rack, "--through 2027-01-06 --window 1") == from_ten

  from_five = """
    Reallocated sectors through 2027-01-06: 0 of 4 drives flagged, 4 growing

    Growing but not flagged, in the 1 day up to each date:
    Rank  Drive        2027-01-03  2027-01-04  2027-01-05  2027-01-06  Total  Count
       1  reset                +0          +0          +0         +12    +12     12  new
       2  six                  +0          +6          +0          +6    +12     12
       3  was-flagged          +1          +2          +3          +0     +6      6
       4  four                 +0          +4          +0          +1     +5      5  new

    Count dropped:
    reset  from 500 to 0 on 2027-01-05

    """
  expect report_on(rack, "--through 2027-01-06 --window 1 --growing 5") == from_five
}

test "every ranked drive is new if the earlier windows would begin before the year 0"
    with scenarios {
  drive = history("0000-01-05", [0, 20, 40, 60, 80])
  expected = """
    Reallocated sectors through 0000-01-05: 0 of 1 drive flagged, 1 growing

    Growing but not flagged, in the 1 day up to each date:
    Rank  Drive  0000-01-02  0000-01-03  0000-01-04  0000-01-05  Total  Count
       1  old           +20         +20         +20         +20    +80     80  new

    """
  expect report_on([("old.history", drive)], "--through 0000-01-05 --window 1") == expected

  // A day later there is an earlier report, and the drive is in it.
  expect report_on([("old.history", drive)], "--through 0000-01-06 --window 1")
    .contains("+60     80\n")
}

test "while readings come on time, the watcher marks what moved up from its last printed report"
    with scenarios {
  flagged_then_quiet: List<Int?> = [0, 0, 0, 1, 3, 6, 10, 14, 19, 19, 19, 19, 19]
  growing_then_flagged: List<Int?> = [40, 41, none, 41, 42, 44, 47, 51, 56]
  counts = flagged_then_quiet + growing_then_flagged
  with_rack([("sda.history", "")], () => {
    watcher = start_command("watch rack --window 1 --at 08:00")
    wait(1m)
    var level = 0, marks = 0
    for day in 1..=counts.size {
      seen = watcher.stdout().size
      write_file("rack/sda.history", history("2027-03-{day.zero_pad(2)}", counts[..day]))
      wait(24h)

      printed = copy watcher.stdout()[seen..]
      expect printed.contains("  new\n") == (level_in(printed) > level)
      level = level_in(printed)
      marks += printed.count("  new\n")
    }

    expect marks == 3
  })
}

test "after a late or mended reading, the watcher's marks are still a fresh run's" with scenarios {
  // The drive is flagged on the second morning. By then the first has to be judged differently.
  cases: [(List<Int?>, List<Int?>, Bool); 2] = [
    ([0, 0, 1, 3, none], [0, 0, 1, 3, 6, 10], false),
    ([0, 0, 1, 3, 6], [0, 1, 1, 3, 6, 10], true),
  ]
  (at_first, later, is_marked) = each(cases)
  with_rack([("sda.history", history("2027-02-28", at_first))], () => {
    watcher = start_command("watch rack --window 1")
    wait(1m)
    first = watcher.stdout()
    expect first.contains("1 of 1 drive flagged") == is_marked

    write_file("rack/sda.history", history("2027-03-01", later))
    wait(24h)
    fresh = run_command("report rack --window 1").stdout
    expect watcher.stdout() == "{first}{fresh}\n"
    expect fresh.contains("1 of 1 drive flagged") and fresh.contains("  new\n") == is_marked
  })
}
