// These tests, and those in end_to_end/, which go by subject, run the real main and the real
// library on a simulated machine, where today is 2027-03-01, at 09:00. The library can't see that
// machine's disk, so the program reads the files for it. The scripts in test/ have the library read
// them itself.
import server/scenarios { HostProcess, main_host, run_command, write_file }
import ./helpers { history }

// Runs the scene on a machine whose folder rack/ has these files, each a name and its contents.
pub fn with_rack(rack: [(Str, Text)], scene: fn()) {
  scenarios.run(main, autostart: false, () => {
    for (name, contents) in rack { write_file("rack/{name}", contents) }
    scene()
  })
}

// Returns what `report` prints about such a folder. It has to log nothing, and exit with this code.
pub fn report_on(rack: [(Str, Text)], options: Str, exit_code: u8 = 0) -> Text {
  var printed = ""
  with_rack(rack, () => {
    ended = run_command("report rack {options}")
    expect ended.exit_code == exit_code and ended.stderr == ""
    printed = ended.stdout
  })

  printed
}

pub fn report_count(watcher: HostProcess) -> Int { watcher.stdout().count("Reallocated sectors") }

test "a torn last line isn't a reading, though it looks like one" with scenarios {
  drive = history("2027-02-27", [0, 0, 1, 3]) + "2027-02-28 reallocated=12"
  expect report_on([("sda.history", drive)], "--window 1").ends_with(
    "Not judged:\nsda  4 of 5 readings; last gap 2027-02-28; count went from 0 to 3; last line is torn\n"
  )
}

test "the last gap is cut off at the period's ends, and needs a reading in it" with scenarios {
  began_late = [("sda.history", history("2027-02-28", [1, none, none, none, 1, 1, 1]))]
  expect report_on(began_late, "--window 1").ends_with("; last gap 2027-02-24 to 2027-02-25\n")
  expect report_on(began_late, "--window 1 --through 2027-02-24")
    .ends_with("; last gap 2027-02-23 to 2027-02-24\n")
  expect report_on(began_late, "--window 1 --through 2027-03-05").ends_with("0 of 5 readings\n")
}

test "a count that moved across a gap is shown, but doesn't make a drive growing" with scenarios {
  (first, last, moved, dropped) = each(
    (8, 2008, "; count went from 8 to 2008", ""),
    (8, 3, "; count went from 8 to 3", "\nCount dropped:\nsda  from 8 to 3 on 2027-02-27\n"),
    (8, 8, "", ""),
  )
  drive = history("2027-02-28", [1, none, first, none, last, none])
  expect report_on([("sda.history", drive)], "--window 1") == """
    Reallocated sectors through 2027-02-28: 0 of 1 drive flagged
    {dropped}
    Not judged:
    sda  2 of 5 readings; last gap 2027-02-28{moved}

    """
}

test "a file that can't be read doesn't hold back the others' warnings" with scenarios {
  drive = history("2027-02-28", [0, 0, 1, 3, 6])
  with_rack([("a.history", drive), ("b.history", drive)], () => {
    main_host().edit_disk(disk => disk.denied.push("rack/a.history"))
    ended = run_command("report rack --window 1")
    expect ended.exit_code == 1 and ended.stdout.contains("1 of 2 drives flagged")
    expect ended.stdout.ends_with("Not judged:\na  can't be read: access is denied\n")
  })
}

test "torn, damaged, empty and stale histories each get their reasons" with scenarios {
  rack: List<(Str, Text)> = [
    ("torn.history", history("2027-01-05", [10, 30, 50, 70]) + "2027-01-06 reallocated=9"),
    ("today.history", history("2027-01-06", [10, 30, 50, 70, 90]) + "2027-01-07 reall"),
    (
      "both.history",
      history("2027-01-03", [4, 4])
        + "2027-01-04 reallo2027-01-05 reallocated=4\n2027-01-06 reallocated=4\n2027-01-07",
    ),
    ("empty.history", ""),
    ("stub.history", "2027-01-06 reallocated=3"),
    ("gone.history", history("2026-06-01", [77])),
  ]
  expected = """
    Reallocated sectors through 2027-01-06: 0 of 6 drives flagged, 2 growing

    Growing but not flagged, in the 1 day up to each date:
    Rank  Drive  2027-01-03  2027-01-04  2027-01-05  2027-01-06  Total  Count
       1  today         +20         +20         +20         +20    +80     90
       2  torn          +20         +20         +20           ?    +60     70

    Not judged:
    both   3 of 5 readings; last gap 2027-01-04 to 2027-01-05; line 3 is damaged; last line is torn
    empty  0 of 5 readings
    gone   0 of 5 readings
    stub   0 of 5 readings; last line is torn
    torn   4 of 5 readings; last gap 2027-01-06; count went from 10 to 70; last line is torn

    """
  expect report_on(rack, "--through 2027-01-06 --window 1") == expected
}

// Returns a history up to `last` in which `fields` follows each count.
fn with_fields(last: Str, counts: [Int?], fields: Str) -> Text {
  history(last, counts).replace("temperature=34", fields)
}

test "a field that holds a date is ignored after the count, but not before it" with scenarios {
  rising: List<Int?> = [1, 2, 4, 7, 11]
  several = "2026-12-01 fitted=2024-02-29 temperature=34"
  before = history("2027-01-06", rising).replace("reallocated", "last_test=2026-12-01 reallocated")
  rack: List<(Str, Text)> = [
    ("after.history", with_fields("2027-01-06", rising, "last_test=2026-12-01")),
    ("between.history", with_fields("2027-01-06", [0, 0, 1, 3, 8], several)),
    ("before.history", before),
  ]
  expected = """
    Reallocated sectors through 2027-01-06: 2 of 3 drives flagged

    Growth in the 1 day up to each date:
    Rank  Drive    2027-01-03  2027-01-04  2027-01-05  2027-01-06  Count
       1  between          +0          +1          +2          +5      8  new
       2  after            +1          +2          +3          +4     11  new

    Not judged:
    before  0 of 5 readings; line 5 is damaged

    """
  expect report_on(rack, "--through 2027-01-06 --window 1") == expected
}

test "two lines that have run together are damaged, though their fields hold dates" with scenarios {
  start = with_fields("2027-01-04", [20, 20, 20], "last_test=2026-12-01")
  next = with_fields("2027-01-06", [30], "last_test=2026-12-01")
  rack: List<(Str, Text)> = [
    ("two-counts.history", "{start}2027-01-05 reallocated=20 last_test={next}"),
    ("in-count.history", "{start}2027-01-05 reallocated=2{next}"),
    ("no-count.history", "{start}2027-01-05 realloc{next}"),
  ]
  expected = """
    Reallocated sectors through 2027-01-06: 0 of 3 drives flagged

    Not judged:
    in-count    3 of 5 readings; last gap 2027-01-05 to 2027-01-06; line 4 is damaged
    no-count    3 of 5 readings; last gap 2027-01-05 to 2027-01-06; line 4 is damaged
    two-counts  3 of 5 readings; last gap 2027-01-05 to 2027-01-06; line 4 is damaged

    """
  expect report_on(rack, "--through 2027-01-06 --window 1") == expected
}

test "CR LF, tabs and blank lines are read, and a damaged day can be written again" with scenarios {
  crlf = history("2027-01-06", [1, 2, 4, 7, 11]).replace(" temperature=34\n", "\r\n")
  tabs = history("2027-01-06", [0, 0, 1, 3, 8])
    .replace(" temperature=34", "")
    .replace(" ", "\tstatus=ok\t")
  steady = history("2027-01-05", [3, 3, 3, 3])
  mended = history("2027-01-04", [0, 20, 40])
    + "2027-01-05 reallocated=-1\n"
    + history("2027-01-06", [60, 80])
  rack: List<(Str, Text)> = [
    ("crlf.history", crlf),
    ("tabs.history", "\n{tabs}\n"),
    ("no-such-day.history", "{steady}2027-02-30 reallocated=3\n"),
    ("too-big.history", "{steady}2027-01-06 reallocated=4294967296\n"),
    ("mended.history", mended),
  ]
  expected = """
    Reallocated sectors through 2027-01-06: 2 of 5 drives flagged, 1 growing

    Growth in the 1 day up to each date:
    Rank  Drive  2027-01-03  2027-01-04  2027-01-05  2027-01-06  Count
       1  tabs           +0          +1          +2          +5      8  new
       2  crlf           +1          +2          +3          +4     11  new

    Growing but not flagged, in the 1 day up to each date:
    Rank  Drive   2027-01-03  2027-01-04  2027-01-05  2027-01-06  Total  Count
       1  mended         +20         +20         +20         +20    +80     80

    Not judged:
    no-such-day  4 of 5 readings; last gap 2027-01-06; line 5 is damaged
    too-big      4 of 5 readings; last gap 2027-01-06; line 5 is damaged

    """
  expect report_on(rack, "--through 2027-01-06 --window 1") == expected
}

test "a wrong command line or a missing folder gives no report" with scenarios {
  (arguments, message) = each(
    ("report nowhere", "no such file or folder"),
    ("watch nowhere", "no such file or folder"),
    ("watch rack --at 25:00", "--at"),
    ("report rack --window 0", "must be at least 1"),
    ("report rack --window 9223372036854775807", "before the year 0"),
    ("report rack --through 0000-01-04 --window 1", "before the year 0"),
    ("report rack --through 2027-02-30", "--through"),
    ("watch rack --growing 0", "growing"),
    ("report rack --growing 0", "growing"),
    ("report rack --growing -1", "growing"),
    ("report rack --growing 1.5", "growing"),
    ("report rack --growing ten", "growing"),
    ("report rack --growing", "growing"),
  )
  with_rack([("sda.history", "")], () => {
    ended = run_command(arguments)
    expect ended.exit_code == 2 and ended.stdout == "" and ended.stderr.contains(message)
  })
}

test "a folder with no history gets no report, from either command" with scenarios {
  drive = history("2027-01-06", [1, 2, 4, 7, 11])
  strays: List<(Str, Text)> = [
    ("sda.log", drive),
    ("old/sdb.history", drive),
    (".history", drive),
    ("notes.txt", "The disk isn't mounted.\n"),
  ]
  arguments = each("report rack --through 2027-01-06 --window 1", "watch rack")
  with_rack(strays, () => {
    ended = run_command(arguments)
    expect ended.exit_code == 2 and ended.stdout == ""
    expect ended.stderr.contains("the folder has no history files")
  })
}

test "one history is enough for a report, even if it's empty or can't be read" with scenarios {
  heading = "Reallocated sectors through 2027-01-06: 0 of 1 drive flagged\n\nNot judged:\n"
  options = "--through 2027-01-06 --window 1"
  expect report_on([("sda.history", "")], options) == "{heading}sda  0 of 5 readings\n"
  expect report_on([("sda.history/stray.txt", "")], options, exit_code: 1)
    == "{heading}sda  can't be read: it's a folder\n"
}
