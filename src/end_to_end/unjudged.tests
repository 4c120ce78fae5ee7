// Which drives are under "Not judged", and the reasons that they get.
import server/scenarios { main_host, run_command }
import ../helpers { history }
import ../main { report_on, with_rack }

test "the last gap is cut off at the period's ends, and needs a reading in it" with scenarios {
  began_late = [("sda.history", history("2027-02-28", [1, none, none, none, 1, 1, 1]))]
  expect report_on(began_late, "--window 1").ends_with("; last gap 2027-02-24 to 2027-02-25\n")
  expect report_on(began_late, "--window 1 --through 2027-02-24")
    .ends_with("; last gap 2027-02-23 to 2027-02-24\n")
  expect report_on(began_late, "--window 1 --through 2027-03-05").ends_with("0 of 5 readings\n")
}

test "a count that moved across a gap is shown, but doesn't make a drive growing" with scenarios {
  (first, last, moved, dropped) = each(
    (8, 2008, "; count went from 8 to 2008", ""),
    (8, 3, "; count went from 8 to 3", "\nCount dropped:\nsda  from 8 to 3 on 2027-02-27\n"),
    (8, 8, "", ""),
  )
  drive = history("2027-02-28", [1, none, first, none, last, none])
  expect report_on([("sda.history", drive)], "--window 1") == """
    Reallocated sectors through 2027-02-28: 0 of 1 drive flagged
    {dropped}
    Not judged:
    sda  2 of 5 readings; last gap 2027-02-28{moved}

    """
}

test "torn, damaged, empty and stale histories each get their reasons" with scenarios {
  rack: List<(Str, Text)> = [
    ("torn.history", history("2027-01-05", [10, 30, 50, 70]) + "2027-01-06 reallocated=9"),
    ("today.history", history("2027-01-06", [10, 30, 50, 70, 90]) + "2027-01-07 reall"),
    (
      "both.history",
      history("2027-01-03", [4, 4])
        + "2027-01-04 reallo2027-01-05 reallocated=4\n2027-01-06 reallocated=4\n2027-01-07",
    ),
    ("empty.history", ""),
    ("stub.history", "2027-01-06 reallocated=3"),
    ("gone.history", history("2026-06-01", [77])),
  ]
  expected = """
    Reallocated sectors through 2027-01-06: 0 of 6 drives flagged, 2 growing

    Growing but not flagged, in the 1 day up to each date:
    Rank  Drive  2027-01-03  2027-01-04  2027-01-05  2027-01-06  Total  Count
       1  today         +20         +20         +20         +20    +80     90
       2  torn          +20         +20         +20           ?    +60     70

    Not judged:
    both   3 of 5 readings; last gap 2027-01-04 to 2027-01-05; line 3 is damaged; last line is torn
    empty  0 of 5 readings
    gone   0 of 5 readings
    stub   0 of 5 readings; last line is torn
    torn   4 of 5 readings; last gap 2027-01-06; count went from 10 to 70; last line is torn

    """
  expect report_on(rack, "--through 2027-01-06 --window 1") == expected
}

test "a file that can't be read doesn't hold back the others' warnings" with scenarios {
  drive = history("2027-02-28", [0, 0, 1, 3, 6])
  with_rack([("a.history", drive), ("b.history", drive)], () => {
    main_host().edit_disk(disk => disk.denied.push("rack/a.history"))
    ended = run_command("report rack --window 1")
    expect ended.exit_code == 1 and ended.stdout.contains("1 of 2 drives flagged")
    expect ended.stdout.ends_with("Not judged:\na  can't be read: access is denied\n")
  })
}
