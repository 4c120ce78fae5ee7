// These tests run the real main and the real library on a simulated machine, where today is
// 2027-03-01, at 09:00. The library can't see that machine's disk, so the watcher reads the files
// for it. The scripts in test/ have the library read them itself.
import tzdata
import server/scenarios {
  CommandResult, HostProcess, main_host, move_clock, remove_file, run_command, start_command, wait,
  write_file,
}
import ./helpers { history }

fn with_files(files: [(Str, [u8])], scene: fn()) {
  scenarios.run(main, autostart: false, files: files, scene)
}

fn until_yesterday(counts: [u32?]) -> Text { history("2027-02-28", counts) }

test "a report ranks the accelerating drives, and names those that it can't judge" with scenarios {
  slow = until_yesterday([10, 10, 11, 13, 16])
  fast = until_yesterday([0, 1, 3, 9, 50])
  steady = until_yesterday([0, 90, 180, 270, 360])
  gappy = until_yesterday([0, 1, none, 9, 50])
  files: [(Str, [u8]); 5] = [
    ("rack/slow.history", slow),
    ("rack/fast.history", fast),
    ("rack/steady.history", steady),
    ("rack/gappy.history", gappy),
    ("rack/notes.txt", fast),
  ]
  expected = """
    Reallocated sectors through 2027-02-28: 2 of 4 drives flagged, 2 growing

    Growth in the 1 day up to each date:
    Rank  Drive  2027-02-25  2027-02-26  2027-02-27  2027-02-28  Count
       1  fast           +1          +2          +6         +41     50
       2  slow           +0          +1          +2          +3     16

    Growing but not flagged, in the 1 day up to each date:
    Rank  Drive   2027-02-25  2027-02-26  2027-02-27  2027-02-28  Total  Count
       1  steady         +90         +90         +90         +90   +360    360
       2  gappy           +1           ?           ?         +41    +42     50

    Not judged:
    gappy  4 of 5 readings; last gap 2027-02-26; count went from 0 to 50

    """
  with_files(files, () => {
    expect run_command("report rack --window 1") == CommandResult { stdout: expected }
  })
}

// Returns what the command prints about a rack with this one drive.
fn report_on(drive: Str, options: Str) -> Text {
  var printed = ""
  with_files([("rack/sda.history", drive)], () => {
    ended = run_command("report rack {options}")
    expect ended.exit_code == 0 and ended.stderr == ""
    printed = ended.stdout
  })

  printed
}

test "a reset in the middle of a window doesn't hide the growth around it" with scenarios {
  drive = until_yesterday([50, 50, 51, 52, 53, 56, 0, 2, 5])
  expect report_on(drive, "--window 2").ends_with("+1          +2          +3          +5      5\n")
}

test "a torn last line isn't a reading, though it looks like one" with scenarios {
  drive = history("2027-02-27", [0, 0, 1, 3]) + "2027-02-28 reallocated=12"
  expect report_on(drive, "--window 1").ends_with(
    "Not judged:\nsda  4 of 5 readings; last gap 2027-02-28; count went from 0 to 3; last line is torn\n"
  )
}

test "the last gap is cut off at the period's ends, and needs a reading in it" with scenarios {
  began_late = until_yesterday([1, none, none, none, 1, 1, 1])
  expect report_on(began_late, "--window 1").ends_with("; last gap 2027-02-24 to 2027-02-25\n")
  expect report_on(began_late, "--window 1 --through 2027-02-24")
    .ends_with("; last gap 2027-02-23 to 2027-02-24\n")
  expect report_on(began_late, "--window 1 --through 2027-03-05").ends_with("0 of 5 readings\n")
}

test "a count that moved across a gap is shown, but doesn't make a drive growing" with scenarios {
  (first, last, moved) =
    each((8, 2008, "; count went from 8 to 2008"), (8, 3, "; count went from 8 to 3"), (8, 8, ""))
  drive = until_yesterday([1, none, u32(first), none, u32(last), none])
  expect report_on(drive, "--window 1") == """
    Reallocated sectors through 2027-02-28: 0 of 1 drive flagged

    Not judged:
    sda  2 of 5 readings; last gap 2027-02-28{moved}

    """
}

test "a reading from the far future doesn't move the windows" with scenarios {
  drive = until_yesterday([0, 0, 1, 3, 6])
  expect report_on("9999-12-31 reallocated=1\n{drive}", "--window 1")
    == report_on(drive, "--window 1")
}

test "old growth is only flagged in a report through its own date" with scenarios {
  drive = history("2026-06-30", [0, 0, 1, 3, 6])
  expect report_on(drive, "--window 1").contains("0 of 1 drive flagged")
  expect report_on(drive, "--window 1 --through 2026-06-30").contains("1 of 1 drive flagged")
}

test "a file that can't be read doesn't hold back the others' warnings" with scenarios {
  drive = until_yesterday([0, 0, 1, 3, 6])
  with_files([("rack/a.history", drive), ("rack/b.history", drive)], () => {
    main_host().edit_disk(disk => disk.denied.push("rack/a.history"))
    ended = run_command("report rack --window 1")
    expect ended.exit_code == 1 and ended.stdout.contains("1 of 2 drives flagged")
    expect ended.stdout.ends_with("Not judged:\na  can't be read: access is denied\n")
  })
}

test "a wrong command line or a missing folder gives no report" with scenarios {
  (arguments, message) = each(
    ("report nowhere", "no such file or folder"),
    ("watch nowhere", "no such file or folder"),
    ("watch rack --at 25:00", "--at"),
    ("report rack --window 0", "must be at least 1"),
    ("report rack --window 9223372036854775807", "before the year 0"),
    ("report rack --through 2027-02-30", "--through"),
    ("watch rack --growing 0", "growing"),
    ("report rack --growing 0", "growing"),
    ("report rack --growing -1", "growing"),
    ("report rack --growing 1.5", "growing"),
    ("report rack --growing ten", "growing"),
    ("report rack --growing", "growing"),
  )
  with_files([("rack/sda.history", "")], () => {
    ended = run_command(arguments)
    expect ended.exit_code == 2 and ended.stdout == "" and ended.stderr.contains(message)
  })
}

fn report_count(watcher: HostProcess) -> Int { watcher.stdout().count("Reallocated sectors") }

test "the watcher reports at its start, and then once each morning" with scenarios {
  with_files([("rack/sda.history", "")], () => {
    watcher = start_command("watch rack")
    wait(21h + 55m)
    expect report_count(watcher) == 1
    wait(10m)
    expect report_count(watcher) == 2
    wait(23h)
    expect report_count(watcher) == 2
  })
}

test "both commands show a drive that lost 10 sectors, or as many as --growing says"
    with scenarios {
  (lost, option, is_shown) =
    each((10, "", true), (9, "", false), (9, "--growing 9", true), (10, "--growing 11", false))
  drive = until_yesterday([0, 0, 0, 0, u32(lost)])
  with_files([("rack/sda.history", drive)], () => {
    printed = run_command("report rack --window 1 {option}").stdout
    expect printed.contains("0 of 1 drive flagged, 1 growing") == is_shown
    watcher = start_command("watch rack --window 1 {option}")
    wait(1m)
    expect watcher.stdout() == "{printed}\n"
  })
}

test "for weeks, each morning's report is the one that a fresh run prints" with scenarios {
  with_files([("rack/notes.txt", "")], () => {
    watcher = start_command("watch rack --window 2 --at 08:00")
    var counts = List<u32?>(), expected = ""
    for day in 0..21 {
      wait(1m)
      expected.add("{run_command("report rack --window 2").stdout}\n")
      expect watcher.stdout() == expected

      // Each day adds a reading. One drive's last line is often torn, and another comes and goes.
      counts.push(u32(day * day))
      grown = history("2027-03-{(day + 1).zero_pad(2)}", counts)
      write_file("rack/sda.history", grown)
      write_file("rack/torn.history", grown[..grown.size - day % 3])
      if day % 4 == 0 { remove_file("rack/0.history") } else { write_file("rack/0.history", grown) }
      wait(24h - 1m)
    }

    expect expected.contains("3 of 3 drives flagged") and expected.contains("8 of 9 readings")
  })
}

test "a morning's report is tried again until the folder can be read" with scenarios {
  with_files([("rack/sda.history", "")], () => {
    watcher = start_command("watch rack --at 09:30")
    wait(1m)
    main_host().edit_disk(disk => disk.denied.push("rack"))
    wait(1h)
    expect report_count(watcher) == 1 and watcher.stderr().contains("trying again")
    main_host().edit_disk(disk => disk.denied.clear())
    wait(5m)
    expect report_count(watcher) == 2
  })
}

test "a clock that's set forward or back gives one report, for the new date" with scenarios {
  (days, last_day) = each((10, "2027-03-10"), (-10, "2027-02-18"))
  with_files([("rack/sda.history", "")], () => {
    watcher = start_command("watch rack")
    wait(1m)
    move_clock(24h * days)
    wait(5m)
    expect report_count(watcher) == 2 and watcher.stdout().contains("through {last_day}")
  })
}

fn set_time_zone(name: Str) {
  write_file("/etc/localtime", tzdata.tzif(name) else panic("the test's zone exists"))
}

test "a watcher follows a change of the machine's time zone" with scenarios {
  with_files([("rack/sda.history", "")], () => {
    watcher = start_command("watch rack")
    wait(1m)
    set_time_zone("America/Los_Angeles")
    wait(22h + 5m)  // It's 07:06 by the old zone, and 23:06 on the day before by the new one.
    expect watcher.stdout().ends_with("{run_command("report rack").stdout}\n")
  })
}

test "from any zone to any other, the next report is a fresh run's, at 07:00 there" with scenarios {
  zones = ["Pacific/Pago_Pago", "Asia/Kathmandu", "Pacific/Kiritimati"]
  first = each(zones)
  second = each(zones)
  with_files([("rack/sda.history", "")], () => {
    set_time_zone(first)
    watcher = start_command("watch rack")
    wait(1m)
    set_time_zone(second)
    wait(5m)

    there = tzdata.load(second) else panic("the test's zone exists")
    morning = Mornings { local: there, at: WatchOptions {}.at }.around(Clock.now()).1
    wait(morning - Clock.now() - 1m)
    earlier = watcher.stdout()
    wait(2m)
    expect watcher.stdout() == "{earlier}{run_command("report rack").stdout}\n"
  })
}

test "a time zone that can no longer be read doesn't stop the watcher" with scenarios {
  with_files([("rack/sda.history", "")], () => {
    watcher = start_command("watch rack --at 09:30")
    wait(1m)
    write_file("/etc/localtime", "damaged")
    wait(1h)
    expect report_count(watcher) == 2 and watcher.stderr().contains("keeping to the last time zone")
  })
}
