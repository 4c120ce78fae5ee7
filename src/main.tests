// These tests, and those in end_to_end/, which go by subject, run the real main and the real
// library on a simulated machine, where today is 2027-03-01, at 09:00. The library can't see that
// machine's disk, so the program reads the files for it. The scripts in test/ have the library read
// them itself.
import server/scenarios { HostProcess, run_command, write_file }
import ./helpers { history }

// Runs the scene on a machine whose folder rack/ has these files, each a name and its contents.
pub fn with_rack(rack: [(Str, Text)], scene: fn()) {
  scenarios.run(main, autostart: false, () => {
    for (name, contents) in rack { write_file("rack/{name}", contents) }
    scene()
  })
}

// Returns what `report` prints about such a folder. It has to log nothing, and exit with this code.
pub fn report_on(rack: [(Str, Text)], options: Str, exit_code: u8 = 0) -> Text {
  var printed = ""
  with_rack(rack, () => {
    ended = run_command("report rack {options}")
    expect ended.exit_code == exit_code and ended.stderr == ""
    printed = ended.stdout
  })

  printed
}

pub fn report_count(watcher: HostProcess) -> Int { watcher.stdout().count("Reallocated sectors") }

test "a wrong command line or a missing folder gives no report" with scenarios {
  (arguments, message) = each(
    ("report nowhere", "no such file or folder"),
    ("watch nowhere", "no such file or folder"),
    ("watch rack --at 25:00", "--at"),
    ("report rack --window 0", "must be at least 1"),
    ("report rack --window 9223372036854775807", "before the year 0"),
    ("report rack --through 0000-01-04 --window 1", "before the year 0"),
    ("report rack --through 2027-02-30", "--through"),
    ("watch rack --growing 0", "growing"),
    ("report rack --growing 0", "growing"),
    ("report rack --growing -1", "growing"),
    ("report rack --growing 1.5", "growing"),
    ("report rack --growing ten", "growing"),
    ("report rack --growing", "growing"),
  )
  with_rack([("sda.history", "")], () => {
    ended = run_command(arguments)
    expect ended.exit_code == 2 and ended.stdout == "" and ended.stderr.contains(message)
  })
}

test "a folder with no history gets no report, from either command" with scenarios {
  drive = history("2027-01-06", [1, 2, 4, 7, 11])
  strays: List<(Str, Text)> = [
    ("sda.log", drive),
    ("old/sdb.history", drive),
    (".history", drive),
    ("notes.txt", "The disk isn't mounted.\n"),
  ]
  arguments = each("report rack --through 2027-01-06 --window 1", "watch rack")
  with_rack(strays, () => {
    ended = run_command(arguments)
    expect ended.exit_code == 2 and ended.stdout == ""
    expect ended.stderr.contains("the folder has no history files")
  })
}

test "one history is enough for a report, even if it's empty or can't be read" with scenarios {
  heading = "Reallocated sectors through 2027-01-06: 0 of 1 drive flagged\n\nNot judged:\n"
  options = "--through 2027-01-06 --window 1"
  expect report_on([("sda.history", "")], options) == "{heading}sda  0 of 5 readings\n"
  expect report_on([("sda.history/stray.txt", "")], options, exit_code: 1)
    == "{heading}sda  can't be read: it's a folder\n"
}
