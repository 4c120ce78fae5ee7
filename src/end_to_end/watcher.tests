// How the watcher carries on, while its folder changes or goes missing.
import server/scenarios { main_host, remove_file, run_command, start_command, wait, write_file }
import ../helpers { history }
import ../main { report_count, with_rack }

test "for weeks, each morning's report is the one that a fresh run prints" with scenarios {
  with_rack([("sda.history", "")], () => {
    watcher = start_command("watch rack --window 2 --at 08:00")
    var counts = List<Int?>(), expected = ""
    for day in 0..21 {
      wait(1m)
      expected.add("{run_command("report rack --window 2").stdout}\n")
      expect watcher.stdout() == expected

      // Each day adds a reading. One drive's last line is often torn, and another comes and goes.
      counts.push(day * day)
      grown = history("2027-03-{(day + 1).zero_pad(2)}", counts)
      write_file("rack/sda.history", grown)
      write_file("rack/torn.history", grown[..grown.size - day % 3])
      if day % 4 == 0 { remove_file("rack/0.history") } else { write_file("rack/0.history", grown) }
      wait(24h - 1m)
    }

    expect expected.contains("3 of 3 drives flagged") and expected.contains("8 of 9 readings")
  })
}

test "a morning's report is tried again until the folder can be read" with scenarios {
  with_rack([("sda.history", "")], () => {
    watcher = start_command("watch rack --at 09:30")
    wait(1m)
    main_host().edit_disk(disk => disk.denied.push("rack"))
    wait(1h)
    expect report_count(watcher) == 1 and watcher.stderr().contains("trying again")
    main_host().edit_disk(disk => disk.denied.clear())
    wait(5m)
    expect report_count(watcher) == 2
  })
}

test "a morning's report is tried again until the folder's histories are back" with scenarios {
  drive = history("2027-02-28", [0, 0, 1, 3, 6])
  with_rack([("sda.history", drive)], () => {
    watcher = start_command("watch rack --window 1 --at 09:30")
    wait(1m)
    first = watcher.stdout()
    expect first.contains("1 of 1 drive flagged")

    remove_file("rack/sda.history")
    wait(31m + 30s)
    expect watcher.stdout() == first
    expect watcher.stderr().count("the folder has no history files; trying again in 60s") == 3

    write_file("rack/sda.history", drive)
    wait(1m)
    expect watcher.stdout() == "{first}{first}"
  })
}
