#!/usr/bin/env python3
"""Runs real watchers through two years of mornings, on a clock that this script sets.

Each report has to match the model's, and the watcher's memory and open files have to stay flat.
"""
import concurrent.futures
import datetime
import os
import pathlib
import random
import subprocess
import sys

sys.dont_write_bytecode = True
import variant
import watchers

MORNINGS, WARM_UP, DRIVES, WINDOW = 730, 130, 20, 1
FIRST_DAY = datetime.date(2027, 1, 1)
ALLOWED_GROWTH_KB = 256

# The real main runs as usual, except that each line of its input sets the time, which stands still.
SET_CLOCK = """
port Hands {
  set(to: Moment)
}

shared type SetClock { shown: Moment }

SetClock is Hands {
  fn set(edit self, to: Moment) { @shown = to }
}

SetClock is Clock {
  forward monotonic, monotonic_micros

  fn now(self) -> Moment { @shown }
}

fn read_time(edit input: io.Reader) -> Moment? {
  line = try (input.read_line() catch _ { panic("the script's pipe can be read") })
  time.parse(try line.utf8())
}

fn main() {
  var input = io.stdin()
  with Clock, Hands = SetClock { shown: read_time(edit input) else return } {
    _ = tasks.cancel_when_with(edit input, real_main, lent => {
      while read_time(edit lent) is some(to) { Hands.set(to) }
    })
  }
}
"""


def write_history(path, yesterday, rng, may_tear):
    """Every history has the same length, so that the indexes don't need more room as time passes."""
    text, count = "", 0
    for ago in range(11, -1, -1):
        count = 0 if rng.random() < 0.03 else count + rng.randint(11 - ago, 14 - ago)
        text += f"{yesterday - datetime.timedelta(ago)} reallocated={count}\n"
    path.write_text(text[: -rng.randint(1, 20)] if may_tear and rng.random() < 0.05 else text)


def change_rack(rack, morning, rng, may_tear):
    """Each day the oldest drive is swapped for one with a new name."""
    (rack / f"sd{morning - 1}.history").unlink(missing_ok=True)
    for number in range(morning, morning + DRIVES):
        yesterday = FIRST_DAY + datetime.timedelta(morning - 1)
        write_history(rack / f"sd{number}.history", yesterday, rng, may_tear)


def usage(watcher):
    """Returns the number of processes, their open files, and their private memory in KB."""
    folders = [pathlib.Path(f"/proc/{pid}") for pid in watchers.family(watcher.pid)]
    files = sum(len(os.listdir(folder / "fd")) for folder in folders)
    memory = [(folder / "smaps_rollup").read_text().split("Anonymous:")[1] for folder in folders]
    return len(folders), files, sum(int(text.split()[0]) for text in memory)


def check_morning(watcher, rack, morning):
    # The watcher sleeps until 07:00, so it looks at this clock every few milliseconds.
    today = FIRST_DAY + datetime.timedelta(morning)
    print(f"{today}T06:59:59.998Z", file=watcher.stdin, flush=True)
    watchers.check_next_report(watcher, rack, today - datetime.timedelta(1), WINDOW)


def check_flat(name, samples):
    """A sample may catch something that's about to be freed, so this goes by the least of many."""
    early, late = ([min(column) for column in zip(*part)] for part in (samples[:50], samples[-50:]))
    print(f"{name}: processes, files and KB went from {early} to {late}")
    assert early[:2] == late[:2] and late[2] - early[2] <= ALLOWED_GROWTH_KB, (name, early, late)


def watch_for_years(name):
    rack, rng, crashes = pathlib.Path(name), random.Random(name), name == "crashing"
    rack.mkdir()
    with open(f"{name}.log", "w") as log, watchers.running(
        PROGRAM, rack, "--window", str(WINDOW), seconds=240, stdin=subprocess.PIPE, stderr=log, env={"TZ": "UTC0"}
    ) as watcher:
        samples = []
        for morning in range(MORNINGS):
            change_rack(rack, morning, rng, may_tear=crashes)
            check_morning(watcher, rack, morning)
            samples.append(usage(watcher))
            if crashes and morning % 10 == 0:
                watchers.kill_library(watcher)
        check_flat(name, samples[WARM_UP:])

    logged = pathlib.Path(f"{name}.log").read_text()
    assert logged.count("killed by signal 6") > MORNINGS / 2 if crashes else logged == "", logged[-2000:]


PROGRAM = variant.build(
    replaced={"src/main.stet": ("fn main()", "fn real_main()")},
    appended={"src/main.stet": SET_CLOCK},
)

# A crash would hide a leak in the library's own process, so one of them has none.
with concurrent.futures.ThreadPoolExecutor() as pool:
    list(pool.map(watch_for_years, ["crashing", "quiet"]))
