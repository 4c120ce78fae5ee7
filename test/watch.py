#!/usr/bin/env python3
"""Runs real watchers through a morning, while their files change and their library crashes.

Each report has to match both the model's and a fresh run's.
"""
import concurrent.futures
import datetime
import os
import pathlib
import random
import shutil
import subprocess
import sys
import time

sys.dont_write_bytecode = True
import watchers

PROGRAM = os.environ["PROGRAM"]
WINDOW = 2
SECONDS_TO_MORNING = 15

# In this zone it's about noon, so the date doesn't change while the test runs.
OFFSET_HOURS = 12 - datetime.datetime.now(datetime.timezone.utc).hour
ZONE = datetime.timezone(datetime.timedelta(hours=OFFSET_HOURS))
os.environ["TZ"] = f"TEST{-OFFSET_HOURS}"
YESTERDAY = datetime.datetime.now(ZONE).date() - datetime.timedelta(1)


def random_history(rng):
    """Tends to accelerate, with the odd reset and missed day."""
    lines, count, field = [], 100, rng.choice(["temp=30", "last_test=2026-12-01"])
    for day in range(12):
        count = rng.randrange(5) if rng.random() < 0.04 else count + rng.randint(day, day + 4)
        if rng.random() > 0.02:
            lines.append(f"{YESTERDAY - datetime.timedelta(11 - day)} reallocated={count} {field}\n")
    return "".join(lines)


def fill(rack, rng, may_tear):
    """Writes the start of each drive's history, and returns the rest of each."""
    rack.mkdir()
    rests = {}
    for number in range(60):
        path, text = rack / f"sd{number}.history", random_history(rng)
        cut = rng.randint(len(text) - 40, len(text)) if rng.random() < 0.5 else len(text)
        if not may_tear:
            cut = text.rfind("\n", 0, cut) + 1
        path.write_text(text[:cut])
        rests[path] = text[cut:]
    return rests


def change(rests, rng, may_tear):
    for number, (path, rest) in enumerate(rests.items()):
        text, before = path.read_text(), path.stat()
        if number % 6 == 0:  # Correct an old line, and leave the size and the time as they were.
            path.write_text(text.replace("reallocated=1", "reallocated=2", rng.randint(5, 9)))
            os.utime(path, ns=(before.st_atime_ns, before.st_mtime_ns))
        elif number % 6 == 1:  # Swap the drive for another.
            path.unlink()
            path.with_stem(rng.choice([path.stem, f"a{number}"])).write_text(random_history(rng))
        elif number % 6 == 2:  # Append a new line, even if the last was torn.
            path.write_text(f"{text}{YESTERDAY} reallocated=999\n")
        else:
            path.write_text(text + rest + ("20" if may_tear and number % 6 == 3 else ""))


def check_report_is_fresh(watcher, rack):
    printed = watchers.check_next_report(watcher, rack, YESTERDAY, WINDOW)
    parts = ["Growth in", "Growing but not flagged", " ? ", "  new\n", "Count dropped:", "Not judged:"]
    assert all(part in printed for part in parts), "the rack has too little variety"

    arguments = [PROGRAM, "report", rack, "--window", str(WINDOW)]
    fresh = subprocess.run(arguments, capture_output=True, text=True, check=True)
    assert fresh.stdout + "\n" == printed


def watch_one_night(name):
    rack, rng, may_tear = pathlib.Path(name), random.Random(name), "torn" in name
    rests = fill(rack, rng, may_tear)
    morning = datetime.datetime.now(ZONE) + datetime.timedelta(seconds=SECONDS_TO_MORNING)
    options, seconds = [rack, "--window", str(WINDOW), "--at", f"{morning:%H:%M:%S}"], SECONDS_TO_MORNING + 30
    with open(f"{name}.log", "w") as log, watchers.running(PROGRAM, *options, seconds=seconds, stderr=log) as watcher:
        check_report_is_fresh(watcher, rack)
        if "restored" in name:
            rack.rename(f"{name}.old")
            shutil.copytree(f"{name}.old", rack)
            shutil.rmtree(f"{name}.old")
        if "killed" in name:
            watchers.kill_library(watcher)
        change(rests, rng, may_tear)
        assert time.time() < morning.timestamp() - 1, "the morning came before the changes ended"
        check_report_is_fresh(watcher, rack)

    logged = pathlib.Path(f"{name}.log").read_text()
    assert ("killed by signal 6" in logged) == may_tear, logged
    assert ("killed by signal 9" in logged) == ("killed" in name), logged


NIGHTS = ["quiet", "torn", "killed", "torn-killed", "restored", "restored-torn-killed"]
with concurrent.futures.ThreadPoolExecutor(len(NIGHTS)) as pool:
    list(pool.map(watch_one_night, NIGHTS))
