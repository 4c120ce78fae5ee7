#!/usr/bin/env python3
"""Runs the built program on a large rack, and on the longest history that the calendar allows."""
import datetime
import os
import pathlib
import subprocess
import sys

sys.dont_write_bytecode = True
import model

LAST_DAY = datetime.date(2027, 1, 6)


def report(*arguments):
    command = [os.environ["PROGRAM"], "report", *arguments]
    ended = subprocess.run(command, capture_output=True, text=True, check=True, timeout=60)
    return model.squeeze(ended.stdout), ended.stderr.count("the index library crashed")


def check_large_rack():
    """1,000 drives have ten years of readings. One in ten is torn, and one in seven accelerates."""
    days = [LAST_DAY - datetime.timedelta(ago) for ago in range(3652, -1, -1)]
    steady = "".join(f"{day} reallocated={n} temperature=34\n" for n, day in enumerate(days))
    rising = "".join(f"{day} reallocated={n * n} temperature=34\n" for n, day in enumerate(days))
    os.mkdir("rack")
    for number in range(1000):
        text = (steady if number % 7 else rising) + ("" if number % 10 else "2027-01-07 real")
        pathlib.Path(f"rack/sd{number:03}.history").write_text(text)

    lines, crashes = report("rack", "--through", str(LAST_DAY))
    assert lines[0].endswith(": 143 of 1,000 drives flagged"), lines[0]
    assert [line.split()[1] for line in lines[3:]] == [f"sd{n:03}" for n in range(0, 1000, 7)]
    assert crashes == 100, crashes


def check_longest_history():
    """It's written backward, and swings between 0 and the largest count more and more often."""
    window, largest = 913_014, 2**32 - 1
    last = datetime.date.max.toordinal()
    periods = [9, 6, 3, 2]  # Each of these divides the window.
    os.mkdir("long")
    with open("long/sda.history", "w") as file:
        for ago in range(last):
            period = periods[3 - min(ago // window, 3)]
            count = largest if ago % period == 0 else 0
            file.write(f"{datetime.date.fromordinal(last - ago)} reallocated={count}\n")

    lines, _ = report("long", "--through", "9999-12-31", "--window", str(window))
    growth = " ".join(f"+{window // period * largest}" for period in periods)
    assert lines[3] == f"1 sda {growth} {largest}", lines


check_large_rack()
check_longest_history()
