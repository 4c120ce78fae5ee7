#!/usr/bin/env python3
"""Builds the program with a library that's killed or lies on demand, and checks its reports."""
import contextlib
import datetime
import os
import pathlib
import re
import subprocess
import sys

sys.dont_write_bytecode = True
import variant
import watchers

FAULTS = pathlib.Path("rack/faults").resolve()
OPTIONS = ["report", "rack", "--window", "1", "--through", "2027-01-05"]
GUARD_FIRED = "Ensures at src/index.stet"

# These are the faults in faults.c.
WORKS, KILLED, NO_GROWTH, ONE_READING, NEGATIVE_GROWTH = ".kgrn"
GROWTH_OFF_BY_ONE, READINGS_OFF_BY_ONE, WRONG_LATEST = "+-", "><", "l"
WRONG_EARLIEST, GAP_OUTSIDE_SPAN = "eo"
HIDDEN_DROP, MADE_UP_DROP = "hm"

# These are the calls that survey one drive, in order, if nothing crashes. A run begins with them.
PERIODS = ["this report", "one day earlier"]
SPANS = ["first window", "second window", "third window", "last window", "whole"]
COUNT_CALLS = [(period, span) for period in PERIODS for span in SPANS]
SURVEY_CALLS = ["open", "update", *COUNT_CALLS, "last gap", "last drop", "last damaged line"]

DRIVES = {
    "a": [10, 12, 15, 19, 24],
    "b": [0, 0, 1, 3, 9],
    "c": [1, 2, 3, 4],
    "d": [0, 20, 40, 60],
    "e": [5, 5, 0, 5, 5],
}


def build_faulty_program():
    faults = (variant.TOP / "test/faults.c").read_text()
    wraps = " ".join(f"-Wl,--wrap={name}" for name in re.findall(r"__wrap_(\w+)", faults))
    return variant.build(
        replaced={"src/index.c": ("// cc:", f"// cc: {wraps} clib/faults.c")},
        appended={"clib/faults.c": f'#define FAULTS_PATH "{FAULTS}"\n{faults}'},
    )


def fill_rack():
    os.mkdir("rack")
    for name, counts in DRIVES.items():
        lines = [f"2027-01-0{day} reallocated={count}\n" for day, count in enumerate(counts, 1)]
        torn = "2027-01-05 reallocated=7" if name in "bd" else ""
        pathlib.Path(f"rack/{name}.history").write_text("".join(lines) + torn)
    with open("rack/a.history", "a") as file:  # With this, it was flagged a day earlier too.
        file.write("2026-12-31 reallocated=9\n")
    os.mkfifo(FAULTS)


def report_despite(faults):
    """Returns how the run ended, and how many of the faults it didn't get to."""
    with open(FAULTS, "r+b", buffering=0) as pipe:
        pipe.write(faults.encode())
        ended = subprocess.run([FAULTY_PROGRAM, *OPTIONS], capture_output=True, text=True, timeout=60)
        pipe.write(b"$")
        return ended, len(pipe.read(len(faults) + 1)) - 1


def check_same_report(faults, logged):
    ended, left = report_despite(faults)
    assert (ended.returncode, ended.stdout, left) == (0, EXPECTED, 0), (faults, ended)
    assert logged in ended.stderr, (faults, ended)


def calls_in_a_report():
    _, left = report_despite(WORKS * 1000)
    return 1000 - left


def check_kill_in_each_call():
    """That includes the calls that open and close an index, and those of a rebuild."""
    calls = calls_in_a_report()
    assert calls >= len(DRIVES) * len(SURVEY_CALLS), f"only {calls} calls can be given a fault"
    for call in range(calls):
        check_same_report(WORKS * call + KILLED, "killed by signal 9")


def check_kills_in_a_row():
    check_same_report(KILLED * 3, "crashed on a")
    ended, _ = report_despite(KILLED * 4)
    assert (ended.returncode, ended.stdout) == (2, ""), ended
    assert "keeps crashing on a, so there's no report" in ended.stderr, ended


@contextlib.contextmanager
def held_back_watcher(stderr):
    """Gives a watcher whose first report is held back by kills, and whose morning is 5 seconds away."""
    morning = datetime.datetime.now(datetime.timezone.utc) + datetime.timedelta(seconds=5)
    options = ["rack", "--at", f"{morning:%H:%M:%S}"]
    with open(FAULTS, "r+b", buffering=0) as pipe:
        pipe.write(KILLED.encode() * 4)
        with watchers.running(FAULTY_PROGRAM, *options, seconds=90, stderr=stderr, env={"TZ": "UTC0"}) as watcher:
            yield watcher


def check_watcher_outlasts_kills():
    """It prints nothing until it tries again in the morning."""
    with open("watch.log", "w") as log, held_back_watcher(stderr=log) as watcher:
        heading = watcher.stdout.readline()
    logged = pathlib.Path("watch.log").read_text()
    assert heading.endswith(" of 5 drives flagged\n"), (heading, logged)
    assert "keeps crashing on a, so there's no report; trying again" in logged, logged


def check_watcher_outlasts_kills_and_empty_folder():
    """It has made no report when the morning finds the folder empty, but it's past its start."""
    histories = list(pathlib.Path("rack").glob("*.history"))
    with held_back_watcher(stderr=subprocess.PIPE) as watcher:
        next(line for line in watcher.stderr if "keeps crashing on a" in line)
        for path in histories:
            path.rename(path.with_suffix(".away"))
        logged = watcher.stderr.readline()
    for path in histories:
        path.with_suffix(".away").rename(path)
    assert "the folder has no history files; trying again" in logged, logged


def check_lie_is_caught(call, lie, logged=GUARD_FIRED):
    """The library works until the first drive's survey gets to this call."""
    check_same_report(WORKS * SURVEY_CALLS.index(call) + lie, logged)


def check_wrong_counts():
    for period in PERIODS:
        for lie in NO_GROWTH + ONE_READING + WRONG_EARLIEST + WRONG_LATEST:
            check_lie_is_caught((period, "whole"), lie)
        check_lie_is_caught((period, "first window"), NEGATIVE_GROWTH, logged="crashed on a")
    for call in COUNT_CALLS:
        for lie in GROWTH_OFF_BY_ONE + READINGS_OFF_BY_ONE:
            check_lie_is_caught(call, lie)
    check_lie_is_caught("last gap", GAP_OUTSIDE_SPAN)
    check_lie_is_caught("last drop", MADE_UP_DROP)

    # Only the last drive has a drop to hide, and these run out before its second try asks for it.
    check_same_report(HIDDEN_DROP * calls_in_a_report(), GUARD_FIRED)


FAULTY_PROGRAM = build_faulty_program()
fill_rack()
EXPECTED = subprocess.run([os.environ["PROGRAM"], *OPTIONS], capture_output=True, text=True).stdout
assert "2 of 5 drives flagged, 1 growing" in EXPECTED, EXPECTED
assert "  9  new\n" in EXPECTED and EXPECTED.count("new") == 1, EXPECTED
assert EXPECTED.endswith(
    "Count dropped:\ne  from 5 to 0 on 2027-01-03\n\nNot judged:\n"
    "c  4 of 5 readings; last gap 2027-01-05; count went from 1 to 4\n"
    "d  4 of 5 readings; last gap 2027-01-05; count went from 0 to 60; last line is torn\n"
), EXPECTED
check_kill_in_each_call()
check_kills_in_a_row()
check_watcher_outlasts_kills()
check_watcher_outlasts_kills_and_empty_folder()
check_wrong_counts()
