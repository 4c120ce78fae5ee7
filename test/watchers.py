"""Starts real watchers, reads their reports and finds their processes, for the scripts."""
import contextlib
import os
import pathlib
import signal
import subprocess
import threading

import model


@contextlib.contextmanager
def running(program, *options, seconds, **streams_and_env):
    """Gives a watcher, and stops it afterward. It's killed after `seconds`, so that no read hangs."""
    watcher = subprocess.Popen([program, "watch", *options], stdout=subprocess.PIPE, text=True, **streams_and_env)
    deadline = threading.Timer(seconds, watcher.kill)
    deadline.start()
    try:
        yield watcher
    finally:
        deadline.cancel()
        watcher.terminate()
        watcher.wait()


def check_next_report(watcher, rack, last_day, window):
    """Reads one report, checks it against the model's, and returns it."""
    expected, printed = model.report(rack, last_day, window), ""
    while not (printed.endswith("\n\n") and len(model.squeeze(printed)) >= len(expected)):
        line = watcher.stdout.readline()
        assert line, f"{rack}: expected {expected}, but the output ended after:\n{printed}"
        printed += line
    assert model.squeeze(printed) == expected, f"{rack}: expected {expected}, but got:\n{printed}"
    return printed


def children(pid):
    tasks = pathlib.Path(f"/proc/{pid}/task").iterdir()
    return [int(child) for task in tasks for child in (task / "children").read_text().split()]


def family(pid):
    """Returns the watcher, the process that starts its library, and the library."""
    return [pid] + [member for child in children(pid) for member in family(child)]


def kill_library(watcher):
    [starter] = children(watcher.pid)
    [library] = children(starter)
    os.kill(library, signal.SIGKILL)
