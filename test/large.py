#!/usr/bin/env python3
"""Runs the built program on large racks, on the longest history, and on files of any size."""
import datetime
import os
import pathlib
import subprocess
import sys

sys.dont_write_bytecode = True
import model

LAST_DAY = datetime.date(2027, 1, 6)
TEN_YEARS = [LAST_DAY - datetime.timedelta(ago) for ago in range(3652, -1, -1)]
NAMES = [f"sd{number:03}" for number in range(1000)]
MAX_BYTES = 256 << 20


def report(*arguments, exit_code=0):
    command = [os.environ["PROGRAM"], "report", *arguments]
    ended = subprocess.run(command, capture_output=True, text=True, timeout=60)
    assert ended.returncode == exit_code, (ended.returncode, ended.stderr[-2000:])
    return model.squeeze(ended.stdout), ended.stderr.count("the index library crashed")


def history(count_on, days=range(len(TEN_YEARS))):
    """Returns the lines for these of the ten years' days, which are numbered from 0."""
    return "".join(f"{TEN_YEARS[day]} reallocated={count_on(day)} temperature=34\n" for day in days)


def fill_rack(folder, history_of):
    """Writes 1,000 drives' histories, given each drive's number."""
    os.mkdir(folder)
    for number, name in enumerate(NAMES):
        pathlib.Path(f"{folder}/{name}.history").write_text(history_of(number))


def check_large_rack():
    """1,000 drives have ten years of readings. One in ten is torn, and one in seven is flagged."""
    steady, rising = history(lambda day: day), history(lambda day: day * day)
    fill_rack("rack", lambda number: (steady if number % 7 else rising) + ("" if number % 10 else "2027-01-07 real"))

    lines, crashes = report("rack", "--through", str(LAST_DAY))
    assert lines[0].endswith(": 143 of 1,000 drives flagged, 857 growing"), lines[0]
    flagged, growing = lines[3 : 3 + 143], lines[3 + 143 + 2 :]
    assert [line.split()[1] for line in flagged] == NAMES[::7]
    assert [line.split()[1] for line in growing] == [name for n, name in enumerate(NAMES) if n % 7]
    assert crashes == 100, crashes
    assert not any(line.endswith("new") for line in lines)

    # On the first day that they can be judged, the flagged ones are new. The rest were growing.
    lines, _ = report("rack", "--through", str(TEN_YEARS[28]))
    assert lines[0].endswith(": 143 of 1,000 drives flagged, 857 growing"), lines[0]
    assert [line for line in lines if line.endswith(" new")] == lines[3 : 3 + 143]


def check_large_rack_with_gaps():
    """All 1,000 drives lack a reading in the first window, and one in every 100 days before it."""
    text = history(lambda day: day, [day for day, date in enumerate(TEN_YEARS) if (LAST_DAY - date).days % 100 != 25])
    fill_rack("gaps", lambda _: text)

    lines, crashes = report("gaps", "--through", str(LAST_DAY))
    assert lines[0].endswith(": 0 of 1,000 drives flagged, 1,000 growing") and crashes == 0, lines[0]
    growing = [f"{rank} {name} ? +7 +7 +7 +21 3652" for rank, name in enumerate(NAMES, 1)]
    reasons = "28 of 29 readings; last gap 2026-12-12; count went from 3624 to 3652"
    assert lines[3:] == growing + ["Not judged:"] + [f"{name} {reasons}" for name in NAMES]


def check_large_rack_with_drops():
    """All 1,000 drives were reset on the second of ten years' days, as far back as a drop can be."""
    rest = history(lambda _: 0, range(1, len(TEN_YEARS)))
    fill_rack("drops", lambda number: history(lambda _: number + 1, [0]) + rest)

    lines, crashes = report("drops", "--through", str(LAST_DAY), "--window", "913")
    assert lines[0].endswith(": 0 of 1,000 drives flagged") and crashes == 0, lines[0]
    dropped = [f"{name} from {number + 1} to 0 on {TEN_YEARS[1]}" for number, name in enumerate(NAMES)]
    assert lines[1:] == ["Count dropped:", *dropped]


def check_longest_history():
    """It's written backward, and swings between 0 and the largest count more and more often."""
    window, largest = 913_014, 2**32 - 1
    last = datetime.date.max.toordinal()
    periods = [9, 6, 3, 2]  # Each of these divides the window.
    os.mkdir("long")
    with open("long/sda.history", "w") as file:
        for ago in range(last):
            period = periods[3 - min(ago // window, 3)]
            count = largest if ago % period == 0 else 0
            file.write(f"{datetime.date.fromordinal(last - ago)} reallocated={count}\n")

    lines, _ = report("long", "--through", "9999-12-31", "--window", str(window))
    growth = " ".join(f"+{window // period * largest}" for period in periods)
    dropped = ["Count dropped:", f"sda from {largest} to 0 on 9999-12-30"]
    assert lines[3:] == [f"1 sda {growth} {largest}", *dropped], lines

    # Longer windows begin before its first reading, so the last gap is as far back as it can be.
    lines, _ = report("long", "--through", "9999-12-31", "--window", str(window + 1))
    assert lines[0].endswith(": 0 of 1 drive flagged, 1 growing") and lines[3].startswith("1 sda ? +"), lines
    reasons = f"last gap 0000-12-30 to 0000-12-31; count went from 0 to {largest}"
    assert lines[4:] == [*dropped, "Not judged:", f"sda {last} of {last + 2} readings; {reasons}"], lines


def check_every_size():
    """A file's size decides its own drive's fate and no other's, whichever side reads the file."""
    rising = "".join(f"2027-01-0{day} reallocated={day * day}\n" for day in range(1, 6)).encode()
    os.mkdir("sizes")
    pathlib.Path("sizes/small.history").write_bytes(rising)
    for size in [1 << 20, MAX_BYTES, MAX_BYTES + 1, 1 << 32, 1 << 40]:
        for ending in [b"\n", b"2"]:  # After a torn line, the program reads the file itself.
            with open("sizes/sized.history", "wb") as file:
                file.write(rising)
                file.seek(size - 1)  # The hole takes no space.
                file.write(ending)

            fits = size <= MAX_BYTES
            options = ["--window", "1", "--through", "2027-01-05"]
            lines, crashes = report("sizes", *options, exit_code=0 if fits else 1)
            expected = ["1 sized +3 +5 +7 +9 25 new", "2 small +3 +5 +7 +9 25 new"] if fits else [
                "1 small +3 +5 +7 +9 25 new", "Not judged:", "sized can't be read: it's too large"
            ]
            assert (lines[3:], crashes) == (expected, fits and ending != b"\n"), (size, ending, lines)


check_large_rack()
check_large_rack_with_gaps()
check_large_rack_with_drops()
check_longest_history()
check_every_size()
