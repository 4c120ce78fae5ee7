"""Works out a report from the spec's words and README.md's, without an index, for the scripts."""
import datetime
import pathlib
import re

DATE = rb"\d{4}-\d\d-\d\d"


def parse_date(text):
    try:
        return datetime.date.fromisoformat(text.decode())
    except ValueError:
        return None


def parse_line(line):
    """Returns the line's date and count, or None if it's damaged."""
    counts = re.findall(rb"(?<=[ \t\r])reallocated=([^ \t\r]*)", line)
    if not re.match(DATE + rb"[ \t\r]", line) or not parse_date(line[:10]) or b"\0" in line:
        return None
    if len(counts) != 1 or not counts[0].isdigit() or int(counts[0]) >= 2**32:
        return None
    for date, rest in re.findall(rb"(" + DATE + rb")(?=([ \t\r].*|$))", line[10:]):
        if parse_date(date) or re.search(rb"[ \t\r]reallocated=", rest):
            return None
    return parse_date(line[:10]), int(counts[0])


def read_history(path):
    """Returns the counts by date, and the number of the last damaged line."""
    counts, damaged = {}, None
    for number, line in enumerate(path.read_bytes().split(b"\n")[:-1], 1):
        if reading := parse_line(line):
            counts[reading[0]] = reading[1]
        elif line.strip(b" \t\r"):
            damaged = number
    return counts, damaged


def report(folder, last_day, window):
    """Returns the report in the form that `squeeze` gives."""
    days = [last_day - datetime.timedelta(ago) for ago in range(4 * window, -1, -1)]
    paths = sorted(pathlib.Path(folder).glob("*.history"), key=lambda path: path.stem)
    flagged, unjudged = [], []
    for path in paths:
        counts, damaged = read_history(path)
        found = [counts[day] for day in days if day in counts]
        if len(found) < len(days):
            note = f"; line {damaged} is damaged" if damaged else ""
            unjudged.append(f"{path.stem} {len(found)} of {len(days)} readings{note}")
            continue
        rises = [max(after - before, 0) for before, after in zip(found, found[1:])]
        growth = [sum(rises[at : at + window]) for at in range(0, len(rises), window)]
        if growth[0] < growth[1] < growth[2] < growth[3]:
            flagged.append((path.stem, growth, found[-1]))

    drives = "drive" if len(paths) == 1 else "drives"
    lines = [f"Reallocated sectors through {last_day}: {len(flagged):,} of {len(paths):,} {drives} flagged"]
    if flagged:
        lines.append(f"Growth in the {window:,} {'day' if window == 1 else 'days'} up to each date:")
        lines.append(f"Rank Drive {' '.join(map(str, days[window::window]))} Count")
    flagged.sort(key=lambda drive: (-drive[1][3], drive[0]))
    for rank, (name, growth, count) in enumerate(flagged, 1):
        lines.append(f"{rank} {name} {' '.join(f'+{grown}' for grown in growth)} {count}")
    return lines + (["Not judged:"] + unjudged if unjudged else [])


def squeeze(printed):
    """Returns a report's lines without blank ones, and without the spaces that align columns."""
    return [" ".join(line.split()) for line in printed.splitlines() if line]
