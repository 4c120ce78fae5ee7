"""Works out a report from the spec's words and README.md's, without an index, for the scripts."""
import datetime
import itertools
import pathlib
import re

DATE = rb"\d{4}-\d\d-\d\d"


def parse_date(text):
    try:
        return datetime.date.fromisoformat(text.decode())
    except ValueError:
        return None


def parse_line(line):
    """Returns the line's date and count, or None if it's damaged."""
    counts = re.findall(rb"(?<=[ \t\r])reallocated=([^ \t\r]*)", line)
    if not re.match(DATE + rb"[ \t\r]", line) or not parse_date(line[:10]) or b"\0" in line:
        return None
    if len(counts) != 1 or not counts[0].isdigit() or int(counts[0]) >= 2**32:
        return None
    if re.search(DATE + rb"(?=[ \t\r]).*[ \t\r]reallocated=", line[10:]):
        return None
    return parse_date(line[:10]), int(counts[0])


def read_history(path):
    """Returns the counts by date, the number of the last damaged line, and whether the last is torn."""
    counts, damaged = {}, None
    *lines, unfinished = path.read_bytes().split(b"\n")
    for number, line in enumerate(lines, 1):
        if reading := parse_line(line):
            counts[reading[0]] = reading[1]
        elif line.strip(b" \t\r"):
            damaged = number
    return counts, damaged, unfinished != b""


def window_growth(counts, days):
    """`days` has the day before the window, and then its own. Returns None if it's incomplete."""
    if any(day not in counts for day in days):
        return None
    return sum(max(counts[after] - counts[before], 0) for before, after in zip(days, days[1:]))


def reasons(counts, damaged, is_torn, days):
    found = [counts[day] for day in days if day in counts]
    parts = [f"{len(found)} of {len(days)} readings"]
    if found:
        gap = [list(run) for is_read, run in itertools.groupby(days, counts.__contains__) if not is_read][-1]
        parts.append(f"last gap {gap[0]}" + (f" to {gap[-1]}" if len(gap) > 1 else ""))
        if found[0] != found[-1]:
            parts.append(f"count went from {found[0]} to {found[-1]}")
    if damaged:
        parts.append(f"line {damaged} is damaged")
    if is_torn:
        parts.append("last line is torn")
    return "; ".join(parts)


def drops(counts, days):
    read = [day for day in days if day in counts]
    return [
        f"from {counts[before]} to {counts[after]} on {after}"
        for before, after in zip(read, read[1:])
        if counts[after] < counts[before]
    ]


def judge(counts, days, window, threshold):
    """Returns each window's growth, their total, and the table that the drive is in, if any."""
    growth = [window_growth(counts, days[at : at + window + 1]) for at in range(0, 4 * window, window)]
    total = sum(grown for grown in growth if grown is not None)
    if None not in growth and growth[0] < growth[1] < growth[2] < growth[3]:
        return growth, total, "flagged"
    return growth, total, "growing" if total >= threshold else None


def report(folder, last_day, window, threshold=10):
    """Returns the report in the form that `squeeze` gives."""
    days = [last_day - datetime.timedelta(ago) for ago in range(4 * window, -1, -1)]
    paths = sorted(pathlib.Path(folder).glob("*.history"), key=lambda path: path.stem)
    flagged, growing, dropped, unjudged = [], [], [], []
    for path in paths:
        counts, damaged, is_torn = read_history(path)
        if found := drops(counts, days):
            dropped.append(f"{path.stem} {found[-1]}")
        if any(day not in counts for day in days):
            unjudged.append(f"{path.stem} {reasons(counts, damaged, is_torn, days)}")
        growth, total, table = judge(counts, days, window, threshold)
        _, _, earlier_table = judge(counts, [day - datetime.timedelta(1) for day in days], window, threshold)
        cells = " ".join("?" if grown is None else f"+{grown}" for grown in growth)
        count = counts.get(max((day for day in counts if day <= last_day), default=None))
        if table == "flagged":
            mark = " new" if earlier_table != "flagged" else ""
            flagged.append((-growth[3], path.stem, f"{cells} {count}{mark}"))
        elif table == "growing":
            mark = " new" if earlier_table is None else ""
            growing.append((-total, path.stem, f"{cells} +{total} {count}{mark}"))

    drives = "drive" if len(paths) == 1 else "drives"
    lines = [f"Reallocated sectors through {last_day}: {len(flagged):,} of {len(paths):,} {drives} flagged"]
    if growing:
        lines[0] += f", {len(growing):,} growing"
    tables = [("Growth", "Count", flagged), ("Growing but not flagged,", "Total Count", growing)]
    for title, last_columns, rows in tables:
        if rows:
            lines.append(f"{title} in the {window:,} {'day' if window == 1 else 'days'} up to each date:")
            lines.append(f"Rank Drive {' '.join(map(str, days[window::window]))} {last_columns}")
        lines += [f"{rank} {name} {cells}" for rank, (_, name, cells) in enumerate(sorted(rows), 1)]
    for title, rows in [("Count dropped:", dropped), ("Not judged:", unjudged)]:
        if rows:
            lines += [title, *rows]
    return lines


def squeeze(printed):
    """Returns a report's lines without blank ones, and without the spaces that align columns."""
    return [" ".join(line.split()) for line in printed.splitlines() if line]
