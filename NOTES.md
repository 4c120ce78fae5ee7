# Notes

## Rules that must always hold
1. A drive is flagged when, and only when, its growth rose in each of three consecutive windows of equal length.
2. A window with a missing reading never counts as growth, so it adds nothing to a total or a rank.
3. A torn last line is never taken for a reading. Two lines that have run together never give a day another day's count, or one that's cut short.
4. Growth is never negative. A count that drops starts a new baseline, and a drive is under "Count dropped" when, and only when, its count dropped in the report's days.
5. Every report is the one that a fresh run over the same files would print for the same last day, however long the watcher has run and whenever the library has crashed. A crash doesn't stop the watcher.
6. A span's counts never shrink as the span widens.
7. No drive is left off a list that it belongs in. Every flagged drive is ranked, with the fastest growth first. Any other is listed as growing when, and only when, its total reaches the number that `--growing` sets. A drive that couldn't be judged is named, even if it's also growing.
8. A drive is marked `new` when, and only when, it has moved up since the report for one day earlier: into the flagged table from anywhere else, or into the growing table from neither. If there can be no such report, every ranked drive is new.
9. No report is made on no drives.

## Other rules
### Options
- `--growing` takes a whole number from 1 up, as `--window` does, and is refused above 9,223,372,036,854,775,807. No total can come near that.
- There's no report if its windows would begin before the year 0.

### History files
- One history is enough for a report, even if it's empty or can't be read.
- Lines may come in any order. If a day has several readings, the last in the file counts.
- A line is damaged, and skipped, if its date doesn't exist, if it has a zero byte, or unless it has exactly one count from 0 to 4,294,967,295. Blank lines are ignored.
- A field that comes before the count damages its line even by ending with an impossible date, such as 0000-00-00, since the count could then be another line's.
- If a line is torn after its count and the following space, and runs into a line that has no count, it gives its own day that count. It can't be told from a line with a field that ends with a date.

### The report
- The first line only counts the growing drives if there are any.
- Ties in a ranked table go by name. Count is the last reading on or before the report's last day.
- A drop is a reading that's lower than the previous one, even across a gap, and has the lower reading's date. Both have to lie in the report's days, which are its windows and the day before them. A drive with a drop is listed whatever other lists it's in, and the rows go by name.
- A row under "Not judged" has the number of readings, and then each of these that applies: the latest run of the report's days without a reading, unless none has one; the earliest and latest counts in those days, if they differ; the file's last damaged line; and that its last line is torn.
- Only the ranked tables have marks. The report for one day earlier goes by the same `--window` and `--growing`, and no older one matters.

### The watcher
- A scheduled report that's made within an hour after it comes due ends on the day before the date that it was due on, even if midnight has passed. The first report, and one that's over an hour late, end yesterday.
- If a morning's report can't be made, the watcher says why and tries again each minute. It exits with 2 if it can't write its output, or if its very first try can't list the folder or finds no history there.
- If the clocks skip the time that `--at` gives, the report comes due as much later as they jumped, but still counts as due on its own date, even if that's then past. If they show the time twice, it comes due at the first.
- If the clock is set to another day, the time zone is changed, or the machine sleeps through a morning, the watcher prints one report. It counts as the latest morning's by the clock as it now is, so it ends yesterday unless that came due within the last hour. If the zone can no longer be read, it says so and keeps to the last one.

### Crashes
- If the library keeps crashing on a drive, the error names that drive.
- Killing the library is handled as a crash, except while it's first being loaded, when the program exits with 2. If the helper process that restarts it is killed, the program exits with 101.
