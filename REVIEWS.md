# Reviews

## 2027-01-07, at 54cff47
**No bug found.** The gaps below are all named in README.md or NOTES.md, and each could hurt a user.

### For the owner to decide
Worst first. Each was seen on the built program, with `--window 1`.

1. **The watcher doesn't mark against the report that it printed, as the ticket asks.** SPEC.md has every report match a fresh run's, and the program keeps to that. It's the open question in NOTES.md. In one real watcher, over two mornings:
   - A drive had 0, 0, 0, 1, 3 for January 1 to 5, and the report through the 6th listed it as not judged. Then 6 and 10 came for the 6th and 7th. The next report flagged it for the first time, **with no mark**. Someone who reads only the marks would miss it.
   - A history with 10, 11, 13, 16, 21, 27 through the 7th was added overnight. It came in at rank 1, with no mark.
   - A drive that was flagged on both mornings was marked `new` on the second, after an old line was corrected.
2. **A torn line that's given a newline can hide a warning, or raise a false one.** Counts of 1000, 1001, 1003, 1006, 1010 are flagged. With the last cut to 10 and then ended, as many editors would on saving, the drive isn't named anywhere in the report. README.md warns only of the false alarm: 1000, 1001, 1003, 10, 1003 is listed as growing by 996, and marked `new`.
3. **A reading that's appended to a torn line is lost with it.** After `2027-01-06 reallocated=2` with no newline, the next day's line makes one damaged line. The drive is named as not judged, but can't be flagged until someone mends the line or both days have left the windows, which takes a month by default.
4. **The watcher can stop reporting.** With its library stopped by SIGSTOP, it printed neither the morning's report nor a message in the 70 seconds that it was left. With the runtime's helper killed, it exited with 101. With the library's folder in the build renamed, as if another build had replaced it, one torn line stopped the report, and the error blamed that drive.
5. **One large history can hold back every drive's warning if memory is short.** With `STET_FOREIGN_MB=200`, a torn history of 188 MB beside a flagged drive gave exit code 2 and no report. With no limit, that history was read.

### What was tried, and held
- 9,000 random histories, with resets, gaps, repeated days, shuffled and torn lines, against a new model. The ranks, cells and marks all matched, and the marks agreed with a real report for the day before.
- Odd drive and folder names, links of each kind, a pipe, CRLF, a byte order mark, the same content twice, a report written into its own rack, the largest counts, and the edges of each option.
- 30 watchers, with and without a torn line, whose folder was moved, replaced, relinked or missing at the morning, or that were paused through it. Each next report matched a fresh run's.
- 100 reports while the files were being appended to a byte at a time, and 80 while the library was being killed at random. None changed. One gave up with no report, as README.md allows. SIGTERM, SIGINT and SIGHUP during a report left no partial one.
- A full or closed output, and 32 open files at most. 50,000 drives took 1.4 s. Each torn file costs about 12 ms, so 500 torn drives took 6 s.
