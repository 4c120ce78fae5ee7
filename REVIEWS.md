# Reviews

## 2027-01-07, second review, at a43947e
**No bug found.** This looked where the review below didn't, on a release build. That review's five gaps are still open.

### For the owner to decide
Worst first. None breaks SPEC.md, README.md or NOTES.md, but each could hurt a user. All but the second were seen with `--window 1`.

1. **An empty folder reads as good news.** A watcher had a flagged drive, and its folder was empty at the morning, as a mount point is when its disk has gone. It printed `0 of 0 drives flagged`. The files were back seconds later, but that counted as the morning's report, so it didn't try again as it does for a missing folder. `report` prints the same line, and exits with 0.
2. **One false reading of 0 counts as losing every sector again.** A drive whose four weeks grew by 0, 1, 2 and 0 read 1003, 0, 1003 in the last. It was flagged with +1003, and marked `new`. That's the rule for resets, but a collector that writes 0 when it can't reach a drive would set it off, and the row doesn't show that there was a drop.
3. **A field that holds a date stops a drive from being judged.** README.md forbids one. With `last_test=2026-12-01` on each line, an accelerating drive had `0 of 5 readings; line 5 is damaged`, which doesn't say what's wrong with the line.
4. **A history that's linked from another folder is never judged,** as NOTES.md says. Its row says `access is denied`, even to root, which suggests that the file's permissions are at fault.
5. **Crashes can stall a report if standard error isn't read.** Each logs about 400 bytes. With it sent to a pipe that nobody read, 200 torn drives out of 500 gave no report in 60 s, and otherwise took 2 s. A watcher logs each torn file again every morning.
6. **A report that's due just before midnight can skip a day, and its marks with it.** With `--at 23:00`, where the clocks jump from 23:00 to midnight, as they do in Nuuk, it came after midnight and so ended a day later. `--at 23:59:59.999` did the same on an ordinary night.

### What was tried, and held
- 300 random racks, of up to 2,500 drives and with odd names, against a build from before the marks (ad8c3ec). With their 736 marks taken off, all were the same byte for byte.
- 6,898 histories with two torn lines in a row, cut at every pair of places, with and without zero bytes between. None gave a false reading.
- Over 1,000 reports on up to 5,000 drives, on ext4 and tmpfs, while the files were being replaced by renames. None changed. A file that was caught empty while being rewritten in place was named as not judged.
- Folders reached through `link/..`, an open descriptor, a path of 3,800 bytes, or a name that could be taken for a neighbor's. Files and folders that can't be read or searched.
- A torn line with signals ignored or blocked, standard error closed, full or broken, no environment, one processor or a deleted working folder, and with the program moved or reached by a link.
- 34 watchers whose folder's parent was relinked or renamed, whose files became links, or that got a signal that they were started to ignore. Each next report matched a fresh run's over the same files. Those whose working folder was deleted, or whose out/ was moved before a crash, logged an error instead.
- 26 forms of TZ, each of which agreed with `date` or was refused. Real watchers at midnight, and through skipped and repeated hours. A reader that left a long report unread for two minutes got all of it.

## 2027-01-07, at 54cff47
**No bug found.** The gaps below are all named in README.md or NOTES.md, and each could hurt a user.

### For the owner to decide
Worst first. Each was seen on the built program, with `--window 1`.

1. **The watcher doesn't mark against the report that it printed, as the ticket asks.** SPEC.md has every report match a fresh run's, and the program keeps to that. It's the open question in NOTES.md. In one real watcher, over two mornings:
   - A drive had 0, 0, 0, 1, 3 for January 1 to 5, and the report through the 6th listed it as not judged. Then 6 and 10 came for the 6th and 7th. The next report flagged it for the first time, **with no mark**. Someone who reads only the marks would miss it.
   - A history with 10, 11, 13, 16, 21, 27 through the 7th was added overnight. It came in at rank 1, with no mark.
   - A drive that was flagged on both mornings was marked `new` on the second, after an old line was corrected.
2. **A torn line that's given a newline can hide a warning, or raise a false one.** Counts of 1000, 1001, 1003, 1006, 1010 are flagged. With the last cut to 10 and then ended, as many editors would on saving, the drive isn't named anywhere in the report. README.md warns only of the false alarm: 1000, 1001, 1003, 10, 1003 is listed as growing by 996, and marked `new`.
3. **A reading that's appended to a torn line is lost with it.** After `2027-01-06 reallocated=2` with no newline, the next day's line makes one damaged line. The drive is named as not judged, but can't be flagged until someone mends the line or both days have left the windows, which takes a month by default.
4. **The watcher can stop reporting.** With its library stopped by SIGSTOP, it printed neither the morning's report nor a message in the 70 seconds that it was left. With the runtime's helper killed, it exited with 101. With the library's folder in the build renamed, as if another build had replaced it, one torn line stopped the report, and the error blamed that drive.
5. **One large history can hold back every drive's warning if memory is short.** With `STET_FOREIGN_MB=200`, a torn history of 188 MB beside a flagged drive gave exit code 2 and no report. With no limit, that history was read.

### What was tried, and held
- 9,000 random histories, with resets, gaps, repeated days, shuffled and torn lines, against a new model. The ranks, cells and marks all matched, and the marks agreed with a real report for the day before.
- Odd drive and folder names, links of each kind, a pipe, CRLF, a byte order mark, the same content twice, a report written into its own rack, the largest counts, and the edges of each option.
- 30 watchers, with and without a torn line, whose folder was moved, replaced, relinked or missing at the morning, or that were paused through it. Each next report matched a fresh run's.
- 100 reports while the files were being appended to a byte at a time, and 80 while the library was being killed at random. None changed. One gave up with no report, as README.md allows. SIGTERM, SIGINT and SIGHUP during a report left no partial one.
- A full or closed output, and 32 open files at most. 50,000 drives took 1.4 s. Each torn file costs about 12 ms, so 500 torn drives took 6 s.
