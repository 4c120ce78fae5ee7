// Which tables and lists a report has, and the order of their drives.
import server/scenarios
import ../helpers { history }
import ../main { report_on }

test "a report ranks the flagged drives, and names those that it can't judge" with scenarios {
  rack: List<(Str, Text)> = [
    ("slow.history", history("2027-02-28", [10, 10, 11, 13, 16])),
    ("fast.history", history("2027-02-28", [0, 1, 3, 9, 50])),
    ("steady.history", history("2027-02-28", [0, 90, 180, 270, 360])),
    ("gappy.history", history("2027-02-28", [0, 1, none, 9, 50])),
    ("notes.txt", history("2027-02-28", [0, 1, 3, 9, 50])),
  ]
  expected = """
    Reallocated sectors through 2027-02-28: 2 of 4 drives flagged, 2 growing

    Growth in the 1 day up to each date:
    Rank  Drive  2027-02-25  2027-02-26  2027-02-27  2027-02-28  Count
       1  fast           +1          +2          +6         +41     50  new
       2  slow           +0          +1          +2          +3     16  new

    Growing but not flagged, in the 1 day up to each date:
    Rank  Drive   2027-02-25  2027-02-26  2027-02-27  2027-02-28  Total  Count
       1  steady         +90         +90         +90         +90   +360    360
       2  gappy           +1           ?           ?         +41    +42     50  new

    Not judged:
    gappy  4 of 5 readings; last gap 2027-02-26; count went from 0 to 50

    """
  expect report_on(rack, "--window 1") == expected
}

test "flagged, growing, unjudged and unreadable drives each keep their place" with scenarios {
  rack: List<(Str, Text)> = [
    ("fast.history", history("2027-01-06", [0, 100, 300, 600, 1000])),
    ("slow.history", history("2027-01-06", [3, 3, 3, 3, 4])),
    ("zz.history", history("2027-01-06", [1, 2, 4, 8])),
    ("flat.history", history("2027-01-06", [9, 9, 9, 9, 9])),
    ("aa.history/stray.txt", "x\n"),
  ]
  expected = """
    Reallocated sectors through 2027-01-06: 1 of 5 drives flagged, 2 growing

    Growth in the 1 day up to each date:
    Rank  Drive  2027-01-03  2027-01-04  2027-01-05  2027-01-06  Count
       1  fast         +100        +200        +300        +400   1000  new

    Growing but not flagged, in the 1 day up to each date:
    Rank  Drive  2027-01-03  2027-01-04  2027-01-05  2027-01-06  Total  Count
       1  zz              ?          +1          +2          +4     +7      8
       2  slow           +0          +0          +0          +1     +1      4  new

    Not judged:
    zz  4 of 5 readings; last gap 2027-01-02; count went from 1 to 8
    aa  can't be read: it's a folder

    """
  expect report_on(rack, "--through 2027-01-06 --window 1 --growing 1", exit_code: 1) == expected
}

test "a drive is in every list that applies to it" with scenarios {
  rack: List<(Str, Text)> = [
    ("rising.history", history("2027-01-06", [0, 0, 1, 3, 6, 10])),
    ("reset.history", history("2027-01-06", [7, 90, 0, 1, 3, 6])),
    ("messy.history", history("2027-01-06", [0, 40, 0, none, 5, 25])),
    ("quiet.history", history("2027-01-06", [4, 4, 4, 4, 4, 4])),
  ]
  expected = """
    Reallocated sectors through 2027-01-06: 2 of 4 drives flagged, 1 growing

    Growth in the 1 day up to each date:
    Rank  Drive   2027-01-03  2027-01-04  2027-01-05  2027-01-06  Count
       1  rising          +1          +2          +3          +4     10
       2  reset           +0          +1          +2          +3      6  new

    Growing but not flagged, in the 1 day up to each date:
    Rank  Drive  2027-01-03  2027-01-04  2027-01-05  2027-01-06  Total  Count
       1  messy          +0           ?           ?         +20    +20     25

    Count dropped:
    messy  from 40 to 0 on 2027-01-03
    reset  from 90 to 0 on 2027-01-03

    Not judged:
    messy  4 of 5 readings; last gap 2027-01-04; count went from 40 to 25

    """
  expect report_on(rack, "--through 2027-01-06 --window 1") == expected
}

test "ties go by the bytes of the drives' names" with scenarios {
  tied = history("2027-01-06", [0, 0, 1, 3, 6])
  rack: List<(Str, Text)> = [
    ("sd1.history", tied),
    ("sd2.history", tied),
    ("sd10.history", tied),
    ("sdB.history", tied),
    ("sda.history", tied),
    ("bay 7.history", tied),
    ("sd.x.history", tied),
    ("sd-x.history", tied),
    ("Z.history", tied),
    ("top.history", history("2027-01-06", [0, 0, 1, 3, 7])),
    ("fell.history", history("2027-01-06", [0, 5, 6, 8, 12])),
  ]
  expected = """
    Reallocated sectors through 2027-01-06: 10 of 11 drives flagged, 1 growing

    Growth in the 1 day up to each date:
    Rank  Drive  2027-01-03  2027-01-04  2027-01-05  2027-01-06  Count
       1  top            +0          +1          +2          +4      7  new
       2  Z              +0          +1          +2          +3      6  new
       3  bay 7          +0          +1          +2          +3      6  new
       4  sd-x           +0          +1          +2          +3      6  new
       5  sd.x           +0          +1          +2          +3      6  new
       6  sd1            +0          +1          +2          +3      6  new
       7  sd10           +0          +1          +2          +3      6  new
       8  sd2            +0          +1          +2          +3      6  new
       9  sdB            +0          +1          +2          +3      6  new
      10  sda            +0          +1          +2          +3      6  new

    Growing but not flagged, in the 1 day up to each date:
    Rank  Drive  2027-01-03  2027-01-04  2027-01-05  2027-01-06  Total  Count
       1  fell           +5          +1          +2          +4    +12     12  new

    """
  expect report_on(rack, "--through 2027-01-06 --window 1") == expected
}
