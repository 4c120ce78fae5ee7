import ./helpers { complete_weeks, date, weeks }

test "the windows are consecutive, and end on the last day" {
  ends = weeks().windows().map(span => "{Date.from_day_number(span.last)}")
  expect ends == ["2027-01-08", "2027-01-15", "2027-01-22", "2027-01-29"]
  expect Date.from_day_number(weeks().whole().first) == date("2027-01-01")
}

test "windows that don't fit in the calendar are refused" {
  expect Period.ending(date("0000-01-05"), 1).whole().first == date("0000-01-01").day_number()
  expect Period.ending(date("0000-01-04"), 1) fails TooLong {}
  expect Period.ending(date("9999-12-31"), Int.max_value()) fails TooLong {}
}

test "a day earlier, the windows are as long, unless they no longer fit in the calendar" {
  expect weeks().day_earlier() == Period.ending(date("2027-01-28"), 7)
  expect Period.ending(date("0000-01-10"), 2).day_earlier() == Period.ending(date("0000-01-09"), 2)
  expect Period.ending(date("0000-01-09"), 2).day_earlier() is none
}

test "three rises are flagged" {
  expect standing(weeks(), complete_weeks([0, 1, 2, 3]), 10) == :flagged
  expect standing(weeks(), complete_weeks([5, 6, 20, 21]), 10) == :flagged
}

test "a tie or a fall in any window isn't flagged" {
  growth: [Size; 4] =
    each([0, 0, 0, 0], [1, 1, 2, 3], [1, 2, 2, 3], [1, 2, 3, 3], [5, 1, 2, 4], [0, 0, 0, 900])
  windows = complete_weeks(growth)
  expect is_judged(weeks(), windows) and standing(weeks(), windows, 10) != :flagged
}

test "one missing reading in any window leaves the drive unjudged" {
  var windows = complete_weeks([0, 1, 2, 3])
  windows[each(0..4)].readings = 7
  expect not is_judged(weeks(), windows) and standing(weeks(), windows, 10) != :flagged
}

test "a drive is growing from the threshold up, unless it's flagged" {
  expect standing(weeks(), complete_weeks([4, 3, 2, 1]), 10) == :growing
  expect standing(weeks(), complete_weeks([4, 3, 2, 1]), 11) == :unranked
  expect standing(weeks(), complete_weeks([1, 2, 3, 4]), 10) == :flagged
}

test "a window that lacks a reading adds nothing to the total" {
  var windows = complete_weeks([1, 10, 100, 1000])
  lacking = each(0..4)
  windows[lacking].readings = 7
  expect total(weeks(), windows) == 1111 - 10.pow(lacking)
}

test "a drive is new if it has moved up into a table, and not if it has stayed or moved down" {
  flagged = complete_weeks([0, 1, 2, 3])
  growing = complete_weeks([9, 9, 9, 9])
  quiet = complete_weeks([0, 0, 0, 9])
  var unjudged = flagged
  unjudged[0].readings = 7

  // The last says whether it's new as flagged, as growing and as neither.
  cases: [([Counts; 4]?, [Bool; 3]); 5] = [
    (flagged, [false, false, false]),
    (growing, [true, false, false]),
    (quiet, [true, true, false]),
    (unjudged, [true, true, false]),
    (none, [true, true, false]),
  ]
  (earlier, expected) = each(cases)
  expect [flagged, growing, quiet].map(now => is_new(weeks(), now, earlier, 10)) == expected
}
