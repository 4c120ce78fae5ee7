// Decides a drive's standing: whether it's flagged, or is growing enough to show anyway.
import time { Date, DayNumber }
import ./index { Counts, Span }

// Growth has to rise in three windows, and the first of them is compared with the one before it.
pub const window_count = 4

const earliest_day = -719_528  // 0000-01-01

pub type WindowDays = Int where it >= 1, "must be at least 1"

// The windows that one report looks at.
pub data Period { last_day: DayNumber, window_days: WindowDays }
  where window_days <= (last_day - earliest_day) / window_count

pub data TooLong {}

pub TooLong is Shown {
  fn text(self) -> LogLine { "the windows would begin before the year 0" }
}

pub fn Period.ending(last: Date, window_days: WindowDays) -> Period {
  last_day = last.day_number()
  if window_days > (last_day - earliest_day) / window_count { fail TooLong {} }
  Period { last_day, window_days }
}

// Returns the period of the report for one day earlier, unless it would begin before the year 0.
pub fn Period.day_earlier(self) -> Period? {
  claim (result is none) == (@windows()[0].first - 1 < earliest_day)
  claim if result is some(earlier) {
    earlier.last_day == @last_day - 1 and earlier.window_days == @window_days
  }

  if @whole().first == earliest_day { return none }
  Period { last_day: @last_day - 1, window_days: @window_days }
}

// Returns the windows, oldest first. A day's growth is measured from the day before, so each span
// begins on the day that the one before it ends.
pub fn Period.windows(self) -> [Span; window_count] {
  claim every window in result { window.last - window.first == @window_days }
  claim every i in 1..window_count { result[i].first == result[i - 1].last }
  claim result[window_count - 1].last == @last_day

  [@window(3), @window(2), @window(1), @window(0)]
}

fn Period.window(self, windows_ago: Int) -> Span {
  require 0 <= windows_ago < window_count

  last = @last_day - windows_ago * @window_days
  Span { first: last - @window_days, last }
}

// Returns the span of all the windows together.
pub fn Period.whole(self) -> Span {
  claim result.first == @windows()[0].first and result.last == @last_day

  Span { first: @last_day - window_count * @window_days, last: @last_day }
}

// Whether one of the windows has a reading on each of its days, and on the day before them.
pub fn Period.is_complete(self, window: Counts) -> Bool {
  claim every span in @windows() { result == (window.readings == days_in(span)) }

  window.readings == @window_days + 1
}

// Whether a drive has every reading that it takes to flag it or clear it. Here and below, `windows`
// has its counts for each of `period.windows()`.
pub fn is_judged(period: Period, windows: [Counts; window_count]) -> Bool {
  claim result == every i in 0..window_count { windows[i].readings == days_in(period.windows()[i]) }

  windows.all(window => period.is_complete(window))
}

// Returns the growth in the complete windows.
pub fn total(period: Period, windows: [Counts; window_count]) -> Int {
  claim result == range_list(0, window_count).sum(i => {
    if windows[i].readings == days_in(period.windows()[i]) { windows[i].growth } else { 0 }
  })

  windows.sum(window => if period.is_complete(window) { window.growth } else { 0 })
}

// The total from which a drive that isn't flagged counts as growing.
pub type Threshold = Int where it >= 1, "must be at least 1"

// Which ranked table a drive is in, from the lowest up. One that isn't judged can still be growing.
pub type Standing = unranked | growing | flagged

pub fn standing(period: Period, windows: [Counts; window_count], threshold: Threshold) -> Standing {
  claim (result == :flagged)
    == (is_judged(period, windows)
      and windows[0].growth < windows[1].growth < windows[2].growth < windows[3].growth)
  claim (result == :growing) == (result != :flagged and total(period, windows) >= threshold)

  // Nobody is sent to replace a drive that has stopped growing, or that had just one bad window.
  claim if result == :flagged {
    windows[3].growth > 0 and windows.count(window => window.growth > 0) >= 3
  }

  rose = every i in 1..window_count { windows[i].growth > windows[i - 1].growth }
  if rose and is_judged(period, windows) { return :flagged }
  if total(period, windows) >= threshold { :growing } else { :unranked }
}

// Whether a drive has moved up into the flagged table or the growing one since the report for one
// day earlier. `earlier` has that report's windows, which are as long as the period's.
pub fn is_new(
  period: Period,
  windows: [Counts; window_count],
  earlier: [Counts; window_count]?,
  threshold: Threshold,
) -> Bool {
  // With no earlier report, every ranked drive is new.
  claim if earlier is none {
    result == (standing(period, windows, threshold) != :unranked)
  }

  // Nobody is told again about a drive that was flagged already, or that's just as it was.
  claim if earlier is some(counts)
      and (standing(period, counts, threshold) == :flagged or counts == windows) {
    not result
  }

  was = earlier.map(counts => standing(period, counts, threshold)) else Standing.unranked
  Int(standing(period, windows, threshold)) > Int(was)
}

// Whatever a window with a missing reading seems to have grown by, it changes nothing.
pub proof fn gaps_add_nothing(
  period: Period,
  a: [Counts; window_count],
  b: [Counts; window_count],
  threshold: Threshold,
) {
  require every i in 0..window_count {
    a[i] == b[i] or (a[i].readings <= period.window_days and b[i].readings <= period.window_days)
  }

  claim total(period, a) == total(period, b) and is_judged(period, a) == is_judged(period, b)
  claim standing(period, a, threshold) == standing(period, b, threshold)
}

spec fn days_in(span: Span) -> Int { span.last - span.first + 1 }
