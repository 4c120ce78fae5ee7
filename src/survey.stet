// Asks a drive's index for all that a report needs to know about it.
import ./histories { Ending }
import ./index { Counts, Drop, Index, Indexes, Span }
import ./trend { Period, window_count }

// What one drive's index says about a period, and how the history that it was built from ends.
pub data Survey {
  windows: [Counts; window_count],
  earlier_windows: [Counts; window_count]?,  // those of `period.day_earlier()`, if there is one
  whole: Counts,
  last_gap: Span?,
  last_drop: Drop?,
  last_damaged_line: Size?,
  ending: Ending,
}

// The index has to be up to date. A crash of the library is left to the caller.
pub fn ask_index(index: Index, period: Period, ending: Ending) -> Survey {
  claim if succeeds { is_answer_for(period, result) }
  claim if succeeds { has_earlier_answer(period, result) }
  claim if succeeds { has_last_drop(period, result) }
  claim if succeeds { result.ending == ending }

  // A report can't contradict itself, as by "29 of 29 readings" for a drive that isn't judged.
  claim if succeeds {
    trend.is_judged(period, result.windows) == (result.whole.readings == period.whole().days())
  }

  claim if succeeds and trend.is_judged(period, result.windows) {
    result.windows.sum(window => window.growth) == result.whole.growth
  }

  // A total never has more sectors than the drive lost in the period.
  claim if succeeds { trend.total(period, result.windows) <= result.whole.growth }

  (windows, whole) = count_period(index, period)
  Survey {
    windows,
    earlier_windows: period.day_earlier().map(earlier => count_period(index, earlier).0),
    whole,
    last_gap: index.last_gap(period.whole()),
    last_drop: index.last_drop(period.whole(), whole),
    last_damaged_line: index.last_damaged_line(),
    ending,
  }
}

// Returns the counts for the period's windows, and for its whole. They're asked for together, so
// that they're checked against each other.
fn count_period(index: Index, period: Period) -> ([Counts; window_count], Counts) {
  [a, b, c, d] = period.windows()
  counts = index.count([a, b, c, d, period.whole()])
  ([counts[0], counts[1], counts[2], counts[3]], counts[4])
}

// Whether one answer from the library gave these counts, for the period's windows and its whole.
pub spec fn is_answer_for(period: Period, survey: Survey) -> Bool {
  any Indexes.count(_, spans) returned counts {
    spans.size == 5
      and counts.size == 5
      and (every i in 0..window_count {
        spans[i] == period.windows()[i] and counts[i] == survey.windows[i]
      })
      and spans[4] == period.whole()
      and counts[4] == survey.whole
  }
}

// Whether one answer gave the earlier counts, for the windows of the report for one day earlier.
// They're only missing if there's no such report.
pub spec fn has_earlier_answer(period: Period, survey: Survey) -> Bool {
  if period.day_earlier() is some(earlier) {
    survey.earlier_windows is some(windows)
      and any Indexes.count(_, spans) returned counts {
        spans.size == 5 and counts.size == 5 and every i in 0..window_count {
          spans[i] == earlier.windows()[i] and counts[i] == windows[i]
        }
      }
  } else {
    survey.earlier_windows is none
  }
}

// Whether the drop is the one that the library gave for the whole period. There's one exactly when
// the count climbed by less than it grew, so no drop can take sectors off unseen.
pub spec fn has_last_drop(period: Period, survey: Survey) -> Bool {
  (survey.last_drop is not none)
      == (Int(survey.whole.latest) - Int(survey.whole.earliest) < survey.whole.growth)
    and any Indexes.last_drop(_, span, _) returned drop {
      span == period.whole() and drop == survey.last_drop
    }
}
