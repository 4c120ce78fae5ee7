// These tests call the real C library.
import time { Date }
import ./helpers

fn open(file_name: Str) -> Index { Index.open(grants.readable("testdata/rack"), file_name) }

fn index_of(history: Str) -> Index {
  index = open("missing.history")
  index.rebuild(history)
  index
}

const all_time = Span { first: -719_528, last: 2_932_896 }

fn totals(history: Str) -> Counts { index_of(history).count([all_time])[0] }

test "a count that drops starts a new baseline" {
  history = """
    2027-01-01 reallocated=40
    2027-01-02 reallocated=45
    2027-01-03 reallocated=2
    2027-01-04 reallocated=3

    """
  expect totals(history) == Counts { readings: 4, growth: 6, earliest: 40, latest: 3 }
}

test "other fields, tabs, blank lines and CR LF are accepted" {
  history = "\r\n2027-01-01\tstatus=ok  reallocated=4294967295 not_reallocated=1\r\n\n"
  expect totals(history)
    == Counts { readings: 1, growth: 0, earliest: 4_294_967_295, latest: 4_294_967_295 }
  expect index_of(history).last_damaged_line() is none
}

test "a serial number that resembles a date doesn't damage its line" {
  history = "2027-01-01 serial=1234-56-7890 reallocated=7 slot=0000-03-00\n"
  expect totals(history) == Counts { readings: 1, growth: 0, earliest: 7, latest: 7 }
}

test "a damaged line is skipped, and its number is kept" {
  line = each(
    "2027-01-02",
    "2027-01-02 temperature=30",
    "2027-01-02 reallocated=",
    "2027-01-02 reallocated=-1",
    "2027-01-02 reallocated=1x",
    "2027-01-02 reallocated=4294967296",
    "2027-01-02 reallocated=18446744073709551617",
    "2027-01-02 reallocated=1 reallocated=2",
    "2027-01-02 temp\0\0\0 reallocated=1",
    "2027-01-02reallocated=1",
    "2027-02-29 reallocated=1",
    "2100-02-29 reallocated=1",
    "2027-13-01 reallocated=1",
    "2027-00-01 reallocated=1",
    "2027-01-00 reallocated=1",
  )
  index = index_of("2027-01-01 reallocated=7\n{line}\n")
  expect index.count([all_time]) == [Counts { readings: 1, growth: 0, earliest: 7, latest: 7 }]
  expect index.last_damaged_line() == 2
}

test "wherever a line is torn, it isn't joined with the next into a reading" {
  line = "2027-01-01 temperature=30 reallocated=123 status=ok"
  torn = line[..each(1..=line.size)]
  expect totals("{torn}2027-01-02 temperature=31 reallocated=124\n").readings == 0
}

table Piece       | written: Str {
  date            | "2019-03-04"
  impossible_date | "1234-56-78"
  digit           | "1"
  dash            | "-"
  letter          | "T"
}

fn field_of(pieces: [Piece]) -> Text { "id={pieces.map(piece => piece.written).join("")}" }

test "a field is ignored wherever it is, if no line could begin in it" (pieces: List<Piece>) {
  field = field_of(pieces) + each("T", "-", "890")
  history = "2027-01-01 {field} reallocated=7 {field}\n"
  expect totals(history) == Counts { readings: 1, growth: 0, earliest: 7, latest: 7 }
}

test "any fields after the count are ignored" (first: List<Piece>, second: List<Piece>) {
  unnamed = field_of(second).trim_prefix("id=")
  history = "2027-01-01 reallocated=7 {field_of(first)} {unnamed}\n"
  expect totals(history) == Counts { readings: 1, growth: 0, earliest: 7, latest: 7 }
}

test "whatever their fields, two lines with counts aren't joined into a reading" (
  pieces: List<Piece>,
) {
  field = field_of(pieces.first_items(3))
  line = "2027-01-01 {field} reallocated=123 {field}"
  var history = ""
  for size in 1..=line.size {
    for date in ["2027-01-02", "0000-00-00"] {
      history.add("{line[..size]}{date} reallocated=4\n")
      history.add("{line[..size]}{date} {field} reallocated=4 {field}\n")
    }
  }

  expect totals(history).readings == 0
}

// Once the count is whole, such a line can't be told from fields that end with a date.
test "a torn line that runs into one with no count gives its own whole count, or nothing" (
  pieces: List<Piece>,
) {
  field = field_of(pieces.first_items(3))
  through_count = "2027-01-01 {field}T reallocated=123 "
  line = "{through_count}{field}"
  first_day = helpers.date("2027-01-01").day_number()
  own = Counts { readings: 1, growth: 0, earliest: 123, latest: 123 }
  nothing = Counts { readings: 0, growth: 0, earliest: 0, latest: 0 }
  for size in 1..=line.size {
    index = index_of("{line[..size]}2027-01-02\tstatus=off\n")
    expected = if size >= through_count.size { own } else { nothing }
    expect index.count([span(first_day, first_day), all_time]) == [expected, expected]
  }
}

test "the library numbers the days as the calendar does" (day: DayNumber) {
  index = index_of("{Date.from_day_number(day)} reallocated=1\n")
  expect index.count([Span { first: day, last: day }])[0].readings == 1
}

test "an index with no history says so, in place of counting nothing" {
  expect open("missing.history").count([all_time]) fails NotBuilt {}
  expect open("missing.history").last_gap(all_time) fails NotBuilt {}
  expect open("missing.history").last_drop(all_time, totals("")) fails NotBuilt {}
  expect open("missing.history").last_damaged_line() fails NotBuilt {}
  expect totals("") == Counts { readings: 0, growth: 0, earliest: 0, latest: 0 }
}

test "an update indexes the file, in place of whatever was there" {
  index = open("rising.history")
  index.rebuild("2020-01-01 reallocated=900\nnonsense\n")
  for _ in 0..2 {
    index.update(max_bytes: 1000)
    expect index.count([all_time]) == [Counts { readings: 6, growth: 11, earliest: 10, latest: 21 }]
    expect index.last_damaged_line() is none
  }
}

test "an update that can't read the file leaves no old counts behind" {
  index = index_of("2027-01-01 reallocated=1\n")
  expect index.update(max_bytes: 1000) fails glue.LibraryError { .. }
  expect index.count([all_time]) fails NotBuilt {}
}

test "counts that shrink as the span widens are noticed" {
  spans = [Span { first: 1, last: 2 }, Span { first: 1, last: 3 }]
  narrow = Counts { readings: 2, growth: 5, earliest: 0, latest: 5 }
  expect never_shrink(spans, [narrow, narrow])
  expect not never_shrink(spans, [narrow, Counts { ..narrow, growth: 4 }])
  expect not never_shrink(spans, [narrow, Counts { ..narrow, readings: 1 }])
  expect not never_shrink(spans, [narrow])
}

fn span(first: DayNumber, last: DayNumber) -> Span { Span { first, last } }

fn counted(readings: Size, growth: Size, latest: u32) -> Counts {
  Counts { readings, growth, earliest: 0, latest }
}

test "counts that no span of that length could have are noticed" {
  three_days = [span(1, 3)]
  expect fit_their_spans(three_days, [
    each(counted(3, 9, 9), counted(2, 4_294_967_295, 4_294_967_295)),
  ])
  expect not fit_their_spans(three_days, [])

  wrong = each(
    counted(4, 0, 0),
    counted(1, 1, 1),
    counted(0, 1, 0),
    counted(0, 0, 1),
    Counts { ..counted(0, 0, 0), earliest: 1 },
    counted(2, 1 << 32, 0),
  )
  expect not fit_their_spans(three_days, [wrong])
}

test "two spans that disagree about the days that they share are noticed" {
  (other_span, right, wrong) = each(
    (span(1, 4), counted(3, 5, 9), counted(4, 5, 9)),    // One more day can't add two readings.
    (span(1, 4), counted(2, 5, 9), counted(2, 6, 9)),    // Nothing grows without another reading.
    (span(0, 3), counted(3, 5, 9), counted(3, 5, 8)),    // They end with the same reading.
    (span(3, 4), counted(2, 3, 12), counted(2, 2, 12)),  // From 9 to 12 is a rise of 3.
  )
  spans = [span(1, 3), other_span]
  expect agree_where_they_overlap(spans, [counted(2, 5, 9), right])
  expect not agree_where_they_overlap(spans, [counted(2, 5, 9), wrong])
}

test "two spans that begin on one day, but with different counts, are noticed" {
  spans = [span(1, 3), span(1, 4)]
  wider = counted(3, 5, 9)
  expect agree_where_they_overlap(spans, [counted(2, 5, 9), wider])
  expect not agree_where_they_overlap(spans, [counted(2, 5, 9), Counts { ..wider, earliest: 1 }])
}

test "parts whose counts don't add up to the whole's are noticed" {
  spans = [span(0, 2), span(2, 4), span(0, 4)]
  full = counted(3, 4, 9)
  expect add_up(spans, [full, full, counted(5, 8, 9)])
  expect not add_up(spans, [full, full, counted(5, each(7, 9), 9)])
  expect not add_up(spans, [full, full, counted(4, 8, 9)])

  // With no reading on day 2, the whole can have more growth than its parts, but not less.
  gappy = counted(2, 4, 9)
  expect add_up(spans, [gappy, gappy, counted(4, each(8, 20), 9)])
  expect not add_up(spans, [gappy, gappy, counted(4, 7, 9)])
  expect not add_up(spans, [gappy, gappy, counted(5, 8, 9)])
}

test "a drop that's hidden, made up or out of place is noticed" {
  days = span(1, 4)
  rising = counted(4, 9, 9)
  fallen = counted(4, 9, 5)  // as from 0, 9, 5, 5
  drop = Drop { day: 3, from: 9, to: 5 }
  expect could_be_last_drop(days, rising, none) and could_be_last_drop(days, fallen, drop)
  expect not could_be_last_drop(days, rising, drop) and not could_be_last_drop(days, fallen, none)

  wrong = each(
    Drop { ..drop, day: 1 },
    Drop { ..drop, day: 5 },
    Drop { ..drop, from: 5 },
    Drop { ..drop, from: 10 },
    Drop { ..drop, to: 6 },
  )
  expect not could_be_last_drop(days, fallen, wrong)
}

// A check that refused true counts would hold back every report.
test "true counts pass the checks, for every history of six days and three counts" {
  values: [u32?; 4] = [none, 0, 1, 4_294_967_295]
  splits = [
    [span(0, 1), span(1, 2), span(2, 3), span(3, 4), span(0, 4)],
    [span(0, 2), span(2, 2), span(2, 3), span(3, 5), span(0, 5)],
  ]
  for choice in 0..4.pow(6) {
    var readings = List<(EarlyDay, u32)>()
    for day in 0..6 {
      if values[choice / 4.pow(day) % 4] is some(count) { readings.push((day, count)) }
    }

    for spans in splits {
      counts = spans.map(part => plain_counts(readings, part))
      expect never_shrink(spans, counts) and fit_their_spans(spans, counts)
      expect agree_where_they_overlap(spans, counts) and add_up(spans, counts)
      expect could_be_last_drop(spans[4], counts[4], plain_last_drop(readings, spans[4]))
    }
  }
}

// With so few days, generated readings often repeat one or come out of order.
type EarlyDay = Int where 0 <= it <= 7

fn plain_counts(readings: [(EarlyDay, u32)], days: Span) -> Counts {
  var counts = Counts { readings: 0, growth: 0, earliest: 0, latest: 0 }
  for day in days.first..=days.last {
    (_, count) = readings.last_where(reading => reading.0 == day) else continue
    if counts.readings > 0 and count > counts.latest { counts.growth += count - counts.latest }
    if counts.readings == 0 { counts.earliest = count }
    counts.readings += 1
    counts.latest = count
  }

  counts
}

test "every span's counts match a walk through the readings" (readings: List<(EarlyDay, u32)>) {
  lines = readings.map(((day, count)) => "{Date.from_day_number(day)} reallocated={count}\n")
  var spans = List<Span>()
  for first in -1..=8 {
    for last in first..=8 { spans.push(Span { first, last }) }
  }

  expect index_of(lines.join("")).count(spans) == spans.map(days => plain_counts(readings, days))
}

fn plain_last_gap(read_days: [EarlyDay], days: Span) -> Span? {
  var gap: Span? = none
  for day in days.first..=days.last {
    if read_days.any(read_day => read_day == day) { continue }
    first = if gap is some(run) and run.last == day - 1 { run.first } else { day }
    gap = span(first, day)
  }

  gap
}

test "every span's last gap matches a walk through its days" (read_days: List<EarlyDay>) {
  index = index_of(read_days.map(day => "{Date.from_day_number(day)} reallocated=1\n").join(""))
  for first in -1..=8 {
    for last in first..=8 {
      expect index.last_gap(span(first, last)) == plain_last_gap(read_days, span(first, last))
    }
  }
}

fn plain_last_drop(readings: [(EarlyDay, u32)], days: Span) -> Drop? {
  var drop: Drop? = none, previous: u32? = none
  for day in days.first..=days.last {
    (_, count) = readings.last_where(reading => reading.0 == day) else continue
    if previous is some(from) and count < from { drop = Drop { day, from, to: count } }
    previous = count
  }

  drop
}

test "every span's last drop matches a walk through its days" (readings: List<(EarlyDay, u32)>) {
  lines = readings.map(((day, count)) => "{Date.from_day_number(day)} reallocated={count}\n")
  index = index_of(lines.join(""))
  for first in -1..=8 {
    for last in first..=8 {
      days = span(first, last)
      expect index.last_drop(days, index.count([days])[0]) == plain_last_drop(readings, days)
    }
  }
}
