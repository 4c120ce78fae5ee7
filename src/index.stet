// The C library in clib/, which indexes a drive's history. index.c answers the port.
import glue
import grants
import time { DayNumber }

const largest_count = Int(u32.max_value())

// The days from `first` to `last`, including both.
pub data Span { first: DayNumber, last: DayNumber } where first <= last

pub fn Span.days(self) -> Size { @last - @first + 1 }

pub fn Span.covers(self, other: Span) -> Bool { @first <= other.first and other.last <= @last }

// Whether the parts make up this span, each beginning on the day that the one before it ends.
fn Span.is_split_into(self, parts: [Span]) -> Bool {
  parts.first()?.first == @first
    and parts.last()?.last == @last
    and every i in 1..parts.size { parts[i].first == parts[i - 1].last }
}

pub data Counts {
  readings: Size,  // how many days of the span have a reading
  growth: Size,    // the sum of the rises from each of those readings to the next
  earliest: u32,   // the count in the first of them, or 0 if there are none
  latest: u32,     // the count in the last of them, or 0 if there are none
}

fn Counts.is_at_least(self, other: Counts) -> Bool {
  @readings >= other.readings and @growth >= other.growth
}

// Whether each span's counts are at least those of every span that it covers.
pub fn never_shrink(spans: [Span], counts: [Counts]) -> Bool {
  counts.size == spans.size and every wide in 0..spans.size {
    every narrow in 0..spans.size {
      not spans[wide].covers(spans[narrow]) or counts[wide].is_at_least(counts[narrow])
    }
  }
}

// Whether each span could have its counts, taken by themselves.
pub fn fit_their_spans(spans: [Span], counts: [Counts]) -> Bool {
  counts.size == spans.size and every i in 0..spans.size { counts[i].fit(spans[i]) }
}

fn Counts.fit(self, span: Span) -> Bool {
  if @readings == 0 { return @growth == 0 and @earliest == 0 and @latest == 0 }
  @readings <= span.days() and @growth <= (@readings - 1) * largest_count
}

// Whether every two spans agree about the days that they share.
pub fn agree_where_they_overlap(spans: [Span], counts: [Counts]) -> Bool {
  counts.size == spans.size and every a in 0..spans.size {
    every b in 0..spans.size { agree(spans[a], counts[a], spans[b], counts[b]) }
  }
}

fn agree(span: Span, counts: Counts, other_span: Span, other: Counts) -> Bool {
  if span.covers(other_span) {
    extra_readings = counts.readings - other.readings
    if extra_readings > span.days() - other_span.days() { return false }
    if extra_readings == 0 and counts != other { return false }
  }

  if span.first == other_span.first and counts.readings > 0 and other.readings > 0 {
    if counts.earliest != other.earliest { return false }
  }

  if span.last == other_span.last and counts.readings > 0 and other.readings > 0 {
    if counts.latest != other.latest { return false }
  }

  // The count can't have climbed by more than it grew.
  if span.first == other_span.last and counts.readings == span.days() {
    if counts.latest > other.latest + counts.growth { return false }
  }

  true
}

// If the last span is split into the others, says whether their counts add up to its own.
pub fn add_up(spans: [Span], counts: [Counts]) -> Bool {
  if counts.size != spans.size { return false }
  last = spans.size - 1
  if last < 1 or not spans[last].is_split_into(spans[..last]) { return true }

  // A reading on a day where two parts meet is in both. If that day has none, a rise across it is
  // in neither.
  whole = counts[last]
  meeting_days = last - 1
  read_twice = counts[..last].sum(part => part.readings) - whole.readings
  growth = counts[..last].sum(part => part.growth)
  if read_twice == meeting_days { return growth == whole.growth }
  0 <= read_twice < meeting_days and growth <= whole.growth
}

// A reading that's lower than the one before it. `day` is the lower reading's.
pub data Drop { day: DayNumber, from: u32, to: u32 }

// Whether this could be the last drop in a span that has these counts.
pub fn could_be_last_drop(span: Span, counts: Counts, drop: Drop?) -> Bool {
  // Any growth that the latest count doesn't show was taken off again by drops.
  dropped = counts.earliest + counts.growth - counts.latest
  some(Drop { day, from, to }) = drop else return dropped == 0
  span.first < day <= span.last and to < from and from - to <= dropped and to <= counts.latest
}

pub foreign type Index

// The index hasn't been given a history.
pub data NotBuilt {}

pub port Indexes {
  // Makes an index for this file, without reading it. The name is as it's spelled on the disk.
  Index.open(folder: grants.Readable, file_name: [u8]) -> Index
    require not file_name.has(0)

  // Catches up with the file, or fails if the library can't read it or it's too large. The library
  // crashes if the file ends in a torn line.
  Index.update(self, max_bytes: Size) fails glue.LibraryError

  // Replaces the index with one of these lines. The library crashes if the last has no newline.
  Index.rebuild(self, lines: [u8])

  Index.count(self, spans: [Span]) readonly -> List<Counts> fails NotBuilt
    guarded claim if succeeds { never_shrink(spans, result) }
    guarded claim if succeeds { fit_their_spans(spans, result) }
    guarded claim if succeeds { agree_where_they_overlap(spans, result) }
    guarded claim if succeeds { add_up(spans, result) }

  // Returns the latest run of days in the span that have no reading.
  Index.last_gap(self, span: Span) readonly -> Span? fails NotBuilt
    guarded claim if succeeds and result is some(gap) { span.covers(gap) }

  // Returns the latest drop that has both its readings in the span. `counts` are the span's, which
  // the answer has to agree with.
  Index.last_drop(self, span: Span, counts: Counts) readonly -> Drop? fails NotBuilt
    guarded claim if succeeds { could_be_last_drop(span, counts, result) }

  Index.last_damaged_line(self) readonly -> Size? fails NotBuilt
}
