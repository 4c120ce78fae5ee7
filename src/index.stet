// The C library in clib/, which indexes a drive's history. index.c answers the port.
import glue
import grants
import time { DayNumber }

// The days from `first` to `last`, including both.
pub data Span { first: DayNumber, last: DayNumber } where first <= last

pub fn Span.covers(self, other: Span) -> Bool { @first <= other.first and other.last <= @last }

pub data Counts {
  readings: Size,  // how many days of the span have a reading
  growth: Size,    // the sum of the rises from each of those readings to the next
  latest: u32,     // the count in the last of them, or 0 if there are none
}

fn Counts.is_at_least(self, other: Counts) -> Bool {
  @readings >= other.readings and @growth >= other.growth
}

// Whether each span's counts are at least those of every span that it covers.
pub fn never_shrink(spans: [Span], counts: [Counts]) -> Bool {
  counts.size == spans.size and every wide in 0..spans.size {
    every narrow in 0..spans.size {
      not spans[wide].covers(spans[narrow]) or counts[wide].is_at_least(counts[narrow])
    }
  }
}

pub foreign type Index

// The index hasn't been given a history.
pub data NotBuilt {}

pub port Indexes {
  // Makes an index for this file, without reading it.
  Index.open(folder: grants.Readable, file_name: Str) -> Index
    require not file_name.has(0)

  // Catches up with the file, or fails if the library can't read it. The library crashes if the
  // file ends in a torn line.
  Index.update(self) fails glue.LibraryError

  // Replaces the index with one of these lines. The library crashes if the last has no newline.
  Index.rebuild(self, lines: [u8])

  Index.count(self, spans: [Span]) readonly -> List<Counts> fails NotBuilt
    guarded claim if succeeds { never_shrink(spans, result) }

  Index.last_damaged_line(self) readonly -> Size? fails NotBuilt
}
