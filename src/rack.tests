// A real crash of the library would end the test run, so these tests wrap it in one that panics, as
// a call does in a crash. The scripts in test/ have real crashes.
import glue
import sim
import system { FakeDisk, FakeLog }
import ./helpers { date, history }
import ./index { Counts, Drop, NotBuilt, Span }
import ./recovery { KeepsCrashing }

type Call = open | update | rebuild | count | last_gap | last_drop | last_damaged_line

// Strikes the next call of its kind. A library that `forgets` says that an index isn't built.
type Fault = crashes(Call) | forgets

// The list has a provider of its own, since a panic in a shared edit can't be caught.
port Faults {
  strikes(fault: Fault) -> Bool
}

shared type FaultList { left: List<Fault> }

FaultList is Faults {
  fn strikes(edit self, fault: Fault) -> Bool {
    if @left.first() != fault { return false }
    @left.remove(0)
    true
  }
}

fn may_crash(call: Call) {
  if Faults.strikes(:crashes(call)) { panic("the library crashed") }
}

// Has the listed faults, in order.
type FaultyLibrary {}

FaultyLibrary is Indexes {
  fn open(self, folder: grants.Readable, file_name: [u8]) -> Index {
    may_crash(:open)
    Index.open(folder, file_name)
  }

  fn update(self, index: Index, max_bytes: Size) fails glue.LibraryError {
    may_crash(:update)
    index.update(max_bytes)
  }

  fn rebuild(self, index: Index, lines: [u8]) {
    may_crash(:rebuild)
    index.rebuild(lines)
  }

  fn count(self, index: Index, spans: [Span]) -> List<Counts> fails NotBuilt {
    may_crash(:count)
    if Faults.strikes(:forgets) { fail NotBuilt {} }
    index.count(spans)
  }

  fn last_gap(self, index: Index, span: Span) -> Span? fails NotBuilt {
    may_crash(:last_gap)
    index.last_gap(span)
  }

  fn last_drop(self, index: Index, span: Span, counts: Counts) -> Drop? fails NotBuilt {
    may_crash(:last_drop)
    index.last_drop(span, counts)
  }

  fn last_damaged_line(self, index: Index) -> Size? fails NotBuilt {
    may_crash(:last_damaged_line)
    index.last_damaged_line()
  }
}

// The library can read the first of these itself, from the real testdata/, but not the second.
fn two_drives() -> FakeDisk {
  var disk = FakeDisk.new()
  disk.files["testdata/rack/rising.history"] =
    copy history("2027-03-01", [10, 10, 11, 13, 16, 21]).bytes
  disk.files["testdata/rack/torn.history"] =
    concat([history("2027-03-01", [0, 1, 3, 6, 10]), "2027-03"])
  disk
}

with Fs, Disk, FileInfo, FileControl = two_drives(), Log = FakeLog.new()

fn days_through(last: Str) -> Period { Period.ending(date(last), 1) }

fn report_text(edit rack: Rack) -> Text {
  rack.report(grants.readable("testdata/rack"), days_through("2027-03-01")).text(threshold: 10)
}

fn report_despite(edit rack: Rack, faults: List<Fault>) -> Text {
  sim.allow_panics(faults.size)
  with Faults = FaultList { left: faults }, Indexes = FaultyLibrary {} { report_text(edit rack) }
}

fn fresh_report() -> Text {
  var rack = Rack.new("testdata/rack")
  report_text(edit rack)
}

const all_faults: List<Fault> = Call.all.map(call => Fault.crashes(call)) + [Fault.forgets]

test "crashes in any of the library's calls don't change a report, or the next one" {
  set_time_limit(120s)

  expected = fresh_report()
  expect expected.contains("2 of 2 drives flagged") and expected.count("  new\n") == 1

  var rack = Rack.new("testdata/rack")
  if each(false, true) { _ = report_text(edit rack) }
  faults: List<Fault> = [each(all_faults), each(all_faults), each(all_faults)]

  // Only the second drive starts with a rebuild, so then the faults can strike all three of them.
  if faults[0] == :crashes(:rebuild) and not faults.has(:crashes(:update)) {
    expect report_despite(edit rack, faults) fails KeepsCrashing { name: "torn" }
  } else {
    expect report_despite(edit rack, faults) == expected
  }

  expect report_text(edit rack) == expected
}

test "a crash doesn't make a line torn, or hide one that is" {
  io.save("testdata/rack/cut.history", history("2027-02-28", [0, 20, 40, 60]) + "2027-03-01 re")
  io.save("testdata/rack/gappy.history", history("2027-03-01", [0, 20, none, 60, 80]))
  expected = fresh_report()
  expect expected.contains("2 of 4 drives flagged, 2 growing")
  expect expected.ends_with("""
    cut    4 of 5 readings; last gap 2027-03-01; count went from 0 to 60; last line is torn
    gappy  4 of 5 readings; last gap 2027-02-27; count went from 0 to 80

    """)

  var rack = Rack.new("testdata/rack")
  expect report_despite(edit rack, [each(all_faults), each(all_faults)]) == expected

  // Nor is a tear remembered once its line has been finished.
  io.save("testdata/rack/cut.history", history("2027-03-01", [none, 20, 40, 60, 80]))
  expect not report_text(edit rack).contains("last line is torn")
}

// With so few counts, generated readings often tie.
type FewSectors = u32 where it <= 3

// These run from two days before a report through 2027-03-01 until one day after it.
data Readings { counts: [FewSectors?; 8], is_torn: Bool }

fn plain_drop_row(name: Str, readings: Readings) -> Text {
  var row = "", previous: u32? = none
  for at, day in ["02-25", "02-26", "02-27", "02-28", "03-01"] {
    count = readings.counts[at + 2] else continue
    if previous is some(higher) and count < higher {
      row = "{name}  from {higher} to {count} on 2027-{day}\n"
    }

    previous = count
  }

  row
}

test "a drive is listed exactly when its count dropped, whichever call crashes" (
  drives: [Readings; 3],
  fault: Fault,
) {
  var rows = ""
  for at, readings in drives {
    whole = history("2027-03-02", readings.counts.map(count => count.map(sectors => Int(sectors))))
    torn = if readings.is_torn { "2027-03-01 reallocated=0" } else { "" }
    io.save("testdata/rack/bay{at}.history", whole + torn)
    rows.add(plain_drop_row("bay{at}", readings))
  }

  var rack = Rack.new("testdata/rack")
  printed = report_despite(edit rack, [fault])
  listed = printed.cut_text("\nNot judged:\n").0.cut_text("\nCount dropped:\n").1
  if rows.is_empty() { expect listed is none } else { expect listed == rows[..] }
}

test "a library that keeps crashing gives no report, until it works again" {
  var rack = Rack.new("testdata/rack")
  fault = Fault.crashes(
    each(Call.open, Call.count, Call.last_gap, Call.last_drop, Call.last_damaged_line)
  )
  expect report_despite(edit rack, List.filled(4, fault)) fails KeepsCrashing { name: "rising" }
  expect report_text(edit rack) == fresh_report()
}

test "a survey has the counts that the report for one day earlier is made from" {
  var rack = Rack.new("testdata/rack")
  grant = grants.readable("testdata/rack")
  today = rack.report(grant, days_through("2027-03-01"))
  earlier = rack.report(grant, days_through("2027-02-28"))
  for at in 0..2 {
    expect today.surveyed[at].survey.earlier_windows == earlier.surveyed[at].survey.windows
  }
}

test "an index is kept while its drive is there, and no longer" {
  var rack = Rack.new("testdata/rack")
  for _ in 0..3 { _ = report_text(edit rack) }
  expect Indexes.open.calls.size == 2
  io.remove("testdata/rack/torn.history")
  expect report_text(edit rack).contains("1 of 1 drive flagged")
  expect rack.indexes.keys() == ["rising"]
}
