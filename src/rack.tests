// A real crash of the library would end the test run, so these tests wrap it in one that panics, as
// a call does in a crash. The scripts in test/ have real crashes.
import sim
import system { FakeDisk, FakeLog }
import time { Date }
import ./helpers { history }
import ./index { Counts, Indexes, Span }

type Fault = works | crashes | was_restarted

// The list has a provider of its own, since a panic in a shared edit can't be caught.
port Faults {
  next() -> Fault
}

shared type FaultList { left: List<Fault> }

FaultList is Faults {
  fn next(edit self) -> Fault {
    if @left.is_empty() { :works } else { @left.remove(0) }
  }
}

// Has the next fault at each query.
type FaultyLibrary {}

FaultyLibrary is Indexes {
  forward open, update, rebuild, last_damaged_line

  fn count(self, index: Index, spans: [Span]) -> List<Counts> fails NotBuilt {
    match Faults.next() {
      :works => index.count(spans)
      :crashes => panic("the library crashed")
      :was_restarted => fail NotBuilt {}
    }
  }
}

// The library can read the first of these itself, from the real testdata/, but not the second.
fn two_drives() -> FakeDisk {
  var disk = FakeDisk.new()
  disk.files["testdata/rack/rising.history"] =
    copy history("2027-03-01", [10, 11, 13, 16, 21]).bytes
  disk.files["testdata/rack/torn.history"] =
    concat([history("2027-03-01", [0, 1, 3, 6, 10]), "2027-03"])
  disk
}

with Fs, Disk, FileInfo, FileControl = two_drives(), Log = FakeLog.new()

fn report_text(edit rack: Rack) -> Text {
  period = Period.ending(Date.parse("2027-03-01") else panic("the date is valid"), 1)
  rack.report(grants.readable("testdata/rack"), period).text()
}

fn report_despite(edit rack: Rack, faults: List<Fault>) -> Text {
  sim.allow_panics(faults.size)
  with Faults = FaultList { left: faults }, Indexes = FaultyLibrary {} { report_text(edit rack) }
}

test "crashes don't change a report, or the next one" {
  var rack = Rack.new("testdata/rack")
  expected = report_text(edit rack)
  expect expected.contains("2 of 2 drives flagged")
  expect report_despite(edit rack, [each(Fault.all), each(Fault.all), each(Fault.all)]) == expected
  expect report_text(edit rack) == expected
}

test "a library that keeps crashing gives no report, until it works again" {
  var rack = Rack.new("testdata/rack")
  expected = report_text(edit rack)
  expect report_despite(edit rack, List.filled(4, Fault.crashes)) fails KeepsCrashing {
    name: "rising",
  }

  expect report_text(edit rack) == expected
}

test "an index is kept while its drive is there, and no longer" {
  var rack = Rack.new("testdata/rack")
  for _ in 0..3 { _ = report_text(edit rack) }
  expect Indexes.open.calls.size == 2
  io.remove("testdata/rack/torn.history")
  expect report_text(edit rack).contains("1 of 1 drive flagged")
  expect rack.indexes.keys() == ["rising"]
}
