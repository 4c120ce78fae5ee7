// Ranks the drives, and words the report.
import time { Date }
import unicode
import ./survey { Survey }
import ./trend { Period, Standing, Threshold, window_count }

pub data Surveyed { name: Text, survey: Survey }
pub data Unreadable { name: Text, reason: Text }
pub data Report { period: Period, surveyed: List<Surveyed> = [], unreadable: List<Unreadable> = [] }

fn Surveyed.is_judged(self, period: Period) -> Bool { trend.is_judged(period, @survey.windows) }
fn Surveyed.total(self, period: Period) -> Int { trend.total(period, @survey.windows) }

fn Surveyed.standing(self, period: Period, threshold: Threshold) -> Standing {
  trend.standing(period, @survey.windows, threshold)
}

fn Surveyed.is_new(self, period: Period, threshold: Threshold) -> Bool {
  trend.is_new(period, @survey.windows, @survey.earlier_windows, threshold)
}

// A standing that has a table.
type Ranked = Standing where it != :unranked

// Returns the drives that have this standing, in the order of their table.
fn Report.ranked(self, standing: Ranked, threshold: Threshold) -> List<Surveyed> {
  claim is_permutation(
    result,
    @surveyed.filter(drive => trend.standing(@period, drive.survey.windows, threshold) == standing),
  )
  claim every i in 1..result.size { is_in_order(@period, standing, result[i - 1], result[i]) }

  drives = @surveyed.filter(drive => drive.standing(@period, threshold) == standing)
  drives.sorted_by(drive => (-drive.ranked_growth(@period, standing), drive.name[..]))
}

// Returns the growth that the drive is ranked by.
fn Surveyed.ranked_growth(self, period: Period, standing: Ranked) -> Int {
  if standing == :flagged { @survey.windows[window_count - 1].growth } else { @total(period) }
}

// Flagged drives go by the last window's growth, and growing ones by their total. The largest comes
// first, and ties go by name.
spec fn is_in_order(period: Period, standing: Standing, above: Surveyed, below: Surveyed) -> Bool {
  lead = if standing == :flagged {
    above.survey.windows[3].growth - below.survey.windows[3].growth
  } else {
    trend.total(period, above.survey.windows) - trend.total(period, below.survey.windows)
  }

  lead > 0 or (lead == 0 and above.name <= below.name)
}

// No drive that lost enough sectors falls between the two tables, or is in both. No other drive is
// called growing.
pub proof fn ranked_once(report: Report, threshold: Threshold, drive: Surveyed) {
  require report.surveyed.has(drive)

  spec is_flagged = report.ranked(:flagged, threshold).has(drive)
  spec is_growing = report.ranked(:growing, threshold).has(drive)
  claim if trend.total(report.period, drive.survey.windows) >= threshold {
    is_flagged != is_growing
  } else {
    not is_growing
  }
}

// A drive is new exactly if it has moved up from the tables of the report for one day earlier, in
// which it's `earlier`.
pub proof fn new_if_moved_up(
  report: Report,
  drive: Surveyed,
  earlier_report: Report,
  earlier: Surveyed,
  threshold: Threshold,
) {
  require report.surveyed.has(drive) and earlier_report.surveyed.has(earlier)
  require report.period.day_earlier() == earlier_report.period
  require drive.survey.earlier_windows == earlier.survey.windows

  spec is_flagged = report.ranked(:flagged, threshold).has(drive)
  spec is_growing = report.ranked(:growing, threshold).has(drive)
  spec was_flagged = earlier_report.ranked(:flagged, threshold).has(earlier)
  spec was_growing = earlier_report.ranked(:growing, threshold).has(earlier)
  claim drive.is_new(report.period, threshold)
    == ((is_flagged and not was_flagged) or (is_growing and not was_flagged and not was_growing))
}

pub fn Report.text(self, threshold: Threshold) -> Text {
  // No table or list is left out.
  claim result
    == @first_line(threshold)
      + @ranked_table(:flagged, threshold)
      + @ranked_table(:growing, threshold)
      + section("Count dropped", dropped_rows(@surveyed))
      + section("Not judged", @unjudged_rows())

  flagged = @ranked_table(:flagged, threshold)
  growing = @ranked_table(:growing, threshold)
  dropped = section("Count dropped", dropped_rows(@surveyed))
  unjudged = section("Not judged", @unjudged_rows())
  @first_line(threshold) + flagged + growing + dropped + unjudged
}

fn Report.first_line(self, threshold: Threshold) -> Text {
  flagged = @surveyed.count(drive => drive.standing(@period, threshold) == :flagged)
  growing = @surveyed.count(drive => drive.standing(@period, threshold) == :growing)
  drive_count = @surveyed.size + @unreadable.size
  var text = "Reallocated sectors through {Date.from_day_number(@period.last_day)}: "
  text.add("{flagged.with_commas()} of {drive_count.with_noun("drive", "drives")} flagged")
  if growing > 0 { text.add(", {growing.with_commas()} growing") }
  text + "\n"
}

// Returns the rows under their title, or nothing if there are none.
fn section(title: Str, rows: [List<Text>], aligned: [unicode.Align] = []) -> Text {
  claim if not rows.is_empty() { result.ends_with(unicode.format_table(rows, aligned)) }

  if rows.is_empty() { "" } else { "\n{title}:\n{unicode.format_table(rows, aligned)}" }
}

fn Report.ranked_table(self, standing: Ranked, threshold: Threshold) -> Text {
  spec listed = @ranked(standing, threshold)
  spec rows = ranked_rows(@period, standing, listed, threshold)

  // It's only left out if it has no drives.
  claim if not listed.is_empty() {
    result.ends_with(unicode.format_table(rows, alignments(@period, standing)))
  }

  drives = @ranked(standing, threshold)
  if drives.is_empty() { return "" }

  subject = if standing == :flagged { "Growth" } else { "Growing but not flagged," }
  section(
    "{subject} in the {@period.window_days.with_noun("day", "days")} up to each date",
    ranked_rows(@period, standing, drives, threshold),
    alignments(@period, standing),
  )
}

data Column { heading: Text, alignment: unicode.Align = :right }

// The mark has no column, so that the rows without one aren't padded.
fn columns(period: Period, standing: Ranked) -> List<Column> {
  var all: List<Column> = [
    Column { heading: "Rank" },
    Column { heading: "Drive", alignment: :left },
  ]
  for window in period.windows() {
    all.push(Column { heading: "{Date.from_day_number(window.last)}" })
  }

  if standing == :growing { all.push(Column { heading: "Total" }) }
  all.push(Column { heading: "Count" })
  all
}

fn alignments(period: Period, standing: Ranked) -> List<unicode.Align> {
  columns(period, standing).map(column => column.alignment)
}

// Returns the headings, and then a row for each drive.
fn ranked_rows(
  period: Period,
  standing: Ranked,
  drives: [Surveyed],
  threshold: Threshold,
) -> List<List<Text>> {
  claim result.size == drives.size + 1
  claim result[0] == columns(period, standing).map(column => column.heading)
  claim result[0].size == if standing == :flagged { 7 } else { 8 }
  claim every w in 0..window_count {
    result[0][w + 2] == "{Date.from_day_number(period.windows()[w].last)}"
  }

  claim every i in 0..drives.size {
    result[i + 1] == drives[i].row(period, standing, i + 1, threshold)
  }

  var rows: List<List<Text>> = [columns(period, standing).map(column => column.heading)]
  for position, drive in drives {
    rows.push(drive.row(period, standing, position + 1, threshold))
  }

  rows
}

// Returns a cell for each of the table's columns, and then the mark if the drive is new.
fn Surveyed.row(
  self,
  period: Period,
  standing: Ranked,
  rank: Int,
  threshold: Threshold,
) -> List<Text> {
  spec width = if standing == :flagged { 7 } else { 8 }
  claim result[0] == "{rank}" and result[1] == @name
  claim if standing == :growing { result[6] == "+{trend.total(period, @survey.windows)}" }
  claim result[width - 1] == "{@survey.whole.latest}"

  // A window only shows growth if it's complete, as all of a flagged drive's are.
  claim every w in 0..window_count {
    if period.is_complete(@survey.windows[w]) {
      result[w + 2] == "+{@survey.windows[w].growth}"
    } else {
      result[w + 2] == "?" and @standing(period, threshold) != :flagged
    }
  }

  // A mark comes after those cells, and nothing else does.
  claim if @is_new(period, threshold) {
    result.size == width + 1 and result[width] == "new"
  } else {
    result.size == width
  }

  var cells: List<Text> = ["{rank}", @name]
  for window in @survey.windows {
    cells.push(if period.is_complete(window) { "+{window.growth}" } else { "?" })
  }

  if standing == :growing { cells.push("+{@total(period)}") }

  // A ranked drive has a reading in the period, so this is its last by the period's end.
  cells.push("{@survey.whole.latest}")
  if @is_new(period, threshold) { cells.push("new") }
  cells
}

// A false reading looks just like a reset, and can flag a drive or hide one. So each drive whose
// count dropped is named with its latest drop, whatever other lists it's in.
fn dropped_rows(drives: [Surveyed]) -> List<List<Text>> {
  spec dropped = drives.filter(drive => drive.survey.last_drop is not none)
  claim result.size == dropped.size and every row in result { row.size == 2 }
  claim every i in 0..dropped.size {
    result[i][0] == dropped[i].name
      and dropped[i].survey.last_drop is some(drop)
      and result[i][1] == "from {drop.from} to {drop.to} on {Date.from_day_number(drop.day)}"
  }

  var rows = List<List<Text>>()
  for drive in drives {
    drop = drive.survey.last_drop else continue
    rows.push([drive.name, "from {drop.from} to {drop.to} on {Date.from_day_number(drop.day)}"])
  }

  rows
}

// A drive that has gone quiet mustn't look like a healthy one, so each is named with the reason.
fn Report.unjudged_rows(self) -> List<List<Text>> {
  claim every row in result { row.size == 2 }
  claim result.map(row => row[0])
    == @surveyed
        .filter(drive => not trend.is_judged(@period, drive.survey.windows))
        .map(drive => drive.name)
      + @unreadable.map(drive => drive.name)

  var rows = List<List<Text>>()
  for drive in @surveyed {
    if drive.is_judged(@period) { continue }
    rows.push([drive.name, reasons(drive.survey, @period)])
  }

  for drive in @unreadable { rows.push([drive.name, "can't be read: {drive.reason}"]) }
  rows
}

// Says why a drive that lacks a reading isn't judged.
fn reasons(survey: Survey, period: Period) -> Text {
  var text = "{survey.whole.readings} of {period.whole().days()} readings"
  if survey.whole.readings > 0 and survey.last_gap is some(gap) {
    text.add("; last gap {Date.from_day_number(gap.first)}")
    if gap.last != gap.first { text.add(" to {Date.from_day_number(gap.last)}") }
  }

  if survey.whole.earliest != survey.whole.latest {
    text.add("; count went from {survey.whole.earliest} to {survey.whole.latest}")
  }

  if survey.last_damaged_line is some(line) { text.add("; line {line} is damaged") }
  if survey.ending == :torn { text.add("; last line is torn") }
  text
}
