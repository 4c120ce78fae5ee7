// Ranks the drives, and words the report.
import time { Date }
import unicode
import ./index { Counts, Drop, Span }
import ./trend { Period, Standing, Threshold, window_count }

// What one drive's index says about a period, and how the history that it was built from ends.
pub data Survey {
  windows: [Counts; window_count],
  earlier_windows: [Counts; window_count]?,  // those of `period.day_earlier()`, if there is one
  whole: Counts,
  last_gap: Span?,
  last_drop: Drop?,
  last_damaged_line: Size?,
  is_torn: Bool,
}

pub data Surveyed { name: Text, survey: Survey }
pub data Unreadable { name: Text, reason: Text }
pub data Report { period: Period, surveyed: List<Surveyed> = [], unreadable: List<Unreadable> = [] }

fn Surveyed.is_judged(self, period: Period) -> Bool { trend.is_judged(period, @survey.windows) }
fn Surveyed.total(self, period: Period) -> Int { trend.total(period, @survey.windows) }

fn Surveyed.standing(self, period: Period, threshold: Threshold) -> Standing {
  trend.standing(period, @survey.windows, threshold)
}

fn Surveyed.is_new(self, period: Period, threshold: Threshold) -> Bool {
  trend.is_new(period, @survey.windows, @survey.earlier_windows, threshold)
}

// A standing that has a table.
type Ranked = Standing where it != :unranked

// Returns the drives that have this standing, in the order of their table.
fn Report.ranked(self, standing: Ranked, threshold: Threshold) -> List<Surveyed> {
  claim is_permutation(
    result,
    @surveyed.filter(drive => trend.standing(@period, drive.survey.windows, threshold) == standing),
  )
  claim every i in 1..result.size { is_in_order(@period, standing, result[i - 1], result[i]) }

  drives = @surveyed.filter(drive => drive.standing(@period, threshold) == standing)
  drives.sorted_by(drive => (-drive.ranked_growth(@period, standing), drive.name[..]))
}

// Returns the growth that the drive is ranked by.
fn Surveyed.ranked_growth(self, period: Period, standing: Ranked) -> Int {
  if standing == :flagged { @survey.windows[window_count - 1].growth } else { @total(period) }
}

// Flagged drives go by the last window's growth, and growing ones by their total. The largest comes
// first, and ties go by name.
spec fn is_in_order(period: Period, standing: Standing, above: Surveyed, below: Surveyed) -> Bool {
  lead = if standing == :flagged {
    above.survey.windows[3].growth - below.survey.windows[3].growth
  } else {
    trend.total(period, above.survey.windows) - trend.total(period, below.survey.windows)
  }

  lead > 0 or (lead == 0 and above.name <= below.name)
}

// No drive that lost enough sectors falls between the two tables, or is in both. No other drive is
// called growing.
pub proof fn ranked_once(report: Report, threshold: Threshold, drive: Surveyed) {
  require report.surveyed.has(drive)

  spec is_flagged = report.ranked(:flagged, threshold).has(drive)
  spec is_growing = report.ranked(:growing, threshold).has(drive)
  claim if trend.total(report.period, drive.survey.windows) >= threshold {
    is_flagged != is_growing
  } else {
    not is_growing
  }
}

// A drive is new exactly if it has moved up from the tables of the report for one day earlier, in
// which it's `earlier`.
pub proof fn new_if_moved_up(
  report: Report,
  drive: Surveyed,
  earlier_report: Report,
  earlier: Surveyed,
  threshold: Threshold,
) {
  require report.surveyed.has(drive) and earlier_report.surveyed.has(earlier)
  require report.period.day_earlier() == earlier_report.period
  require drive.survey.earlier_windows == earlier.survey.windows

  spec is_flagged = report.ranked(:flagged, threshold).has(drive)
  spec is_growing = report.ranked(:growing, threshold).has(drive)
  spec was_flagged = earlier_report.ranked(:flagged, threshold).has(earlier)
  spec was_growing = earlier_report.ranked(:growing, threshold).has(earlier)
  claim drive.is_new(report.period, threshold)
    == ((is_flagged and not was_flagged) or (is_growing and not was_flagged and not was_growing))
}

pub fn Report.text(self, threshold: Threshold) -> Text {
  // No table is left out, unless it has no drives.
  claim if not @ranked(:flagged, threshold).is_empty() {
    result.contains(
      unicode.format_table(
        with_marks(
          flagged_rows(@period, @ranked(:flagged, threshold)),
          @period,
          @ranked(:flagged, threshold),
          threshold,
        ),
        flagged_columns,
      )
    )
  }

  claim if not @ranked(:growing, threshold).is_empty() {
    result.contains(
      unicode.format_table(
        with_marks(
          growing_rows(@period, @ranked(:growing, threshold)),
          @period,
          @ranked(:growing, threshold),
          threshold,
        ),
        growing_columns,
      )
    )
  }

  claim if not dropped_rows(@surveyed).is_empty() {
    result.contains(unicode.format_table(dropped_rows(@surveyed), []))
  }

  claim if not @unjudged_rows().is_empty() {
    result.ends_with(unicode.format_table(@unjudged_rows(), []))
  }

  flagged = @ranked(:flagged, threshold)
  growing = @ranked(:growing, threshold)
  drive_count = @surveyed.size + @unreadable.size
  var text = "Reallocated sectors through {Date.from_day_number(@period.last_day)}: "
  text.add("{flagged.size.with_commas()} of {drive_count.with_noun("drive", "drives")} flagged")
  if not growing.is_empty() { text.add(", {growing.size.with_commas()} growing") }
  text.add("\n")

  days = @period.window_days.with_noun("day", "days")
  if not flagged.is_empty() {
    text.add("\nGrowth in the {days} up to each date:\n")
    rows = with_marks(flagged_rows(@period, flagged), @period, flagged, threshold)
    text.add(unicode.format_table(rows, flagged_columns))
  }

  if not growing.is_empty() {
    text.add("\nGrowing but not flagged, in the {days} up to each date:\n")
    rows = with_marks(growing_rows(@period, growing), @period, growing, threshold)
    text.add(unicode.format_table(rows, growing_columns))
  }

  dropped = dropped_rows(@surveyed)
  if not dropped.is_empty() {
    text.add("\nCount dropped:\n{unicode.format_table(dropped, [])}")
  }

  unjudged = @unjudged_rows()
  if not unjudged.is_empty() {
    text.add("\nNot judged:\n{unicode.format_table(unjudged, [])}")
  }

  text
}

const flagged_columns: [unicode.Align; 7] = [:right, :left, :right, :right, :right, :right, :right]

// Returns a heading, and then a row for each drive.
fn flagged_rows(period: Period, flagged: [Surveyed]) -> List<List<Text>> {
  claim result.size == flagged.size + 1 and every row in result { row.size == 7 }
  claim every i in 0..flagged.size {
    result[i + 1][0] == "{i + 1}"
      and result[i + 1][1] == flagged[i].name
      and result[i + 1][6] == "{flagged[i].survey.whole.latest}"
  }

  // Each window's growth is under the date on which that window ends.
  claim every w in 0..window_count {
    result[0][w + 2] == "{Date.from_day_number(period.windows()[w].last)}"
      and every i in 0..flagged.size {
        result[i + 1][w + 2] == "+{flagged[i].survey.windows[w].growth}"
      }
  }

  var rows: List<List<Text>> = [heading(period, ["Count"])]
  for position, drive in flagged {
    var row: List<Text> = ["{position + 1}", drive.name]
    for window in drive.survey.windows { row.push("+{window.growth}") }
    row.push("{drive.survey.whole.latest}")
    rows.push(row)
  }

  rows
}

const growing_columns: [unicode.Align; 8] = [
  :right,
  :left,
  :right,
  :right,
  :right,
  :right,
  :right,
  :right,
]

// Returns a heading, and then a row for each drive.
fn growing_rows(period: Period, growing: [Surveyed]) -> List<List<Text>> {
  claim result.size == growing.size + 1 and every row in result { row.size == 8 }
  claim every i in 0..growing.size {
    result[i + 1][0] == "{i + 1}"
      and result[i + 1][1] == growing[i].name
      and result[i + 1][6] == "+{trend.total(period, growing[i].survey.windows)}"
      and result[i + 1][7] == "{growing[i].survey.whole.latest}"
  }

  // Each window is under the date on which it ends, and only shows growth if it's complete.
  claim every w in 0..window_count {
    result[0][w + 2] == "{Date.from_day_number(period.windows()[w].last)}"
      and every i in 0..growing.size {
        if period.is_complete(growing[i].survey.windows[w]) {
          result[i + 1][w + 2] == "+{growing[i].survey.windows[w].growth}"
        } else {
          result[i + 1][w + 2] == "?"
        }
      }
  }

  var rows: List<List<Text>> = [heading(period, ["Total", "Count"])]
  for position, drive in growing {
    var row: List<Text> = ["{position + 1}", drive.name]
    for window in drive.survey.windows {
      row.push(if period.is_complete(window) { "+{window.growth}" } else { "?" })
    }

    row.push("+{drive.total(period)}")

    // A growing drive has a reading in the period, so this is its last by the period's end.
    row.push("{drive.survey.whole.latest}")
    rows.push(row)
  }

  rows
}

// Ends each new drive's row with a mark. `rows` has a heading, and then a row for each drive. The
// others get no cell for it, so that they aren't padded.
fn with_marks(
  take rows: List<List<Text>>,
  period: Period,
  drives: [Surveyed],
  threshold: Threshold,
) -> List<List<Text>> {
  require rows.size == drives.size + 1

  // Nothing else is added or changed.
  claim result.size == (old rows).size and result[0] == (old rows)[0]
  claim every i in 0..drives.size {
    if drives[i].is_new(period, threshold) {
      result[i + 1] == (old rows)[i + 1] + ["new"]
    } else {
      result[i + 1] == (old rows)[i + 1]
    }
  }

  for position, drive in drives {
    if drive.is_new(period, threshold) { rows[position + 1].push("new") }
  }

  rows
}

fn heading(period: Period, after_dates: List<Text>) -> List<Text> {
  var cells: List<Text> = ["Rank", "Drive"]
  for window in period.windows() { cells.push("{Date.from_day_number(window.last)}") }
  cells + after_dates
}

// A false reading looks just like a reset, and can flag a drive or hide one. So each drive whose
// count dropped is named with its latest drop, whatever other lists it's in.
fn dropped_rows(drives: [Surveyed]) -> List<List<Text>> {
  spec dropped = drives.filter(drive => drive.survey.last_drop is not none)
  claim result.size == dropped.size and every row in result { row.size == 2 }
  claim every i in 0..dropped.size {
    result[i][0] == dropped[i].name
      and dropped[i].survey.last_drop is some(drop)
      and result[i][1] == "from {drop.from} to {drop.to} on {Date.from_day_number(drop.day)}"
  }

  var rows = List<List<Text>>()
  for drive in drives {
    drop = drive.survey.last_drop else continue
    rows.push([drive.name, "from {drop.from} to {drop.to} on {Date.from_day_number(drop.day)}"])
  }

  rows
}

// A drive that has gone quiet mustn't look like a healthy one, so each is named with the reason.
fn Report.unjudged_rows(self) -> List<List<Text>> {
  claim every row in result { row.size == 2 }
  claim result.map(row => row[0])
    == @surveyed
        .filter(drive => not trend.is_judged(@period, drive.survey.windows))
        .map(drive => drive.name)
      + @unreadable.map(drive => drive.name)

  var rows = List<List<Text>>()
  for drive in @surveyed {
    if drive.is_judged(@period) { continue }
    rows.push([drive.name, drive.survey.reasons(@period)])
  }

  for drive in @unreadable { rows.push([drive.name, "can't be read: {drive.reason}"]) }
  rows
}

// Says why a drive that lacks a reading isn't judged.
fn Survey.reasons(self, period: Period) -> Text {
  var text = "{@whole.readings} of {period.whole().days()} readings"
  if @whole.readings > 0 and @last_gap is some(gap) {
    text.add("; last gap {Date.from_day_number(gap.first)}")
    if gap.last != gap.first { text.add(" to {Date.from_day_number(gap.last)}") }
  }

  if @whole.earliest != @whole.latest {
    text.add("; count went from {@whole.earliest} to {@whole.latest}")
  }

  if @last_damaged_line is some(line) { text.add("; line {line} is damaged") }
  if @is_torn { text.add("; last line is torn") }
  text
}
