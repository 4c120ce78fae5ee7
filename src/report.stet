// Ranks the drives, and words the report.
import time { Date }
import unicode
import ./index { Counts }
import ./trend { Period, Verdict, window_count }

// What one drive's index says about a period.
pub data Survey { windows: [Counts; window_count], whole: Counts, last_damaged_line: Size? }

pub data Surveyed { name: Text, survey: Survey }
pub data Unreadable { name: Text, reason: Text }
pub data Report { period: Period, surveyed: List<Surveyed> = [], unreadable: List<Unreadable> = [] }

fn Surveyed.verdict(self, period: Period) -> Verdict { trend.verdict(period, @survey.windows) }
fn Surveyed.latest_growth(self) -> Size { @survey.windows[window_count - 1].growth }

// Returns the flagged drives, with the fastest growth first. Ties keep their order.
fn warnings(period: Period, drives: [Surveyed]) -> List<Surveyed> {
  claim is_permutation(
    result,
    drives.filter(drive => trend.verdict(period, drive.survey.windows) == :accelerating),
  )
  claim every i in 1..result.size {
    result[i - 1].survey.windows[3].growth >= result[i].survey.windows[3].growth
  }

  flagged = drives.filter(drive => drive.verdict(period) == :accelerating)
  flagged.sorted_by(drive => -drive.latest_growth())
}

pub fn Report.text(self) -> Text {
  flagged = warnings(@period, @surveyed)
  total = @surveyed.size + @unreadable.size
  var text = "Reallocated sectors through {Date.from_day_number(@period.last_day)}: "
  text.add("{flagged.size.with_commas()} of {total.with_noun("drive", "drives")} flagged\n")
  if not flagged.is_empty() {
    text.add("\nGrowth in the {@period.window_days.with_noun("day", "days")} up to each date:\n")
    text.add(warning_table(@period, flagged))
  }

  unjudged = @unjudged_rows()
  if not unjudged.is_empty() {
    text.add("\nNot judged:\n{unicode.format_table(unjudged, [])}")
  }

  text
}

fn warning_table(period: Period, flagged: [Surveyed]) -> Text {
  var heading: List<Text> = ["Rank", "Drive"]
  for window in period.windows() { heading.push("{Date.from_day_number(window.last)}") }
  heading.push("Count")

  var rows: List<List<Text>> = [heading]
  for position, drive in flagged {
    var row: List<Text> = ["{position + 1}", drive.name]
    for window in drive.survey.windows { row.push("+{window.growth}") }
    row.push("{drive.survey.whole.latest}")
    rows.push(row)
  }

  unicode.format_table(rows, [:right, :left, :right, :right, :right, :right, :right])
}

// A drive that has gone quiet mustn't look like a healthy one, so each is named with the reason.
fn Report.unjudged_rows(self) -> List<List<Text>> {
  whole = @period.whole()
  var rows = List<List<Text>>()
  for drive in @surveyed {
    if drive.verdict(@period) != :missing_readings { continue }
    var reason = "{drive.survey.whole.readings} of {whole.days()} readings"
    if drive.survey.last_damaged_line is some(line) { reason.add("; line {line} is damaged") }
    rows.push([drive.name, reason])
  }

  for drive in @unreadable { rows.push([drive.name, "can't be read: {drive.reason}"]) }
  rows
}
