// The day's results and the totals, as plain text, to send to someone.
import ./calendar { Date }
import ./district
import ./report { Silence }
import ./sheet as sheets { Sheet }
import ./sum { Sum }
import ./survey { Survey }
import ./totals as summing { Total, Totals }
import ./words

pub fn write(sheet: Sheet, date: Date, totals: Totals) -> Text {
  claim never panics
  claim terminates

  // Whoever reads it is told first if it rests on an example.
  spec examples = sheet.gauges.count(gauge => gauge.is_example and gauge.rain() is not none)
  claim if examples > 0 { result.starts_with("EXAMPLE: {examples} reading") }

  body = results(sheet, date, totals)
  match sheet.example_count() {
    0 => body
    1 => "EXAMPLE: 1 reading here is invented.\n{body}"
    count => "EXAMPLE: {count} readings here are invented.\n{body}"
  }
}

fn results(sheet: Sheet, date: Date, totals: Totals) -> Text {
  heading = "{district.name} district, {calendar.in_words(date)}"
  standing = total_lines(words.week_title, totals.week)
    + total_lines(words.season_title(totals.season), totals.season)
    + driest_lines(totals)
  worked_out = report.of_sheet(sheet)
  surveyed =
    worked_out.survey else return "{heading}: no gauge has reported.\n{standing.join("\n")}"
  gauges = gauge_lines(sheet, surveyed, worked_out.silences)
  (summary(heading, sheet, surveyed) + standing + [""] + gauges).join("\n")
}

fn summary(heading: Str, sheet: Sheet, surveyed: Survey) -> List<Text> {
  scale = sheet.scale
  var lines: List<Text> = [
    "{heading}: {scale.judge(surveyed.weighted).label}",
    "Weighted by area: {surveyed.weighted.rounded()} mm, {words.against(scale, surveyed.weighted)}",
    "Simple average: {surveyed.simple.rounded()} mm",
  ]
  if words.close_call(scale, surveyed.weighted) is some(warning) { lines.push(warning) }
  reporting = sheet.gauges.count(gauge => gauge.rain() is not none)
  lines.push("Reporting: {reporting} of {sheet.gauges.size.with_noun("gauge", "gauges")}")
  lines
}

fn total_lines(title: Str, total: Total) -> List<Text> {
  Sum { fallen, scale } = total.sum else return ["{title}: no day counts"]
  var lines: List<Text> = [
    "{title}: {scale.judge(fallen).label}, {fallen.rounded()} mm, {words.against(scale, fallen)}, over {words.days_counted(total)}",
  ]
  if words.close_call(scale, fallen, noun: "total") is some(warning) { lines.push(warning) }
  lines
}

// This is the first row of the page's table, unless even that has no reading.
fn driest_lines(totals: Totals) -> List<Text> {
  gauge = totals.gauges.first() else return []
  Sum { fallen, scale } = gauge.sum else return []
  [
    "Driest this season: {gauge.name}, {words.verdict(scale, fallen)}, {fallen.rounded()} mm, {words.against(scale, fallen)}, over {words.days_heard(gauge, totals.season)}",
  ]
}

fn gauge_lines(sheet: Sheet, surveyed: Survey, silences: [Silence]) -> List<Text> {
  proved require surveyed.shares.size == sheet.gauges.size

  var lines = List<Text>()
  for i, gauge in sheet.gauges {
    if gauge.rain() is some(depth) {
      lines.push(
        "{gauge.name}: {words.reading(gauge.entry, depth)}, on {surveyed.shares[i]}% of the land"
      )
    }
  }

  for silence in silences {
    reason = if silence.gauge.is_on { "silent" } else { "switched off" }
    lines.push("{silence.gauge.name}: {reason}. {words.tipping(silence.tipping)}")
  }

  if words.proviso(silences.size) is some(proviso) { lines.push(proviso) }
  lines
}
