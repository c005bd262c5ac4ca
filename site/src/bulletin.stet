// The day's results as plain text, to send to someone.
import ./district
import ./report { Silence }
import ./sheet as sheets { Sheet }
import ./survey { Survey }
import ./words

pub fn write(sheet: Sheet) -> Text {
  claim never panics
  claim terminates

  // Whoever reads it is told first if it rests on an example.
  spec invented = sheet.gauges.count(gauge => gauge.is_example and gauge.rain() is not none)
  claim if invented > 0 { result.starts_with("EXAMPLE: {invented} reading") }

  match sheet.invented_count() {
    0 => results(sheet)
    1 => "EXAMPLE: 1 reading here is invented.\n{results(sheet)}"
    count => "EXAMPLE: {count} readings here are invented.\n{results(sheet)}"
  }
}

fn results(sheet: Sheet) -> Text {
  worked_out = report.of_sheet(sheet)
  day = worked_out.day else return "{district.name} district: no gauge has reported."
  (summary(sheet, day) + [""] + gauge_lines(sheet, day, worked_out.silences)).join("\n")
}

fn summary(sheet: Sheet, day: Survey) -> List<Text> {
  scale = sheet.scale
  var lines: List<Text> = [
    "{district.name} district: {scale.judge(day.weighted).label}",
    "Weighted by area: {day.weighted.rounded()} mm, {words.signed(scale.departure(day.weighted))} from a normal of {scale.normal} mm",
    "Simple average: {day.simple.rounded()} mm",
  ]
  if words.close_call(scale, day.weighted) is some(warning) { lines.push(warning) }
  lines
}

fn gauge_lines(sheet: Sheet, day: Survey, silences: [Silence]) -> List<Text> {
  proved require day.shares.size == sheet.gauges.size

  var lines = List<Text>()
  for i, gauge in sheet.gauges {
    if gauge.rain() is some(depth) {
      lines.push(
        "{gauge.name}: {words.reading(gauge.entry, depth)}, on {day.shares[i]}% of the land"
      )
    }
  }

  for silence in silences {
    reason = if silence.gauge.is_on { "silent" } else { "switched off" }
    lines.push("{silence.gauge.name}: {reason}. {words.tipping(silence.tipping)}")
  }

  if words.proviso(silences.size) is some(proviso) { lines.push(proviso) }
  lines
}
