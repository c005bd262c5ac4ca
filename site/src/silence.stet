// Finds the sheet's silent gauges, and what each one could do.
import ./outlook { Outlook }
import ./sheet as sheets { Gauge, Sheet }

// `index` is the gauge's position on the sheet.
pub data Silence { gauge: Gauge, index: Size, outlook: Outlook }

pub fn find_silences(sheet: Sheet) -> List<Silence> {
  claim result.map(silence => silence.gauge) == sheet.gauges.filter(gauge => gauge.rain() is none)

  // Each outlook is that gauge's own, under the monitor's scale.
  claim every silence in result {
    silence.index < sheet.gauges.size
      and sheet.gauges[silence.index] == silence.gauge
      and silence.outlook == outlook.outlook(sheet.stations(), silence.index, sheet.scale)
  }

  stations = sheet.stations()
  var found = List<Silence>()
  for index, gauge in sheet.gauges {
    if gauge.rain() is not none { continue }
    found.push(Silence { gauge, index, outlook: outlook.outlook(stations, index, sheet.scale) })
  }

  found
}
