// Works out all that the page and the bulletin say about a sheet.
import ./category { Category }
import ./outlook { Outlook }
import ./rain { Rain }
import ./sheet as sheets { Gauge, Sheet }
import ./survey { Survey }
import ./tipping { Tipping }

// A silent gauge, and what it could do. `index` is its position on the sheet.
pub data Silence { gauge: Gauge, index: Size, outlook: Outlook, tipping: Tipping }

// There's no `survey` and no `category` until some gauge has reported.
pub data Report { survey: Survey?, category: Category?, silences: List<Silence> }

pub fn of_sheet(sheet: Sheet) -> Report {
  claim never panics
  claim terminates
  claim result.survey == survey.survey(sheet.stations())
  claim result.category == result.survey.map(it => sheet.scale.judge(it.weighted))
  claim result.silences.map(silence => silence.gauge)
    == sheet.gauges.filter(gauge => gauge.rain() is none)
  claim every silence in result.silences { is_own(sheet, result.category, silence) }

  surveyed = survey.survey(sheet.stations())
  reported = surveyed.map(it => sheet.scale.judge(it.weighted))
  Report { survey: surveyed, category: reported, silences: find_silences(sheet, reported) }
}

// The outlook and the tipping points are this gauge's own, under the monitor's scale.
spec fn is_own(sheet: Sheet, reported: Category?, silence: Silence) -> Bool {
  (stations, index) = (sheet.stations(), silence.index)
  index < sheet.gauges.size
    and sheet.gauges[index] == silence.gauge
    and silence.outlook == outlook.outlook(stations, index, sheet.scale)
    and (every depth: Rain {
      silence.outlook.line.at(depth) == outlook.average_with(stations, index, depth)
    })
    and tipping.is_true(silence.tipping, reported, silence.outlook.line, sheet.scale)
}

fn find_silences(sheet: Sheet, reported: Category?) -> List<Silence> {
  claim result.map(silence => silence.gauge) == sheet.gauges.filter(gauge => gauge.rain() is none)
  claim every silence in result { is_own(sheet, reported, silence) }

  var found = List<Silence>()
  for index, gauge in sheet.gauges {
    invariant every silence in found { is_own(sheet, reported, silence) }

    if gauge.rain() is none { found.push(silence_at(sheet, index, reported)) }
  }

  found
}

fn silence_at(sheet: Sheet, index: Size, reported: Category?) -> Silence {
  proved require index < sheet.gauges.size
  claim result.index == index and is_own(sheet, reported, result)

  stations = sheet.stations()
  ahead = outlook.outlook(stations, index, sheet.scale)
  proof tipping.finds_nearest(ahead.bands, reported, ahead.line, sheet.scale)
  Silence {
    gauge: sheet.gauges[index],
    index,
    tipping: tipping.find(ahead.bands, reported),
    outlook: ahead,
  }
}
