// Adds up each gauge's own season, and puts the driest first.
import time
import unicode
import ./calendar { Date, Period }
import ./category { Normal, Thresholds }
import ./rain { Average, Mm, Rain }
import ./record as records { Day, Record }
import ./sheet as sheets { Gauge, Name }
import ./totals { Sum }

// `counted` is the number of days on which the gauge has a reading of hers. There's no `sum` if it
// has none.
pub data GaugeTotal { name: Name, counted: Int, sum: Sum? }
  where if sum is some(it) { it.fallen.weight == 1 }

// What a gauge adds to its total on one day.
pub data Reading { depth: Rain, normal: Normal }

// What each of a day's gauges adds, beside its name's key.
pub type Readings = List<(Text, Reading?)>

pub fn readings_of(day: Day) -> Readings {
  day.gauges.map(gauge => (unicode.name_key(gauge.name), own_reading(gauge, day.normal)))
}

fn own_reading(gauge: Gauge, normal: Normal) -> Reading? {
  if gauge.is_example { none } else { Reading { depth: try gauge.rain(), normal } }
}

// A total for each of the gauges of the period's last day.
pub fn ranked(record: Record, period: Period) -> List<GaugeTotal> {
  days = period.dates().map(date => readings_on(record, date))
  var rows =
    record.sheet_on(period.to).gauges.map(gauge => total(gauge.name, days, record.thresholds))
  rows.sort_with(is_drier)
  rows
}

fn readings_on(record: Record, date: time.Date) -> Readings {
  day = record.kept(Date.of(date) else return []) else return []
  readings_of(day.value)
}

fn total(name: Name, days: [Readings], thresholds: Thresholds) -> GaugeTotal {
  wanted = unicode.name_key(name)
  var counted = 0, fallen = 0, normal = 0
  for day in days {
    (_, some(reading)) = day.first_where(it => it.0 == wanted) else continue
    counted += 1
    fallen += reading.depth.units
    normal += reading.normal.units
  }

  if counted == 0 { return GaugeTotal { name, counted, sum: none } }
  sum = Sum {
    fallen: Average { total: fallen, weight: 1 },
    scale: thresholds.around(Mm.units(normal)),
  }

  GaugeTotal { name, counted, sum }
}

// Gauges may have missed different days, so it's the part of its own normal that each has had, and
// not its millimeters. One with no reading isn't known to be dry.
fn is_drier(a: GaugeTotal, b: GaugeTotal) -> Bool {
  ours = a.sum else return false
  theirs = b.sum else return true
  ours.fallen.total * theirs.scale.normal.units < theirs.fallen.total * ours.scale.normal.units
}
