// Adds up each gauge's own season, and puts the driest first.
import time
import unicode
import ./calendar { Date, Period }
import ./category { Normal, Thresholds }
import ./rain { ExactDepth, Rain }
import ./record as records { Day, Record }
import ./sheet as sheets { Gauge, Name }
import ./sum as sums { Part, Sum }

// `counted` is the number of days on which the gauge has a reading of hers. There's no `sum` if it
// has none.
pub data GaugeTotal { name: Name, counted: Int, sum: Sum? }
  where if sum is some(it) { it.fallen.weight == 1 }

// What a gauge adds to its total on one day.
data Reading { depth: Rain, normal: Normal }

// What each of a day's gauges adds, beside its name's key.
type Readings = List<(Text, Reading?)>

// A total for each of the gauges of the period's last day.
pub fn ranked(record: Record, period: Period) -> List<GaugeTotal> {
  claim is_ranking(result, record, period)

  days = period.dates().map(date => readings_on(record, date))
  var rows =
    record.sheet_on(period.to).gauges.map(gauge => row_for(gauge.name, days, record.thresholds))
  prove every row in rows {
    days.map(day => look_up(day, unicode.name_key(row.name)))
      == period.dates().map(date => heard(record, date, row.name))
  }

  prove every row in rows { is_own(row, record, period) }
  rows.sort_with(is_drier)
  rows
}

// What she has from the gauge of that name on that date. No other gauge, and no land, is in it.
spec fn heard(record: Record, date: time.Date, name: Str) -> Reading? {
  day = try record.kept(try Date.of(date))
  gauge = try day.gauges.first_where(it => sheets.is_same_name(it.name, name))
  if gauge.is_example { return none }
  Reading { depth: try gauge.rain(), normal: day.normal }
}

spec fn rain_in(reading: Reading?) -> Int { reading?.depth.units else 0 }
spec fn normal_in(reading: Reading?) -> Int { reading?.normal.units else 0 }

spec fn adds_up(row: GaugeTotal, readings: [Reading?], thresholds: Thresholds) -> Bool {
  row.counted == readings.count(reading => reading is not none)
    and (row.sum is none) == (row.counted == 0)
    and if row.sum is some(sum) {
      sum.fallen.total == readings.sum(rain_in)
        and sum.scale.normal.units == readings.sum(normal_in)
        and sum.scale.thresholds == thresholds
    }
}

spec fn is_own(row: GaugeTotal, record: Record, period: Period) -> Bool {
  adds_up(row, period.dates().map(date => heard(record, date, row.name)), record.thresholds)
}

// `a` has had a smaller part of its normal than `b`, or only `a` has a reading.
spec fn is_behind(a: GaugeTotal, b: GaugeTotal) -> Bool {
  match (a.sum, b.sum) {
    (some(x), some(y)) =>
      x.fallen.total * y.scale.normal.units < y.fallen.total * x.scale.normal.units
    (some(_), none) => true
    (none, _) => false
  }
}

spec fn is_listed_before(gauges: [Gauge], first: Name, second: Name) -> Bool {
  any j in 0..gauges.size {
    gauges[j].name == second and any i in 0..j { gauges[i].name == first }
  }
}

pub spec fn is_ranking(rows: [GaugeTotal], record: Record, period: Period) -> Bool {
  gauges = record.sheet_on(period.to).gauges
  rows.size == gauges.size
    and (every gauge in gauges {
      any row in rows { row.name == gauge.name }
    })
    and (every row in rows { is_own(row, record, period) })
    and every j in 0..rows.size {
      every i in 0..j {
        not is_behind(rows[j], rows[i])
          and (is_behind(rows[i], rows[j]) or is_listed_before(gauges, rows[i].name, rows[j].name))
      }
    }
}

// However many days a gauge missed, they can't make it short if it had its normal on the others.
pub proof fn silence_is_no_drought(row: GaugeTotal, record: Record, period: Period, sum: Sum) {
  require is_own(row, record, period) and row.sum == sum
  require every date in period.dates() {
    if heard(record, date, row.name) is some(reading) { reading.depth >= reading.normal }
  }

  claim sum.scale.judge(sum.fallen) is :normal | :excess | :large_excess
}

// The gauge that's named as the driest has a reading if any has, and none is in a drier category.
pub proof fn none_is_drier(rows: [GaugeTotal], record: Record, period: Period, at: Size, sum: Sum) {
  require is_ranking(rows, record, period) and at < rows.size and rows[at].sum == sum
  claim rows[0].sum is some(first)
    and Int(first.scale.judge(first.fallen)) <= Int(sum.scale.judge(sum.fallen))

  if rows[0].sum is some(first) { smaller_part_is_no_wetter(first, sum) }
}

proof fn smaller_part_is_no_wetter(a: Sum, b: Sum) {
  require a.fallen.weight == 1 and b.fallen.weight == 1
  require a.scale.thresholds == b.scale.thresholds
  require a.fallen.total * b.scale.normal.units <= b.fallen.total * a.scale.normal.units
  claim Int(a.scale.judge(a.fallen)) <= Int(b.scale.judge(b.fallen))

  (x, m) = (a.fallen.total, a.scale.normal.units)
  (y, n) = (b.fallen.total, b.scale.normal.units)
  keeps_side(x, m, y, n, 1000 - a.scale.thresholds.large_deficient.units)
  keeps_side(x, m, y, n, 1000 - a.scale.thresholds.deficient.units)
  keeps_side(x, m, y, n, 1000 + a.scale.thresholds.excess.units)
  keeps_side(x, m, y, n, 1000 + a.scale.thresholds.large_excess.units)
}

// If x / m is at most y / n, then y / n is past any edge that x / m is. `edge` is in thousandths.
proof fn keeps_side(x: Int, m: Int, y: Int, n: Int, edge: Int) {
  require m > 0 and n > 0 and x * n <= y * m
  claim if 1000 * x > edge * m { 1000 * y > edge * n }
  claim if 1000 * x >= edge * m { 1000 * y >= edge * n }
}

fn readings_on(record: Record, date: time.Date) -> Readings {
  claim every name: Name {
    look_up(result, unicode.name_key(name)) == heard(record, date, name)
  }

  day = record.kept(Date.of(date) else return []) else return []
  day.gauges.map(gauge => (unicode.name_key(gauge.name), own_reading(gauge, day.normal)))
}

fn own_reading(gauge: Gauge, normal: Normal) -> Reading? {
  if gauge.is_example { none } else { Reading { depth: try gauge.rain(), normal } }
}

fn look_up(day: Readings, wanted: Str) -> Reading? { (try day.first_where(it => it.0 == wanted)).1 }

fn row_for(name: Name, days: [Readings], thresholds: Thresholds) -> GaugeTotal {
  proved require days.size <= calendar.most_days
  claim result.name == name
  claim adds_up(result, days.map(day => look_up(day, unicode.name_key(name))), thresholds)

  wanted = unicode.name_key(name)
  (counted, sum) = sums.add_up(days.map(day => part_of(look_up(day, wanted))), 1, thresholds)
  GaugeTotal { name, counted, sum }
}

fn part_of(reading: Reading?) -> Part? {
  Reading { depth, normal } = try reading
  Part { fallen: ExactDepth { total: depth.units, weight: 1 }, normal }
}

// Gauges may have missed different days, so it's the part of its own normal that each has had, and
// not its millimeters. One with no reading isn't known to be dry.
fn is_drier(a: GaugeTotal, b: GaugeTotal) -> Bool {
  ours = a.sum else return false
  theirs = b.sum else return true
  ours.fallen.total * theirs.scale.normal.units < theirs.fallen.total * ours.scale.normal.units
}
