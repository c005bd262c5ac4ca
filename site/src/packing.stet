// The record as the browser keeps it. All of it is saved at each key, so it has to be small, and a
// day only lists its gauges if they differ from the day before's.
import json { Json }
import ./calendar { Date, SeasonStart }
import ./category { Normal, Thresholds }
import ./district { Column, Row, Spot }
import ./record as records { Day, Record }
import ./sheet { Gauge, Name }

// A gauge's id, its name, and where it stands.
pub type Site = (Int, Name, Column, Row)

// `off` and `marked` have the ids of the gauges that are switched off, or hold an example's entry.
pub data PackedDay {
  date: Date,
  normal: Normal,
  sites: List<Site>?,
  entries: List<Text>,
  off: List<Int>,
  marked: List<Int>,
}

pub data Packed { thresholds: Thresholds, season_start: SeasonStart, days: List<PackedDay> }

pub Packed is Json

pub fn pack(record: Record) -> Packed {
  days = List.filled_by(record.days.size, i => {
    day = record.days[i]
    is_as_before = i > 0 and have_same_sites(day.gauges, record.days[i - 1].gauges)
    PackedDay {
      date: day.date,
      normal: day.normal,
      sites: if is_as_before { none } else { day.gauges.map(site_of) },
      entries: day.gauges.map(gauge => gauge.entry),
      off: day.gauges.filter(gauge => not gauge.is_on).map(gauge => gauge.id),
      marked: day.gauges.filter(gauge => gauge.is_example).map(gauge => gauge.id),
    }
  })

  Packed { thresholds: record.thresholds, season_start: record.season_start, days }
}

pub fn unpack(packed: Packed) -> Record? {
  var days = List<Frozen<Day>>(), sites = List<Site>()
  for day in packed.days {
    if day.sites is some(listed) { sites = listed }
    days.push(Frozen.of(try unpack_day(day, sites)))
  }

  records.checked(days, packed.thresholds, packed.season_start)
}

fn unpack_day(day: PackedDay, sites: [Site]) -> Day? {
  if day.entries.size != sites.size { return none }
  var gauges = List<Gauge>()
  for i, (id, name, x, y) in sites {
    (entry, is_example) = (day.entries[i], day.marked.has(id))
    if is_example and entry.is_blank() { return none }
    gauges.push(Gauge {
      id,
      name,
      spot: Spot { x, y },
      entry,
      is_on: not day.off.has(id),
      is_example,
    })
  }

  Day { date: day.date, normal: day.normal, gauges }
}

fn site_of(gauge: Gauge) -> Site { (gauge.id, gauge.name, gauge.spot.x, gauge.spot.y) }

fn have_same_sites(a: [Gauge], b: [Gauge]) -> Bool {
  a.size == b.size and every i, gauge in a {
    gauge.id == b[i].id and gauge.name == b[i].name and gauge.spot == b[i].spot
  }
}
