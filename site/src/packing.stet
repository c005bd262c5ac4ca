// The record as the browser keeps it. All of it is saved at each key, so it has to be small, and a
// day only lists its gauges if they differ from the day before's.
import json { Json }
import ./calendar { Date, SeasonStart }
import ./category { Normal, Thresholds }
import ./district { Column, Row, Spot }
import ./record as records { Day, Record }
import ./sheet { Gauge, Name }

// A gauge's id, its name, and where it stands.
pub type Site = (Int, Name, Column, Row)

// `off` and `marked` have the ids of the gauges that are switched off, or hold an example's entry.
// The fields' names are saved too, so they can't change.
pub data PackedDay {
  date: Date,
  normal: Normal,
  sites: List<Site>?,
  entries: List<Text>,
  off: List<Int>,
  marked: List<Int>,
}

pub data Packed { thresholds: Thresholds, season_start: SeasonStart, days: List<PackedDay> }

pub Packed is Json

spec fn are_sites_of(sites: [Site], gauges: [Gauge]) -> Bool {
  sites.size == gauges.size and every i, gauge in gauges {
    sites[i] == (gauge.id, gauge.name, gauge.spot.x, gauge.spot.y)
  }
}

// It has all of the day but its sites.
spec fn PackedDay.holds(self, day: Day) -> Bool {
  @date == day.date
    and @normal == day.normal
    and @entries.size == day.gauges.size
    and every i, gauge in day.gauges {
      @entries[i] == gauge.entry
        and @off.has(gauge.id) != gauge.is_on
        and @marked.has(gauge.id) == gauge.is_example
    }
}

spec fn Packed.holds(self, record: Record) -> Bool {
  @thresholds == record.thresholds
    and @season_start == record.season_start
    and @days.size == record.days.size
    and every i, day in record.days {
      @days[i].holds(day.value) and match @days[i].sites {
        some(sites) => are_sites_of(sites, day.gauges)
        none => i > 0 and have_same_sites(day.gauges, record.days[i - 1].gauges)
      }
    }
}

pub fn pack(record: Record) -> Packed {
  claim result.holds(record)

  days = List.filled_by(record.days.size, i => {
    day = record.days[i].value
    pack_day(day, i == 0 or not have_same_sites(day.gauges, record.days[i - 1].gauges))
  })

  Packed { thresholds: record.thresholds, season_start: record.season_start, days }
}

fn pack_day(day: Day, lists_sites: Bool) -> PackedDay {
  proved require sheet.are_sound(day.gauges)
  claim result.holds(day) and (result.sites is not none) == lists_sites
  claim if result.sites is some(sites) { are_sites_of(sites, day.gauges) }

  PackedDay {
    date: day.date,
    normal: day.normal,
    sites: if lists_sites { day.gauges.map(site_of) } else { none },
    entries: day.gauges.map(gauge => gauge.entry),
    off: day.gauges.filter(gauge => not gauge.is_on).map(gauge => gauge.id),
    marked: day.gauges.filter(gauge => gauge.is_example).map(gauge => gauge.id),
  }
}

pub fn unpack(packed: Packed) -> Record? {
  claim every record: Record {
    if packed.holds(record) { result == record }
  }

  var days = List<Frozen<Day>>(), sites = List<Site>()
  for at, day in packed.days {
    invariant days.size == at and every record: Record {
      if packed.holds(record) {
        (every i in 0..at { days[i] == record.days[i] })
          and (at == 0 or are_sites_of(sites, record.days[at - 1].gauges))
      }
    }

    if day.sites is some(listed) { sites = listed }
    days.push(Frozen.of(try unpack_day(day, sites)))
  }

  records.checked(days, packed.thresholds, packed.season_start)
}

fn unpack_day(packed: PackedDay, sites: [Site]) -> Day? {
  claim every day: Day {
    if packed.holds(day) and are_sites_of(sites, day.gauges) { result == day }
  }

  if packed.entries.size != sites.size { return none }
  if any i, site in sites { packed.marked.has(site.0) and packed.entries[i].is_blank() } {
    return none
  }

  gauges = List.filled_by(sites.size, i => {
    (id, name, x, y) = sites[i]
    Gauge {
      id,
      name,
      spot: Spot { x, y },
      entry: packed.entries[i],
      is_on: not packed.off.has(id),
      is_example: packed.marked.has(id),
    }
  })

  Day { date: packed.date, normal: packed.normal, gauges }
}

fn site_of(gauge: Gauge) -> Site { (gauge.id, gauge.name, gauge.spot.x, gauge.spot.y) }

fn have_same_sites(a: [Gauge], b: [Gauge]) -> Bool {
  a.size == b.size and every i, gauge in a {
    gauge.id == b[i].id and gauge.name == b[i].name and gauge.spot == b[i].spot
  }
}

pub proof fn comes_back_whole(record: Record) { claim unpack(pack(record)) == record }
