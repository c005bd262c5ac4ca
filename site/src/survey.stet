// Turns a day's readings into the district's two averages.
import ./district { Spot }
import ./patches { Patches }
import ./rain { ExactDepth, Percent, Rain }

// A gauge as the sums see it. It's silent if it has no `rain`.
pub data Station { spot: Spot, rain: Rain? }

// `shares` has each gauge's part of the district as it's shown. The weighted average doesn't use
// those rounded figures, but the areas themselves.
pub data Survey {
  patches: Patches,
  shares: List<Percent>,
  weighted: ExactDepth,
  simple: ExactDepth,
} where weighted.is_possible() and simple.is_possible()

pub fn sites_of(stations: [Station]) -> List<Spot?> {
  claim result.size == stations.size
  claim every i, station in stations {
    result[i] == if station.rain is none { none } else { some(station.spot) }
  }

  stations.map(station => if station.rain is none { none } else { some(station.spot) })
}

// There's no survey of a day when every gauge is silent.
pub fn survey(stations: [Station]) -> Survey? {
  require stations.size <= rain.max_weight
  claim never panics
  claim terminates
  claim (result is none) == stations.all(station => station.rain is none)
  claim if result is some(surveyed) {
    surveyed.patches == patches.divide(sites_of(stations), district.land)
      and surveyed.shares == shares_of(surveyed.patches.areas)
      and surveyed.shares.sum(share => share.units) == 1000
      and surveyed.weighted == weighted_average(stations, surveyed.patches.areas)
      and surveyed.simple == simple_average(stations)
  }

  sites = sites_of(stations)
  if not patches.has_any(sites) { return none }
  divided = patches.divide(sites, district.land)
  Survey {
    shares: shares_of(divided.areas),
    weighted: weighted_average(stations, divided.areas),
    simple: simple_average(stations),
    patches: divided,
  }
}

// Rounds each area's share up or down, so that together they come to exactly 100.0%.
fn shares_of(areas: [Int]) -> List<Percent> {
  proved require areas.all(area => area >= 0) and areas.sum() > 0
  claim result.size == areas.size and result.sum(share => share.units) == 1000

  // No share is out by as much as a tenth of a percent, so a gauge with no land has none.
  claim every i, area in areas {
    (result[i].units * areas.sum() - 1000 * area).abs() < areas.sum()
  }

  Percent(100).split_by_weights(areas) else never
}

pub spec fn volume(station: Station, area: Int) -> Int {
  if station.rain is some(depth) { depth.units * area } else { 0 }
}

pub fn weighted_average(stations: [Station], areas: [Int]) -> ExactDepth {
  proved require areas.size == stations.size and 0 < areas.sum() <= rain.max_weight
  proved require every i, area in areas {
    area >= 0 and (area == 0 or stations[i].rain is not none)
  }

  claim never panics
  claim result.weight == areas.sum() and result.is_possible()
  claim result.total == range_list(0, areas.size).sum(i => volume(stations[i], areas[i]))
  claim is_among_readings(result, stations)

  var total = 0, weight = 0
  for i, station in stations {
    invariant 0 <= weight == areas[..i].sum() and 0 <= total <= rain.most * 10 * weight

    depth = station.rain else continue
    total += depth.units * areas[i]
    weight += areas[i]
  }

  ExactDepth { total, weight }
}

fn simple_average(stations: [Station]) -> ExactDepth {
  proved require stations.any(station => station.rain is not none)
  proved require stations.size <= rain.max_weight
  claim never panics
  claim result.weight == stations.count(station => station.rain is not none)
    and result.is_possible()
  claim result.total == stations.sum(station => volume(station, 1))
  claim is_among_readings(result, stations)

  var total = 0, weight = 0
  for station in stations {
    depth = station.rain else continue
    total += depth.units
    weight += 1
  }

  ExactDepth { total, weight }
}

// A silent gauge can't drag an average down. If every gauge that reported had at least some depth,
// then so has the average, and likewise for at most.
spec fn is_among_readings(average: ExactDepth, stations: [Station]) -> Bool {
  every bound: Rain {
    (if all_at_least(stations, bound) { average.total >= bound.units * average.weight })
      and (if all_at_most(stations, bound) { average.total <= bound.units * average.weight })
  }
}

spec fn all_at_least(stations: [Station], bound: Rain) -> Bool {
  every station in stations {
    if station.rain is some(depth) { depth >= bound }
  }
}

spec fn all_at_most(stations: [Station], bound: Rain) -> Bool {
  every station in stations {
    if station.rain is some(depth) { depth <= bound }
  }
}
