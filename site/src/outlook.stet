// Works out what a silent gauge's reading would do to the district's category.
//
// A gauge that reports takes its patch back, whatever it reads. So the land is divided once, with
// the gauge in it, and the average is then a straight line in its reading, which can be solved.
import ./category { Category, Scale }
import ./district
import ./patches
import ./rain { ExactDepth, Rain }
import ./survey { Station, Survey }

const most_tenths = rain.most * 10

// Any reading from `from` to `to`, both included, would put the district in `category`.
pub data Band { category: Category, from: Rain, to: Rain } where from <= to

pub fn Band.has(self, depth: Rain) -> Bool { @from <= depth <= @to }

// They run from no rain to the most with no gap, and each has a wetter category than the last.
pub spec fn are_in_order(bands: [Band]) -> Bool {
  bands.size > 0
    and bands[0].from == 0
    and bands[bands.size - 1].to == rain.most
    and (every i in 1..bands.size { bands[i].from.units == bands[i - 1].to.units + 1 })
    and every later in 0..bands.size {
      every earlier in 0..later {
        bands[earlier].to < bands[later].from
          and Int(bands[earlier].category) < Int(bands[later].category)
      }
    }
}

// The district's average as a line in one gauge's reading. It starts at `if_dry`, and each tenth of
// a millimeter adds the gauge's area to the total.
pub data Line { if_dry: ExactDepth, area: Size }
  where area <= if_dry.weight and if_dry.is_possible()

pub fn Line.at(self, depth: Rain) -> ExactDepth {
  ExactDepth { total: @if_dry.total + @area * depth.units, weight: @if_dry.weight }
}

// `reporting` is the day with the gauge back on the map, and `bands` covers every reading.
pub data Outlook { reporting: Survey, line: Line, bands: List<Band> }

pub fn with_reading(stations: [Station], index: Size, depth: Rain) -> List<Station> {
  proved require index < stations.size
  claim result.size == stations.size
  claim every i, station in stations {
    result[i] == if i == index { Station { ..station, rain: depth } } else { station }
  }

  var changed: List<Station> = stations
  changed[index].rain = depth
  changed
}

// The district's average if the gauge at `index` reported `depth`, and the others stayed as they
// are.
pub fn average_with(stations: [Station], index: Size, depth: Rain) -> ExactDepth {
  proved require index < stations.size <= rain.max_weight
  claim never panics
  claim terminates

  (survey.survey(with_reading(stations, index, depth)) else never).weighted
}

pub fn outlook(stations: [Station], index: Size, scale: Scale) -> Outlook {
  proved require index < stations.size <= rain.max_weight
  claim never panics
  claim terminates

  claim every depth: Rain {
    result.line.at(depth) == average_with(stations, index, depth)
  }

  // Every reading is in exactly one band, which names the category that it would really give.
  claim every depth: Rain { result.bands.count(band => band.has(depth)) == 1 }
  claim every band in result.bands {
    every depth: Rain {
      if band.has(depth) {
        band.category == scale.judge(average_with(stations, index, depth))
      }
    }
  }

  claim are_in_order(result.bands)

  // The land that's hatched, and the share that the gauge would speak for, are those that it gets
  // by reporting, whatever it reads.
  claim every depth: Rain {
    survey.survey(with_reading(stations, index, depth)) is some(surveyed)
      and result.reporting.patches == surveyed.patches
      and result.reporting.shares == surveyed.shares
  }

  reporting = survey.survey(with_reading(stations, index, 0)) else never
  prove reporting.weighted.weight == reporting.patches.areas.sum()
  line = Line { if_dry: reporting.weighted, area: reporting.patches.areas[index] }
  prove every depth: Rain { line.at(depth) == average_with(stations, index, depth) } by {
    is_straight_line(stations, index, line, depth)
  }

  prove every depth: Rain {
    survey.sites_of(with_reading(stations, index, depth))
      == survey.sites_of(with_reading(stations, index, 0))
  }

  Outlook { reporting, line, bands: solve(line, scale) }
}

proof fn is_straight_line(stations: [Station], index: Size, line: Line, depth: Rain) {
  require index < stations.size <= rain.max_weight
  require survey.survey(with_reading(stations, index, 0)) is some(surveyed)
    and line.if_dry == surveyed.weighted
    and line.area == surveyed.patches.areas[index]
  claim line.at(depth) == average_with(stations, index, depth)

  (dry, wet) = (with_reading(stations, index, 0), with_reading(stations, index, depth))
  prove survey.sites_of(dry) == survey.sites_of(wet)
  areas = patches.divide(survey.sites_of(dry), district.land).areas
  sum_differs_at(
    range_list(0, areas.size),
    index,
    i => survey.volume(dry[i], areas[i]),
    i => survey.volume(wet[i], areas[i]),
  )
}

fn solve(line: Line, scale: Scale) -> List<Band> {
  claim every depth: Rain { result.count(band => band.has(depth)) == 1 }
  claim every band in result {
    every depth: Rain {
      if band.has(depth) { band.category == scale.judge(line.at(depth)) }
    }
  }

  claim are_in_order(result)

  var bands = List<Band>(), next = 0
  while next <= most_tenths {
    invariant every depth: Rain {
      bands.count(band => band.has(depth)) == if depth.units < next { 1 } else { 0 }
    }

    invariant if bands.last() is some(last) {
      next == last.to.units + 1
        and (next > most_tenths or last.category != scale.judge(line.at(Rain.units(next))))
    }

    band = band_from(Rain.units(next), line, scale)
    next = band.to.units + 1
    bands.push(band)
  }

  bands
}

fn band_from(from: Rain, line: Line, scale: Scale) -> Band {
  claim result.from == from
  claim every depth: Rain {
    if depth >= from {
      (depth <= result.to) == (scale.judge(line.at(depth)) == result.category)
    }
  }

  start = line.at(from)
  to: Rain = match scale.next_threshold(start) {
    some(total) => most_short_of(total - line.if_dry.total, line.area)
    none => rain.most
  }

  prove every depth: Rain {
    if depth >= from {
      (depth <= to) == (scale.judge(line.at(depth)) == scale.judge(start))
    }
  } by {
    // More rain leaves the category as it is until the total reaches the next threshold.
    category.holds_until_next_threshold(scale, start, line.at(depth))
  }

  Band { category: scale.judge(start), from, to }
}

// The largest reading that adds less than `room` to the total.
fn most_short_of(room: Int, area: Size) -> Rain {
  proved require room > 0
  claim every depth: Rain { (depth <= result) == (area * depth.units < room) }

  if area * most_tenths < room { rain.most } else { Rain.units((room - 1) / area) }
}
