// Suggests a place and a name for a new gauge.
import ./district { Spot }
import ./sheet { Gauge, Name }

// Places are tried this many plots apart, and at least this far in from the east and west borders.
const spacing = 2 * district.plots_per_km
const margin = 3 * spacing

// The place that's furthest from every gauge, which is where the district is least well watched.
pub fn widest_gap(gauges: [Gauge]) -> Spot {
  var places = List<Spot>()
  for y in margin..district.height - margin by spacing {
    span = district.land[y]
    for x in span.from + margin..span.to - margin by spacing { places.push(Spot { x, y }) }
  }

  places.max_by(place => gauges.map(gauge => gauge.spot.squared_distance(place)).min() else 0)
    else panic("the district is narrower than its margins")
}

pub fn unused_name(gauges: [Gauge]) -> Name {
  claim every gauge in gauges { not sheet.is_same_name(gauge.name, result) }

  var number = gauges.size + 1
  while gauges.any(gauge => sheet.is_same_name(gauge.name, "Gauge {number}")) { number += 1 }
  "Gauge {number}"
}

test "a new gauge goes far from the others, and has a name of its own" {
  gauges = [Gauge { id: 1, name: "gauge 2", spot: Spot { x: 400, y: 100 } }]
  expect widest_gap(gauges).y > 850 and unused_name(gauges) == "Gauge 3"
}
