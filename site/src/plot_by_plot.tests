// A slow, plain calculation of the page's figures. It measures from every plot to every gauge, and
// finds tipping points by trying every reading. It takes the district's land and some record types
// from the program, but none of its sums, so that one slip can't be in both.
//
// The tests at the end work out the figures that the page tests expect. To work out others:
//
//     stet eval site/src/plot_by_plot.tests 'figures(storm_with(9, 40), usual(18))'
import ./category { Category, Scale, Thresholds }
import ./district { Spot }
import ./examples
import ./rain { Mm, Percent, Rain }
import ./sheet as sheets { Sheet }
import ./survey { Station }

// What each gauge reported. A trace is 0 mm, and any other word is no report.
pub fn reports(sheet: Sheet) -> List<Station> {
  sheet.gauges.map(gauge => Station {
    spot: gauge.spot,
    rain: if gauge.is_on { depth_of(gauge.entry.trim()) } else { none },
  })
}

fn depth_of(entry: Str) -> Rain? {
  if entry.upper_ascii() is "TRACE" | "TR" | "T" { return 0 }
  Rain.of(try Mm.read(entry))
}

// The number of plots that are nearest to each gauge. One that's as near to several stays with the
// owner of the plot to its west if that's among them, and otherwise goes to the first on the sheet.
pub fn areas(stations: [Station]) -> List<Int> {
  var counts = List.filled(stations.size, 0)
  for y, span in district.land {
    var western: Int? = none
    for x in span.from..span.to {
      var owner: Int? = none, least = Int.max_value()
      for i, station in stations {
        if station.rain is none { continue }
        (across, down) = (x - station.spot.x, y - station.spot.y)
        away = across * across + down * down
        if away < least or (away == least and western == i) {
          owner = i
          least = away
        }
      }

      if owner is some(i) { counts[i] += 1 }
      western = owner
    }
  }

  counts
}

// Every share is rounded down, and the tenths that are left go to those that lost the most.
pub fn shares(plots: [Int]) -> List<Percent> {
  whole = plots.sum()
  var tenths = plots.map(area => 1000 * area / whole)
  losers = List.filled_by(plots.size, i => i).sorted_by(i => -(1000 * plots[i] % whole))
  for i in losers[..1000 - tenths.sum()] { tenths[i] += 1 }
  tenths.map(count => Percent.units(count))
}

// A mean is `tenths / count` tenths of a millimeter.
pub data Mean { tenths: Int, count: Int }

pub fn mean(stations: [Station], weights: [Int]) -> Mean {
  var sum = Mean { tenths: 0, count: 0 }
  for i, station in stations {
    depth = station.rain else continue
    sum.tenths += depth.units * weights[i]
    sum.count += weights[i]
  }

  sum
}

pub fn category_of(average: Mean, scale: Scale) -> Category {
  // The average is `part / whole` tenths of a percent of normal.
  (part, whole) = (1000 * average.tenths, scale.normal.units * average.count)
  if part == 0 { return :no_rain }
  if part <= (1000 - scale.thresholds.large_deficient.units) * whole { return :large_deficient }
  if part <= (1000 - scale.thresholds.deficient.units) * whole { return :deficient }
  if part >= (1000 + scale.thresholds.large_excess.units) * whole { return :large_excess }
  if part >= (1000 + scale.thresholds.excess.units) * whole { return :excess }
  :normal
}

// A half goes away from zero.
fn nearest_whole(top: Int, bottom: Int) -> Int {
  if top < 0 { return -nearest_whole(-top, bottom) }
  top / bottom + if 2 * (top % bottom) >= bottom { 1 } else { 0 }
}

pub data Shown { depth: Mm, departure: Percent, category: Category }

fn shown(average: Mean, scale: Scale) -> Shown {
  at_normal = scale.normal.units * average.count
  Shown {
    depth: Mm.units(nearest_whole(average.tenths, average.count)),
    departure: Percent.units(nearest_whole(1000 * (average.tenths - at_normal), at_normal)),
    category: category_of(average, scale),
  }
}

pub data Figures { areas: List<Int>, shares: List<Percent>, weighted: Shown, simple: Shown }

// At least one gauge has to have reported.
pub fn figures(stations: [Station], scale: Scale) -> Figures {
  plots = areas(stations)
  Figures {
    shares: shares(plots),
    weighted: shown(mean(stations, plots), scale),
    simple: shown(mean(stations, List.filled(stations.size, 1)), scale),
    areas: plots,
  }
}

// What these days add up to, and the sum of their normals, and how many of them count. It's none if
// none does.
pub fn total(days: [Sheet]) -> (Shown, Mm, Int)? {
  var sum = Mean { tenths: 0, count: 1 }, normals: Mm = 0, counted = 0
  for sheet in days {
    stations = reports(sheet)
    heard = List.filled_by(stations.size, i => i).filter(i => stations[i].rain is not none)
    if heard.is_empty() or heard.any(i => sheet.gauges[i].is_example) { continue }
    day = mean(stations, areas(stations))
    if counted > 0 and day.count != sum.count { panic("the district has changed its size") }
    sum = Mean { tenths: sum.tenths + day.tenths, count: day.count }
    normals += sheet.scale.normal
    counted += 1
  }

  if counted == 0 { return none }
  (shown(sum, Scale { ..days[0].scale, normal: normals }), normals, counted)
}

// One gauge's own readings on these days, against the normals of just the days that have one, and
// how many those are. The names have to be in ASCII.
pub fn gauge_total(days: [Sheet], name: Str) -> (Shown, Mm, Int)? {
  var sum = Mean { tenths: 0, count: 1 }, normals: Mm = 0, counted = 0
  for sheet in days {
    for i, gauge in sheet.gauges {
      if gauge.name.upper_ascii() != name.upper_ascii() or gauge.is_example { continue }
      depth = reports(sheet)[i].rain else continue
      sum.tenths += depth.units
      normals += sheet.scale.normal
      counted += 1
    }
  }

  if counted == 0 { return none }
  (shown(sum, Scale { ..days[0].scale, normal: normals }), normals, counted)
}

// The last day's gauges, found by picking out the first of the driest again and again.
pub fn driest_first(days: [Sheet], last: Sheet) -> List<Text> {
  var left = last.gauges.map(gauge => Text(gauge.name)), order = List<Text>()
  while left.min_by(name => part_of_normal(days, name)) is some(driest) {
    order.push(driest)
    left.retain(name => name != order[order.size - 1])
  }

  order
}

// In trillionths, which tell apart any two fractions of a few weeks' normals.
fn part_of_normal(days: [Sheet], name: Str) -> Int {
  (figures, normal, _) = gauge_total(days, name) else return Int.max_value()
  figures.depth.units * 1_000_000_000_000 / normal.units
}

// Each run of readings at one gauge that give the same category, as (category, first, last).
pub fn runs(stations: [Station], index: Size, scale: Scale) -> List<(Category, Rain, Rain)> {
  var supposed: List<Station> = stations
  supposed[index].rain = 0
  plots = areas(supposed)
  var found = List<(Category, Rain, Rain)>()
  for tenths in 0..=20_000 {
    depth = Rain.units(tenths)
    supposed[index].rain = depth
    given = category_of(mean(supposed, plots), scale)
    if found.last()?.0 == given {
      found[found.size - 1].2 = depth
    } else {
      found.push((given, depth, depth))
    }
  }

  found
}

fn usual(normal: category.Normal) -> Scale {
  thresholds = Thresholds { large_deficient: 60, deficient: 20, excess: 20, large_excess: 60 }
  Scale { normal, thresholds }
}

// The day that the page opens on.
fn storm() -> List<Station> { reports(examples.first_sheet()) }

// Gauges are numbered from 1, as on the page, where Ghat Top is 9 and Dry Tank is 11.
fn storm_with(number: Size, depth: Rain?) -> List<Station> {
  var stations = storm()
  stations[number - 1].rain = depth
  stations
}

test "the opening day" {
  day = figures(storm(), usual(18))
  expect day.areas
    == [14397, 51212, 36499, 30616, 25403, 37824, 46329, 35187, 0, 178465, 91570, 147839]
  expect day.shares == [2.1, 7.4, 5.2, 4.4, 3.6, 5.4, 6.7, 5.0, 0, 25.7, 13.2, 21.3]
  expect day.weighted == Shown { depth: 18.5, departure: 2.6, category: :normal }
  expect day.simple == Shown { depth: 29.8, departure: 65.5, category: :large_excess }
  expect runs(storm(), 8, usual(18))
    == [(:normal, 0, 28.2), (:excess, 28.3, 73.9), (:large_excess, 74.0, 2000)]
}

test "Ghat Top reports" {
  day = figures(storm_with(9, 40), usual(18))
  expect day.areas[8] == 109499 and day.shares[8..] == [15.7, 16.6, 13.2, 14.9]
  expect day.weighted.depth == 23.5 and day.weighted.category == :excess
  expect figures(storm_with(9, 28.2), usual(18)).weighted
    == Shown { depth: 21.6, departure: 20.0, category: :normal }
}

test "Dry Tank goes silent" {
  day = figures(storm_with(11, none), usual(18))
  expect day.shares[9..] == [30.3, 0, 21.3] and day.simple.depth == 32.8
  expect day.weighted == Shown { depth: 22.3, departure: 24.1, category: :excess }
  expect runs(storm_with(11, none), 10, usual(18))
    == [(:normal, 0, 23.7), (:excess, 23.8, 78.4), (:large_excess, 78.5, 2000)]
}

test "Dry Tank moves five kilometers south" {
  var stations = storm()
  stations[10].spot = Spot { x: 750, y: 484 }
  day = figures(stations, usual(18))
  expect day.areas[10] == 98813
  expect day.weighted == Shown { depth: 17.5, departure: -2.6, category: :normal }
}

test "Salt Road is flooded" {
  expect runs(storm_with(12, 300), 8, usual(18)) == [(:large_excess, 0, 2000)]
}

test "the normal is 21 mm" {
  expect figures(storm(), usual(21)).weighted
    == Shown { depth: 18.5, departure: -12.0, category: :normal }
  expect runs(storm(), 8, usual(21))[..2] == [(:normal, 0, 51.0), (:excess, 51.1, 104.4)]
}
