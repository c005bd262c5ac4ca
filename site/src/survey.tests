import ./category { Scale }
import ./helpers { as_shown }
import ./plot_by_plot

fn station(x: district.Column, y: district.Row, depth: Rain?) -> Station {
  Station { spot: Spot { x, y }, rain: depth }
}

fn surveyed(stations: [Station]) -> Survey { survey(stations) else panic("every gauge is silent") }

test "a day with no readings has no average" {
  expect survey([]) is none
  expect survey([station(300, 500, none)]) is none
}

test "a reading of zero counts, and a missing one doesn't" {
  wet = station(300, 500, 20.0)
  silent = surveyed([wet, station(700, 500, none)])
  expect silent.weighted.rounded() == 20.0 and silent.simple.rounded() == 20.0
  expect silent.shares == [100.0, 0.0]

  dry = surveyed([wet, station(700, 500, 0.0)])
  expect dry.weighted.rounded() < 12.0 and dry.simple.rounded() == 10.0
}

test "readings are weighted by area" {
  stations = [station(0, 0, 10.0), station(0, 0, none), station(0, 0, 50.0)]
  expect weighted_average(stations, [3, 0, 1]).rounded() == 20.0
}

test "thirds still come to a hundred percent" {
  expect shares_of([5, 5, 0, 5]) == [33.4, 33.3, 0.0, 33.3]
}

test "a silent gauge is the same as no gauge" (stations: [Station; 4]) {
  with_silent = survey(stations) else return
  without = surveyed(stations.filter(it => it.rain is not none))
  expect with_silent.weighted == without.weighted and with_silent.simple == without.simple
}

test "a survey agrees with the one made plot by plot" (stations: [Station; 5], scale: Scale) {
  set_time_limit(120s)
  day = survey(stations) else return
  expect plot_by_plot.figures(stations, scale) == plot_by_plot.Figures {
    areas: day.patches.areas,
    shares: day.shares,
    weighted: as_shown(day.weighted, scale),
    simple: as_shown(day.simple, scale),
  }
}

test "gauges on a grid, where whole rows and columns of plots are tied, agree too" {
  var stations = List<Station>()
  for y in [200, 400, 600, 800] {
    for x in [300, 380, 460, 540, 620, 700] { stations.push(station(x, y, 1.0)) }
  }

  if each(false, true) { stations.reverse() }
  expect surveyed(stations).patches.areas == plot_by_plot.areas(stations)
}
