// What one kept day adds to a total.
import ./calendar { Date }
import ./category { Normal }
import ./district
import ./rain { ExactDepth }
import ./record { Day }
import ./sheet as sheets
import ./survey

// Every day's average is over the same land, so their fractions add up exactly.
pub data Count { weighted: ExactDepth, normal: Normal, reporting: Int, gauges: Int }
  where weighted.weight == district.land_plots and weighted.is_possible()

// A day is left out if no gauge reports, or if an example's reading counts in it.
pub type Tally = counted(Count) | unreported | example

pub fn of_day(day: Day) -> Tally {
  spec reporting = day.gauges.filter(gauge => gauge.rain() is not none)
  require day.gauges.size <= sheets.max_gauges
  claim (result is :unreported) == reporting.is_empty()
  claim (result is :example) == reporting.any(gauge => gauge.is_example)
  claim if result is :counted(count) {
    survey.survey(sheets.stations_of(day.gauges))?.weighted == count.weighted
      and count.normal == day.normal
      and count.reporting == reporting.size
      and count.gauges == day.gauges.size
  }

  if day.gauges.any(gauge => gauge.reports_example()) { return :example }
  stations = sheets.stations_of(day.gauges)
  surveyed = survey.survey(stations) else return :unreported
  :counted(Count {
    weighted: surveyed.weighted,
    normal: day.normal,
    reporting: stations.count(station => station.rain is not none),
    gauges: stations.size,
  })
}

// Dividing the land takes a millisecond or so, which is too long to do for a whole season at each
// key. So tallies are remembered, each with the day as it then was.
pub type Memo { known: Map<Date, (Frozen<Day>, Tally)> }
  claim every _, (day, tally) in @known {
    day.gauges.size <= sheets.max_gauges and tally == of_day(day.value)
  }

pub fn Memo.new() -> Memo { Memo { known: Map() } }

// What's remembered only changes how long this takes.
pub fn Memo.tally(self, day: Frozen<Day>) -> Tally {
  require day.gauges.size <= sheets.max_gauges
  claim result == of_day(day.value)

  @recall(day) else of_day(day.value)
}

pub fn Memo.learn(edit self, day: Frozen<Day>) {
  require day.gauges.size <= sheets.max_gauges

  if @recall(day) is none { @known[day.date] = (day, of_day(day.value)) }
}

fn Memo.recall(self, day: Frozen<Day>) -> Tally? {
  (was, tally) = try @known.get(day.date)
  if was == day { tally } else { none }
}
