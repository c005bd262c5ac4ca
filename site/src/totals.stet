// Adds up the last seven days and the season.
import time
import ./calendar { Date, Period }
import ./district
import ./gauge_totals { GaugeTotal }
import ./record as records { Record }
import ./sum as sums { Part, Sum }
import ./tally as tallies { Memo, Tally }

pub data Entry { date: time.Date, tally: Tally }

// `entries` has each of the period's days, in order. There's no `sum` if none of them counts.
pub data Total { period: Period, entries: List<Entry>, counted: Int, sum: Sum? }

// `gauges` has each gauge's own season, driest first. It's empty if the season has no total.
pub data Totals { week: Total, season: Total, gauges: List<GaugeTotal> }

pub fn ending_on(record: Record, date: Date, memo: Memo) -> Totals {
  claim never panics
  claim terminates
  claim is_total(result.week, record, calendar.week_to(date))
  claim is_total(result.season, record, calendar.season_to(date, record.season_start))
  claim if result.season.sum is none {
    result.gauges.is_empty()
  } else {
    gauge_totals.is_ranking(result.gauges, record, result.season.period)
  }

  season = total_over(record, calendar.season_to(date, record.season_start), memo)
  gauges: List<GaugeTotal> = if season.sum is none {
    []
  } else {
    gauge_totals.ranked(record, season.period)
  }

  Totals { week: total_over(record, calendar.week_to(date), memo), season, gauges }
}

// Has the memo learn the days that the totals ending on this date will ask for.
pub fn prepare(edit memo: Memo, record: Record, date: Date) {
  from = min(calendar.week_to(date).from, calendar.season_to(date, record.season_start).from)
  for day in record.days {
    if from <= day.date <= date { memo.learn(day) }
  }
}

// The entries are just the period's days, each as it's kept. One that isn't kept has no report.
spec fn are_entries(entries: [Entry], record: Record, period: Period) -> Bool {
  entries.size == time.days_between(period.from, period.to) + 1 and every i, entry in entries {
    time.days_between(period.from, entry.date) == i
      and (every day in record.days {
        if day.date == entry.date { entry.tally == tallies.of_day(day.value) }
      })
      and (entry.tally is :unreported or any day in record.days { day.date == entry.date })
  }
}

spec fn is_total(total: Total, record: Record, period: Period) -> Bool {
  total.period == period
    and are_entries(total.entries, record, period)
    and total.counted == total.entries.count(entry => entry.tally is :counted(_))
    and (total.sum is none) == (total.counted == 0)
    and if total.sum is some(sum) {
      sum.fallen.weight == district.land_plots
        and sum.fallen.total == total.entries.sum(entry => rain_in(entry.tally))
        and sum.scale.normal.units == total.entries.sum(entry => normal_in(entry.tally))
        and sum.scale.thresholds == record.thresholds
    }
}

spec fn rain_in(tally: Tally) -> Int {
  if tally is :counted(count) { count.weighted.total } else { 0 }
}

spec fn normal_in(tally: Tally) -> Int {
  if tally is :counted(count) { count.normal.units } else { 0 }
}

// A day is never counted without a reading, nor on the strength of an example's.
pub proof fn counts_only_her_readings(found: Total, record: Record, entry: Entry) {
  require is_total(found, record, found.period)
  require found.entries.has(entry) and entry.tally is :counted(_)
  claim any day in record.days {
    day.date == entry.date
      and day.gauges.any(gauge => gauge.rain() is not none)
      and day.gauges.all(gauge => gauge.rain() is none or not gauge.is_example)
  }
}

// However many days are left out, they can't make a shortfall of days that each had their normal.
pub proof fn gaps_are_no_drought(found: Total, record: Record, sum: Sum) {
  require is_total(found, record, found.period) and found.sum == sum
  require every entry in found.entries {
    rain_in(entry.tally) >= normal_in(entry.tally) * district.land_plots
  }

  claim sum.scale.judge(sum.fallen) is :normal | :excess | :large_excess

  prove sum.fallen.total >= sum.scale.normal.units * sum.fallen.weight
}

fn total_over(record: Record, period: Period, memo: Memo) -> Total {
  claim is_total(result, record, period)

  entries = period.dates().map(date => Entry { date, tally: tally_on(record, date, memo) })
  parts = entries.map(entry => part_of(entry.tally))
  (counted, sum) = sums.add_up(parts, district.land_plots, record.thresholds)
  Total { period, entries, counted, sum }
}

fn part_of(tally: Tally) -> Part? {
  :counted(count) = tally else return none
  Part { fallen: count.weighted, normal: count.normal }
}

fn tally_on(record: Record, date: time.Date, memo: Memo) -> Tally {
  day = record.kept(Date.of(date) else return :unreported) else return :unreported
  memo.tally(day)
}
