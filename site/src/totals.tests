import random
import ./calendar { SeasonStart }
import ./examples
import ./plot_by_plot { Shown }
import ./sheet { Sheet }

fn june(day: Int) -> Date {
  calendar.step(Date(time.Date { year: 2026, month: 6, day: 1 }), day - 1) else never
}

fn sheet_of(entries: [Text], normal: category.Normal = 18) -> Sheet {
  var filled = examples.first_sheet()
  filled.clear_readings()
  for i, entry in entries { filled.enter(i + 1, entry) }
  filled.scale.normal = normal
  filled
}

fn shown(total: Total) -> (Shown, Mm, Int)? {
  Sum { fallen, scale } = try total.sum
  figures = Shown {
    depth: fallen.rounded(),
    departure: scale.departure(fallen),
    category: scale.judge(fallen),
  }

  (figures, scale.normal, total.counted)
}

test "a total adds the unrounded days, and only their normals" {
  // The rounded days are 11.9, 48.9 and 0.0 mm, which would add up to 60.8.
  var record = Record(june(1), sheet_of(List<Text>.filled(8, "30") + List<Text>.filled(4, "T")))
  record.put(june(2), sheet_of(List<Text>.filled(8, "20") + ["100"]))
  record.put(june(3), sheet_of(["nil"], normal: 500))
  record.put(june(4), sheet_of(["0"], normal: 10))
  record.put(june(5), examples.first_sheet())
  record.put(june(7), sheet_of(["900"]))
  season = ending_on(record, june(6), Memo()).season
  expect shown(season) == (Shown { depth: 60.7, departure: 32.0, category: :excess }, 46.0, 3)
  expect season.entries.map(entry => entry.tally)[4..] == [:invented, :unreported]
}

test "an example's reading at a gauge that's off doesn't leave the day out" {
  var mixed = sheet_of(["7"])
  mixed.enter_example(2, "90")
  expect ending_on(Record(june(1), mixed), june(1), Memo()).week.sum is none
  mixed.switch(2, false)
  expect shown(ending_on(Record(june(1), mixed), june(1), Memo()).week)?.0.depth == 7.0
}

test "a leap year of the wettest days still adds up, against the largest normal or the smallest" {
  cases: List<(Mm, rain.Percent, Text)> = [(2000, 0, "Normal"), (0.1, 1_999_900, "Large excess")]
  (normal, departure, label) = each(cases)
  wettest = sheet_of(["2000"], normal: normal)
  var record = Record(june(366), wettest)
  for day in 367..=731 { record.put(june(day), wettest) }
  (figures, _, counted) =
    shown(ending_on(record, june(731), Memo()).season) else panic("no day counts")
  expect counted == 366 and figures.depth == 732_000.0
  expect figures.departure == departure and figures.category.label == label
}

// Any day may be blank, flagged, partly an example's, or have its gauges moved or switched off.
fn drawn_sheet(edit rng: random.Rng) -> Sheet {
  choices: List<Text> = ["", "nil", "0", "Tr", "{Mm.units(rng.below(900))}", "{rng.below(60)}"]
  entries = List.filled_by(rng.below(6), _ => choices[rng.below(choices.size)])
  var drawn = sheet_of(entries, normal: Mm.units(1 + rng.below(400)))
  if rng.below(3) == 0 { drawn.enter_example(1 + rng.below(3), "5") }
  drawn.switch(1 + rng.below(3), false)
  drawn.move(4, district.pull_inside(rng.below(960), rng.below(1080))) catch :crowded {}
  drawn
}

test "both totals are those that are worked out plot by plot" {
  set_time_limit(120s)
  var rng = random.new(each(0..20))
  days = List.filled_by(12, _ => (1 + rng.below(16), drawn_sheet(edit rng)))
  var record = Record(june(days[0].0), days[0].1), latest = Map<Int, Sheet>()

  // It's left knowing some days as they were before they changed.
  var memo = Memo()
  for (day, drawn) in days {
    prepare(edit memo, record, june(16))
    record.put(june(day), drawn)
    latest[day] = drawn
  }

  (start, end) = (1 + rng.below(8), 8 + rng.below(8))
  record.season_start = SeasonStart { day: start, month: 6 }
  totals = ending_on(record, june(end), memo)
  for (found, from) in [(totals.week, end - 6), (totals.season, start)] {
    within = latest.keys().filter(day => from <= day <= end).map(day => latest[day])
    expect shown(found) == plot_by_plot.total(within) and found.entries.size == end - from + 1
  }
}
