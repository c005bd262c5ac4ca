import random
import ./calendar { SeasonStart }
import ./category
import ./examples
import ./helpers { as_shown, june }
import ./plot_by_plot { Shown }
import ./rain { Mm }
import ./sheet { Sheet }

fn sheet_of(entries: [Text], normal: category.Normal = 18) -> Sheet {
  var filled = examples.first_sheet()
  filled.clear_readings()
  for i, entry in entries { filled.enter(i + 1, entry) }
  filled.scale.normal = normal
  filled
}

fn shown(total: Total) -> (Shown, Mm, Int)? { shown_sum(total.sum, total.counted) }

fn shown_sum(sum: Sum?, counted: Int) -> (Shown, Mm, Int)? {
  Sum { fallen, scale } = try sum
  (as_shown(fallen, scale), scale.normal, counted)
}

test "a total adds the unrounded days, and only their normals" {
  // The rounded days are 11.9, 48.9 and 0.0 mm, which would add up to 60.8.
  var record = Record(june(1), sheet_of(List<Text>.filled(8, "30") + List<Text>.filled(4, "T")))
  record.put(june(2), sheet_of(List<Text>.filled(8, "20") + ["100"]))
  record.put(june(3), sheet_of(["nil"], normal: 500))
  record.put(june(4), sheet_of(["0"], normal: 10))
  record.put(june(5), examples.first_sheet())
  record.put(june(7), sheet_of(["900"]))
  season = ending_on(record, june(6), Memo()).season
  expect shown(season) == (Shown { depth: 60.7, departure: 32.0, category: :excess }, 46.0, 3)
  expect season.entries.map(entry => entry.tally)[4..] == [:example, :unreported]
}

test "an example's reading at a gauge that's off doesn't leave the day out" {
  var mixed = sheet_of(["7"])
  mixed.enter_example(2, "90")
  expect ending_on(Record(june(1), mixed), june(1), Memo()).week.sum is none
  mixed.switch(2, false)
  expect shown(ending_on(Record(june(1), mixed), june(1), Memo()).week)?.0.depth == 7.0
}

test "a leap year of the wettest days still adds up, against the largest normal or the smallest" {
  cases: List<(Mm, rain.Percent, Text)> = [(2000, 0, "Normal"), (0.1, 1_999_900, "Large excess")]
  (normal, departure, label) = each(cases)
  wettest = sheet_of(["2000"], normal: normal)
  var record = Record(june(366), wettest)
  for day in 367..=731 { record.put(june(day), wettest) }
  totals = ending_on(record, june(731), Memo())
  (figures, _, counted) = shown(totals.season) else panic("no day counts")
  expect counted == 366 and figures.depth == 732_000.0
  expect figures.departure == departure and figures.category.label == label
  expect shown_sum(totals.gauges[0].sum, totals.gauges[0].counted) == shown(totals.season)
}

// Any day may be blank, flagged, partly an example's, or have its gauges moved or switched off.
fn drawn_sheet(edit rng: random.Rng) -> Sheet {
  choices: List<Text> = ["", "nil", "0", "Tr", "{Mm.units(rng.below(900))}", "{rng.below(60)}"]
  entries = List.filled_by(rng.below(6), _ => choices[rng.below(choices.size)])
  var drawn = sheet_of(entries, normal: Mm.units(1 + rng.below(400)))
  if rng.below(3) == 0 { drawn.enter_example(1 + rng.below(3), "5") }
  drawn.switch(1 + rng.below(3), false)
  drawn.move(4, district.pull_inside(rng.below(960), rng.below(1080))) catch :crowded {}
  drawn
}

test "both totals are those that are worked out plot by plot" {
  set_time_limit(120s)
  var rng = random.new(each(0..20))
  days = List.filled_by(12, _ => (1 + rng.below(16), drawn_sheet(edit rng)))
  var record = Record(june(days[0].0), days[0].1), latest = Map<Int, Sheet>()

  // It's left knowing some days as they were before they changed.
  var memo = Memo()
  for (day, drawn) in days {
    prepare(edit memo, record, june(16))
    record.put(june(day), drawn)
    latest[day] = drawn
  }

  (start, end) = (1 + rng.below(8), 8 + rng.below(8))
  record.season_start = SeasonStart { day: start, month: 6 }
  totals = ending_on(record, june(end), memo)
  for (found, from) in [(totals.week, end - 6), (totals.season, start)] {
    within = latest.keys().filter(day => from <= day <= end).map(day => latest[day])
    expect shown(found) == plot_by_plot.total(within) and found.entries.size == end - from + 1
  }
}

// Each gauge's name, rain, normal and number of days, driest first.
fn rows(record: Record, day: Int) -> List<Text> {
  ending_on(record, june(day), Memo()).gauges.map(row => match row.sum {
    some(sum) => "{row.name} {sum.fallen.rounded()} of {sum.scale.normal} in {row.counted}"
    none => "{row.name}"
  })
}

test "a day that a gauge missed isn't a dry one for it, and nor is a whole season" {
  // Mandi has the fewest millimeters, but it had all its normal on the one day that it was heard.
  var record = Record(june(1), sheet_of(["", "9", "18"]))
  var second = sheet_of(["", "20", each("", "nil", "0")], normal: 30)
  if second.gauges[2].entry == "0" {
    if each(true, false) { second.switch(3, false) } else { second.enter_example(3, "0") }
  }

  record.put(june(2), second)
  expect rows(record, 2)[..4]
    == ["Old Fort 29.0 of 48.0 in 2", "Mandi 18.0 of 18.0 in 1", "Collectorate", "Rail Yard"]
}

test "gauges are ranked before rounding, and those that tie keep their order" {
  var record = Record(june(1), sheet_of(["1000.1", "1000", "", "1000"], normal: 2000))
  record.put(june(2), sheet_of(["", "", "9"]))
  expect rows(record, 2)[..4] == [
    "Old Fort 1000.0 of 2000.0 in 1",
    "Mandi 9.0 of 18.0 in 1",
    "Rail Yard 1000.0 of 2000.0 in 1",
    "Collectorate 1000.1 of 2000.0 in 1",
  ]
}

test "a gauge is known by its name, whatever its place on the sheet or the map" {
  var record = Record(june(1), sheet_of(["1", "2", "4"]))
  var second = sheet_of(["10", "20", "40"])
  second.remove(1)
  second.rename(2, "COLLECTORATE")
  second.rename(3, "New Mandi")
  record.put(june(2), second)
  expect rows(record, 2)[..2] == ["COLLECTORATE 21.0 of 36.0 in 2", "New Mandi 40.0 of 18.0 in 1"]
  expect rows(record, 2).size == 11 and rows(record, 1)[0] == "Collectorate 1.0 of 18.0 in 1"
}

test "an example at another gauge doesn't touch a row, but there are no rows without a total" {
  var mixed = examples.first_sheet()
  mixed.enter(1, "7")
  var record = Record(june(2), mixed)
  expect rows(record, 2) == []
  record.put(june(1), sheet_of(["3"]))
  expect rows(record, 2)[..2] == ["Collectorate 10.0 of 36.0 in 2", "Old Fort"]
}

test "the gauges' totals and their order are those that are worked out one by one" {
  set_time_limit(120s)
  var rng = random.new(each(0..30))
  var record = Record(june(40), sheet_of([])), latest = Map<Int, Sheet>(), memo = Memo()
  for _ in 0..12 {
    var drawn = drawn_sheet(edit rng)
    name = ["mandi", "Old Fort", "Quarry", "QUARRY"][rng.below(4)]
    drawn.rename(1 + rng.below(4), name) catch :name_taken {}
    if rng.below(3) == 0 { drawn.remove(1 + rng.below(4)) }
    day = 1 + rng.below(12)
    prepare(edit memo, record, june(12))
    record.put(june(day), drawn)
    latest[day] = drawn
  }

  (start, end) = (1 + rng.below(4), 6 + rng.below(6))
  record.season_start = SeasonStart { day: start, month: 6 }
  within = latest.keys().filter(day => start <= day <= end).map(day => latest[day])
  totals = ending_on(record, june(end), memo)
  names: List<Text> = if totals.season.sum is none {
    []
  } else {
    plot_by_plot.driest_first(within, record.sheet_on(june(end)))
  }

  expect totals.gauges.map(row => (Text(row.name), shown_sum(row.sum, row.counted)))
    == names.map(name => (name, plot_by_plot.gauge_total(within, name)))
}
