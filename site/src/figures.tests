// Reads the page's figures back for whole sheets, and holds them against plot_by_plot.tests.
import random
import test_tabs { BrowserTab, css, open_tab }
import ./category { Category, Thresholds }
import ./district
import ./examples
import ./helpers { drawn_area }
import ./plot_by_plot { Shown }
import ./rain { Percent, Rain }
import ./sheet as sheets { Sheet }

with test_tabs

type Run = (Category, Rain, Rain)

fn open_sheet(sheet: Sheet) -> BrowserTab {
  tab = open_tab("/")
  helpers.store_sheet(tab, sheet)
  tab
}

fn lines(shown: Shown) -> List<Text> {
  sign = if shown.departure > 0 { "+" } else if shown.departure < 0 { "−" } else { "" }
  ["{shown.depth} mm", "{sign}{shown.departure.abs()}% from normal"]
}

fn sentence(runs: [Run], today: Category) -> Text {
  if runs.all(run => run.0 != today) { return "Any reading would change the category." }
  if runs.size == 1 { return "No reading up to 2000 mm would change the category." }
  var parts = List<Text>()
  if runs.filter(run => Int(run.0) < Int(today)).max_by(run => run.2.units)
      is some((lower, _, most)) {
    parts.push("At {most} mm, the district falls to {lower.label}.")
  }

  if runs.filter(run => Int(run.0) > Int(today)).min_by(run => run.1.units)
      is some((higher, least, _)) {
    parts.push("At {least} mm, the district rises to {higher.label}.")
  }

  parts.join(" ")
}

// At least one gauge has to have reported.
fn expect_figures(sheet: Sheet) {
  (tab, stations) = (open_sheet(sheet), plot_by_plot.reports(sheet))
  day = plot_by_plot.figures(stations, sheet.scale)
  expect helpers.category(tab) == day.weighted.category.label
  expect helpers.weighted(tab) == lines(day.weighted)
  expect helpers.simple(tab)[..2] == lines(day.simple)

  var sentences = List<Text>(), claims_on_land = List<Text>()
  for i, gauge in sheet.gauges {
    if stations[i].rain is not none {
      expect helpers.shares(tab)[i] == "{day.shares[i]}%"
      expect drawn_area(tab, ".patch[data-gauge='{gauge.id}']") == day.areas[i]
      continue
    }

    var supposed = copy stations
    supposed[i].rain = 1
    areas = plot_by_plot.areas(supposed)
    claims_on_land.push("would speak for {plot_by_plot.shares(areas)[i]}%")
    sentences.push(sentence(plot_by_plot.runs(stations, i, sheet.scale), day.weighted.category))
    tab.click("What if {gauge.name} reported")
    expect drawn_area(tab, ".unheard") == areas[i]
    expect helpers.shares(tab)[i] == if gauge.is_on { "silent" } else { "switched off" }
  }

  expect tab.texts(css(".tipping")) == sentences
  expect tab.texts(css(".silence button small")) == claims_on_land
}

test "each example day shows the figures that are worked out plot by plot" {
  set_time_limit(120s)
  var sheet = examples.first_sheet()
  examples.fill_in(edit sheet, each(examples.Example.all))
  expect_figures(sheet)
}

// A gauge has been removed, so that ids and positions differ, and the rest have been scattered.
fn scattered_sheet(seed: Int) -> Sheet {
  var rng = random.new(seed), sheet = examples.first_sheet()
  sheet.remove(1)
  for gauge in copy sheet.gauges {
    spot = district.pull_inside(rng.below(district.width), rng.below(district.height))

    // One that would crowd another stays where it is.
    sheet.move(gauge.id, spot) catch :crowded {}
    sheet.enter(gauge.id, "{Rain.units(rng.below(600))}")
  }

  sheet.enter(3 + rng.below(10), "")
  sheet.switch(3 + rng.below(10), false)
  (below, above) = (1 + rng.below(400), 1 + rng.below(400))
  sheet.scale.normal = Rain.units(200 + rng.below(200))
  sheet.scale.thresholds = Thresholds {
    large_deficient: Percent.units(below + 1 + rng.below(400)),
    deficient: Percent.units(below),
    excess: Percent.units(above),
    large_excess: Percent.units(above + 1 + rng.below(400)),
  }

  sheet
}

test "so does a sheet with its own gauges, readings and thresholds" {
  set_time_limit(120s)
  expect_figures(scattered_sheet(each(0..10)))
}

test "so does a sheet that has traces among its readings" {
  set_time_limit(120s)
  seed = each(0..4)
  var rng = random.new(seed), sheet = scattered_sheet(seed)
  for spelling in ["trace", "Tr", " T "] { sheet.enter(2 + rng.below(11), spelling) }
  expect_figures(sheet)
}
