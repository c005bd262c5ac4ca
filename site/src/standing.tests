import test_tabs { css, open_tab }
import ./helpers { bulletin, choose, fill, go_to_june, june_season, open_june, season, week }
import ./examples

with test_tabs

test "the bulletin has the date, the number reporting and both totals" {
  tab = open_june()
  tab.reload()
  go_to_june(tab, 4)
  expect bulletin(tab)[..8] == [
    "Meghavali district, 4 June 2026: No rain",
    "Weighted by area: 0.0 mm, −100.0% from a normal of 10.0 mm",
    "Simple average: 0.0 mm",
    "Reporting: 12 of 12 gauges",
    "Last 7 days: Deficient, 31.9 mm, −30.7% from a normal of 46.0 mm, over 3 of 7 days",
    "Season from 1 June 2026: Deficient, 31.9 mm, −30.7% from a normal of 46.0 mm, over 3 of 4 days",
    "Driest this season: Ghat Top, No rain, 0.0 mm, −100.0% from a normal of 28.0 mm, over 2 of 4 days",
    "",
  ]
  expect season(tab) == june_season and week(tab) == june_season.replace("4 days", "7 days")

  tab.click("Previous day")
  expect season(tab) == "31.9 mm Normal | −11.5% from a normal of 36.0 mm, over 2 of 3 days"
  expect bulletin(tab) == [
    "Meghavali district, 3 June 2026: no gauge has reported.",
    "Last 7 days: Normal, 31.9 mm, −11.5% from a normal of 36.0 mm, over 2 of 7 days",
    "Season from 1 June 2026: Normal, 31.9 mm, −11.5% from a normal of 36.0 mm, over 2 of 3 days",
    "Driest this season: Ghat Top, No rain, 0.0 mm, −100.0% from a normal of 18.0 mm, over 1 of 3 days",
  ]
}

test "a late reading changes the totals, which add the unrounded days" {
  tab = open_june()
  go_to_june(tab, 2)
  tab.type("Rain at Ghat Top", "100")
  go_to_june(tab, 4)
  expect season(tab) == "60.7 mm Excess | +32.0% from a normal of 46.0 mm, over 3 of 4 days"
  tab.click("Undo")
  go_to_june(tab, 4)
  expect season(tab) == june_season
}

test "each day is added with its own gauges and normal" {
  tab = open_june()
  tab.click("Teak Depot is on")
  tab.click("Dry Tank on the map")
  tab.click("Remove Dry Tank")
  tab.click("Next day")
  fill(tab, List<Text>.filled(11, "16"))
  expect season(tab) == "47.9 mm Normal | −14.5% from a normal of 56.0 mm, over 4 of 5 days"
}

test "a day is left out for as long as an example's reading counts in it" {
  tab = open_june()
  tab.click("Previous day")
  choose(tab, "A storm over the town")
  expect helpers.category(tab) == "Normal" and helpers.weighted(tab)[0] == "18.5 mm"
  for id in 1..=8 { tab.type(css("#reading-{id}"), "20") }
  tab.click("Next day")
  expect season(tab) == june_season

  tab.click("Previous day")
  tab.click("Remove the example's readings")
  tab.click("Next day")
  expect season(tab) == "51.9 mm Normal | −18.9% from a normal of 64.0 mm, over 4 of 4 days"
}

test "the week moves with the day that's shown, and has no total once no day counts" {
  tab = open_june()
  go_to_june(tab, 8)
  expect week(tab) == "20.0 mm Deficient | −28.6% from a normal of 28.0 mm, over 2 of 7 days"
  go_to_june(tab, 10)
  expect week(tab) == "0.0 mm No rain | −100.0% from a normal of 10.0 mm, over 1 of 7 days"
  go_to_june(tab, 11)
  expect week(tab) == "No day counts, so there's no total: 0 of 7 days."
  expect bulletin(tab).has("Last 7 days: no day counts")
  expect season(tab) == june_season.replace("4 days", "11 days")
  tab.type("Date", "2026-05-31")
  expect bulletin(tab).has("Season from 1 June 2025: no day counts")
}

test "her own thresholds judge the totals" {
  tab = open_june()
  helpers.set_figure(tab, "Deficient threshold", "35")
  expect season(tab) == june_season.replace("Deficient", "Normal")
}

test "totals that are a close call say so, and ones that are exactly on a threshold don't" {
  tab = open_tab("/")
  for day in [1, 2] {
    go_to_june(tab, day)
    tab.paste("Rain at Collectorate", examples.Example.close_call.entries.replace(",", "\n"))
  }

  warning = "A close call. The rounded figures suggest Excess, but the unrounded total is Normal."
  close = "43.2 mm Normal | +20.0% from a normal of 36.0 mm, over 2 of 2 days | {warning}"
  expect season(tab) == close and week(tab) == close.replace("2 days", "7 days")
  expect bulletin(tab)[6] == warning and bulletin(tab)[8] == warning
  expect bulletin(tab)[9].starts_with("Driest this season: Dry Tank")

  fill(tab, List<Text>.filled(12, "18.8"))
  go_to_june(tab, 1)
  fill(tab, List<Text>.filled(12, "10"))
  go_to_june(tab, 2)
  exact = "28.8 mm Deficient | −20.0% from a normal of 36.0 mm, over 2 of 2 days"
  expect season(tab) == exact and week(tab) == exact.replace("2 days", "7 days")
  expect not bulletin(tab).any(line => line.contains("close call"))
}
