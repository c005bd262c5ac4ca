import test_tabs { css, open_tab }
import ./helpers {
  bulletin, driest, fill, gauge_rows, go_to_june, open_june, open_three_days, season, set_figure,
}

with test_tabs

// The town's eight rows, which have the same figures.
fn town(figures: Str) -> List<Text> {
  [
    "Collectorate", "Old Fort", "Mandi", "Rail Yard", "Barrage", "College", "Sugar Mill",
    "Airstrip",
  ].map(name => "{name} {figures}")
}

fn three_days() -> List<Text> {
  var lines: List<Text> = [
    "Dry Tank 3 of 3 days 0.0 46.0 −100.0% No rain",
    "Teak Depot 3 of 3 days 18.4 46.0 −60.0% Large deficient",
    "Salt Road 3 of 3 days 36.8 46.0 −20.0% Deficient",
  ]
  lines.append(town("3 of 3 days 50.0 46.0 +8.7% Normal"))
  lines.push("Ghat Top 3 of 3 days 73.6 46.0 +60.0% Large excess")
  lines
}

test "a Normal season shows its dry corner first" {
  tab = open_three_days()
  expect season(tab) == "39.9 mm Normal | −13.2% from a normal of 46.0 mm, over 3 of 3 days"
  expect gauge_rows(tab) == three_days()
  expect bulletin(tab)[5].starts_with("Season from 1 June 2026: Normal")
  expect bulletin(tab)[6]
    == "Driest this season: Dry Tank, No rain, 0.0 mm, −100.0% from a normal of 46.0 mm, over 3 of 3 days"
}

test "the rows end on the day that's shown, and moving a gauge changes none" {
  tab = open_three_days()
  go_to_june(tab, 2)
  (before, district) = (gauge_rows(tab), season(tab))
  expect before[1..3] == [
    "Teak Depot 2 of 2 days 14.4 36.0 −60.0% Large deficient",
    "Salt Road 2 of 2 days 36.0 36.0 0.0% Normal",
  ]
  expect before[11] == "Ghat Top 2 of 2 days 72.0 36.0 +100.0% Large excess"
  for _ in 0..3 { tab.press_in("Ghat Top on the map", "right") }
  expect gauge_rows(tab) == before and season(tab) != district
  go_to_june(tab, 3)
  expect gauge_rows(tab) == three_days()
}

test "a correction can make a tie, which keeps the readings' order, and Undo takes it back" {
  tab = open_three_days()
  go_to_june(tab, 1)
  tab.type("Rain at Dry Tank", "18.4")
  go_to_june(tab, 3)
  expect gauge_rows(tab)[..2] == [
    "Teak Depot 3 of 3 days 18.4 46.0 −60.0% Large deficient",
    "Dry Tank 3 of 3 days 18.4 46.0 −60.0% Large deficient",
  ]
  expect driest(tab)
    == "Driest this season: Teak Depot, Large deficient, 18.4 mm, −60.0% from a normal of 46.0 mm, over 3 of 3 days"
  tab.click("Undo")
  go_to_june(tab, 3)
  expect gauge_rows(tab) == three_days()
}

test "the rows follow her thresholds and the season's start" {
  tab = open_three_days()
  set_figure(tab, "Deficient threshold", "25")
  expect gauge_rows(tab)[2] == "Salt Road 3 of 3 days 36.8 46.0 −20.0% Normal"
  helpers.start_season(tab, 2, "June")
  expect gauge_rows(tab)[1..3] == [
    "Teak Depot 2 of 2 days 14.4 28.0 −48.6% Deficient",
    "Salt Road 2 of 2 days 18.8 28.0 −32.9% Deficient",
  ]
  expect gauge_rows(tab)[3..11] == town("2 of 2 days 20.0 28.0 −28.6% Deficient")
}

test "a row that's a close call says so" {
  tab = open_three_days()
  set_figure(tab, "Normal for the day", "214.1")
  tab.type("Rain at Ghat Top", "228.1")
  expect gauge_rows(tab)[11] == "Ghat Top 3 of 3 days 300.1 250.1 +20.0% Normal before rounding"
}

test "a gauge is judged on the days that it reported, and one that never has comes last" {
  tab = open_june()
  tab.click("Add a gauge")
  expect gauge_rows(tab)[0] == "Ghat Top 2 of 4 days 0.0 28.0 −100.0% No rain"
  expect gauge_rows(tab)[4..12] == town("3 of 4 days 50.0 46.0 +8.7% Normal")
  expect gauge_rows(tab)[12..] == ["Gauge 13 0 of 4 days No reading"]
}

test "a gauge that's flagged and switched off is still the driest, for its earlier readings" {
  tab = open_three_days()
  tab.type("Rain at Dry Tank", "nil")
  tab.click("Dry Tank is on")
  expect helpers.shares(tab)[10] == "switched off"
  expect season(tab) == "40.1 mm Normal | −12.8% from a normal of 46.0 mm, over 3 of 3 days"
  expect driest(tab)
    == "Driest this season: Dry Tank, No rain, 0.0 mm, −100.0% from a normal of 36.0 mm, over 2 of 3 days"
  expect bulletin(tab).has("Dry Tank: switched off. At 22.6 mm, the district rises to Deficient.")
}

test "a driest gauge that's a close call says so in the bulletin too" {
  tab = open_tab("/")
  go_to_june(tab, 1)
  set_figure(tab, "Normal for the day", "250.1")
  tab.type("Rain at Mandi", "300.1")
  expect gauge_rows(tab)[0] == "Mandi 1 of 1 day 300.1 250.1 +20.0% Normal before rounding"
  expect driest(tab)
    == "Driest this season: Mandi, Normal before rounding, 300.1 mm, +20.0% from a normal of 250.1 mm, over 1 of 1 day"
}

test "no gauge is called the driest if none of the day's has a reading" {
  tab = open_tab("/")
  go_to_june(tab, 1)
  tab.type("Rain at Mandi", "5")
  tab.click("Next day")
  expect driest(tab) is not none
  tab.click("Mandi on the map")
  tab.click("Remove Mandi")
  expect gauge_rows(tab).size == 11
    and gauge_rows(tab).all(row => row.ends_with("0 of 2 days No reading"))
  expect driest(tab) is none
}

test "there's no table or line until the season has a total" {
  tab = open_tab("/")
  tab.type("Rain at Mandi", "5")
  expect not tab.is_visible("The season, gauge by gauge") and gauge_rows(tab) == []
  expect driest(tab) is none
  tab.click("Remove the example's readings")
  expect tab.is_visible("The season, gauge by gauge")
  expect gauge_rows(tab)[0] == "Mandi 1 of 274 days 5.0 18.0 −72.2% Large deficient"
}

test "all five columns are in sight on a phone, a tablet and a laptop" {
  tab = open_three_days()
  set_figure(tab, "Normal for the day", "2000")
  tab.type("Date", "2026-12-31")
  fill(tab, List<Text>.filled(12, "1600"))
  tab.click("Mandi on the map")
  tab.type("Gauge's name", "Thiruvananthapuram W")
  tab.press("enter")
  expect gauge_rows(tab).any(row => row.starts_with("Thiruvananthapuram W"))
  for width in [360, 768, 1024, 1280] {
    tab.resize(width, 800)
    expect not tab.overflows_horizontally(css("html"))
    (panel, table) =
      (tab.bounding_box(css(".season-gauges")), tab.bounding_box(css(".season-gauges table")))
    expect table.x + table.width <= panel.x + panel.width - 8.0
  }
}
