import test_tabs { BrowserTab, css, open_blank_tab, open_tab, role, wait }
import ./helpers { category, choose, go_to_june, open_june, saved_record, weighted }

with test_tabs

fn kept(tab: BrowserTab) -> List<Text> { saved_record(tab).days.map(day => "{day.date}") }

test "the page opens on today by the device's calendar, and Today follows it overnight" {
  tab = open_blank_tab()
  tab.set_time_zone("Pacific/Honolulu")
  tab.visit("/")
  expect tab.value("Date") == "2027-02-28" and tab.is_visible("Readings for 28 February 2027")
  wait(2h)
  tab.click("Stay on 28 February 2027")
  tab.click("Today")
  expect tab.value("Date") == "2027-03-01" and tab.is_visible("0 of 12 reporting")
}

test "the dates run from 2000 to 2099" {
  (end, beyond, outward, inward) = each(
    ("2000-01-01", "1999-12-31", "Previous day", "Next day"),
    ("2099-12-31", "2100-01-01", "Next day", "Previous day"),
  )
  tab = open_tab("/")
  tab.type("Date", end)
  expect tab.is_disabled(outward) and tab.is_enabled(inward)
  tab.focus("Rain at Mandi")
  tab.type("Date", beyond)
  tab.focus("Rain at Mandi")
  expect tab.value("Date") == end and tab.has_text(css(".toasts"), "from 2000 to 2099")
}

test "a click that follows a refused date lands, on the day where she began" {
  tab = open_tab("/")
  top = tab.bounding_box("Season's start").y
  tab.type("Date", "1999-12-31")
  expect tab.value("Date") == "1999-12-31" and tab.bounding_box("Season's start").y == top
  tab.click("Season's start")
  expect tab.is_visible("Day of the month") and tab.is_visible("Readings for 1 March 2027")
}

test "each day keeps its own readings and normal, and looking at one doesn't keep it" {
  tab = open_june()
  tab.reload()
  expect tab.value("Date") == "2027-03-01" and tab.is_visible("0 of 12 reporting")
  go_to_june(tab, 1)
  expect category(tab) == "Deficient" and weighted(tab)[0] == "11.9 mm"
  tab.click("Next day")
  expect category(tab) == "Normal" and weighted(tab)[0] == "20.0 mm"
  tab.click("Next day")
  tab.click("Normal & thresholds")
  expect tab.is_visible("0 of 12 reporting") and tab.value("Normal for the day") == "18.0"
  tab.click("Save")
  tab.click("Next day")
  expect category(tab) == "No rain" and tab.is_visible("against a normal of 10.0 mm")
  expect kept(tab) == ["2026-06-01", "2026-06-02", "2026-06-04"]
}

test "a day that was only looked at follows the gauges of the day before, and earlier ones don't" {
  tab = open_june()
  tab.click("Next day")
  tab.click("Previous day")
  tab.click("Teak Depot is on")
  tab.click("Dry Tank on the map")
  tab.click("Remove Dry Tank")
  tab.click("Next day")
  expect tab.is_visible("0 of 11 reporting") and not tab.is_checked("Teak Depot is on")
  helpers.fill(tab, List<Text>.filled(11, "16"))
  expect tab.is_visible("against a normal of 10.0 mm")
  go_to_june(tab, 1)
  expect tab.is_visible("12 of 12 reporting") and weighted(tab)[0] == "11.9 mm"
}

test "the thresholds are every day's" {
  tab = open_june()
  helpers.set_figure(tab, "Deficient threshold", "35")
  go_to_june(tab, 1)
  expect category(tab) == "Normal" and tab.is_visible("against a normal of 18.0 mm")

  // They're no one day's, so undoing them stays where she is.
  tab.click("Undo")
  expect category(tab) == "Deficient" and tab.value("Date") == "2026-06-01"
}

test "clearing and an example day touch only the day that's shown" {
  tab = open_june()
  tab.click("Today")
  tab.type("Rain at Mandi", "12")
  go_to_june(tab, 4)
  before = saved_record(tab).days
  tab.click("Clear this day")
  tab.click("Previous day")
  choose(tab, "A storm over the town")
  expect weighted(tab)[0] == "18.5 mm"
  after = saved_record(tab).days
  expect after[..2] == before[..2] and after[4] == before[3] and after[3] != before[2]
}

test "Undo and Redo show the day that they change" {
  tab = open_june()
  go_to_june(tab, 2)
  tab.type("Rain at Ghat Top", "100")
  expect category(tab) == "Large excess" and weighted(tab)[0] == "48.9 mm"
  go_to_june(tab, 4)
  tab.click("Undo")
  expect tab.value("Date") == "2026-06-02" and tab.value("Rain at Ghat Top") == ""
  expect weighted(tab)[0] == "20.0 mm"
  tab.click("Today")
  tab.click("Redo")
  expect tab.value("Date") == "2026-06-02" and weighted(tab)[0] == "48.9 mm"
}

test "undoing a day's only change leaves it unkept" {
  tab = open_tab("/")
  tab.click("Next day")
  tab.type("Rain at Mandi", "12")
  tab.click("Today")
  tab.click("Undo")
  expect tab.value("Date") == "2027-03-02" and kept(tab) == ["2027-03-01"]
}

test "starting over says how many days it erases, and can be undone" {
  tab = open_june()
  before = saved_record(tab)
  choose(tab, "Start over…")
  expect tab.has_text(css("dialog"), "erases your 3 kept days")
  tab.click(role(:button, "Start over"))
  expect kept(tab) == ["2027-03-01"] and tab.value("Date") == "2027-03-01"
  expect helpers.marked(tab).size == 11
  tab.click("Undo")
  expect saved_record(tab) == before and tab.value("Date") == "2026-06-04"
}

test "starting over resets the thresholds and the season's start, and one Undo brings them back" {
  tab = helpers.open_three_days()
  helpers.set_figure(tab, "Deficient threshold", "10")
  helpers.start_season(tab, 2, "June")
  hers = "22.8 mm Deficient | −18.5% from a normal of 28.0 mm, over 2 of 2 days"
  expect helpers.season(tab) == hers

  choose(tab, "Start over…")
  tab.click(role(:button, "Start over"))
  expect tab.value("Date") == "2027-03-01" and weighted(tab)[0] == "18.5 mm"
  expect tab.texts(css(".ruler b")) == ["−60%", "−20%", "+20%", "+60%"]
  expect tab.texts(css("#season h3")) == ["Season from 1 June 2026"]

  tab.click("Undo")
  expect tab.value("Date") == "2026-06-03" and helpers.season(tab) == hers
  expect tab.texts(css(".ruler b")) == ["−60%", "−10%", "+20%", "+60%"]
  expect tab.texts(css("#season h3")) == ["Season from 2 June 2026"]
}

test "two tabs on different days keep each other's work" {
  (first, second) = (open_tab("/"), open_tab("/"))
  first.click("Previous day")
  first.type("Rain at Mandi", "12")
  second.type("Rain at Mandi", "34")
  first.type("Rain at Barrage", "56")
  expect second.value("Date") == "2027-03-01" and second.value("Rain at Mandi") == "34"
  second.click("Previous day")
  expect second.value("Rain at Mandi") == "12" and second.value("Rain at Barrage") == "56"
}
