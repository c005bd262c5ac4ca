import test_tabs { BrowserTab, css, open_blank_tab, open_tab, wait }
import ./helpers { bulletin, choose, marked, notice, weighted }

with test_tabs

const remove = "Remove the example's readings"

fn open_with_town_at_20() -> BrowserTab {
  tab = open_tab("/")
  for id in 1..=8 { tab.type(css("#reading-{id}"), "20") }
  tab
}

test "a first visit says that its readings are an example's" {
  tab = open_tab("/")
  expect helpers.category(tab) == "Normal" and weighted(tab)[0] == "18.5 mm"
  expect bulletin(tab)[0] == "EXAMPLE: 11 readings here are invented."
  expect tab.texts(css(".example-mark")) == List.filled(11, "example")
  expect not marked(tab).has("Ghat Top")
}

test "the example's readings that she skipped are pointed out, and can be removed in one step" {
  tab = open_with_town_at_20()
  tab.reload()
  expect helpers.category(tab) == "Deficient" and weighted(tab)[0] == "11.6 mm"
  expect notice(tab) == "3 example readings count in this result."
  expect marked(tab) == ["Teak Depot", "Dry Tank", "Salt Road"]

  tab.click(remove)
  expect helpers.category(tab) == "Normal" and weighted(tab)[0] == "20.0 mm"
  expect tab.is_visible("8 of 12 reporting") and notice(tab) == "" and marked(tab) == []
  expect bulletin(tab)[0] == "Meghavali district, 1 March 2027: Normal"

  tab.click("Undo")
  expect marked(tab) == ["Teak Depot", "Dry Tank", "Salt Road"] and weighted(tab)[0] == "11.6 mm"
}

test "an example's reading at a gauge that's off isn't counted, but is removed with the rest" {
  tab = open_with_town_at_20()
  tab.paste("Rain at Dry Tank", "0")
  expect notice(tab) == "2 example readings count in this result."
  tab.click("Salt Road is on")
  expect notice(tab) == "1 example reading counts in this result."
  expect bulletin(tab)[0] == "EXAMPLE: 1 reading here is invented."

  tab.click(remove)
  tab.click("Salt Road is on")
  expect tab.value("Rain at Salt Road") == "" and tab.value("Rain at Dry Tank") == "0"
  expect helpers.category(tab) == "Deficient" and weighted(tab)[0] == "13.4 mm"
  expect tab.is_visible("9 of 12 reporting")
}

test "changing a gauge doesn't make its reading hers, but pasting the same figure does" {
  tab = open_tab("/")
  tab.click("Mandi on the map")
  tab.type("Gauge's name", "Bazaar")
  tab.press("enter")
  tab.press_in("Bazaar on the map", "up")
  tab.click("Bazaar is on")
  tab.click("Bazaar is on")
  expect marked(tab).has("Bazaar")
  choose(tab, "A close call")
  expect not tab.is_visible("Replace them") and tab.value("Rain at Ghat Top") == "28.2"

  tab.paste("Rain at Bazaar", "41.0")
  choose(tab, "The lines are down")
  expect tab.is_visible("Replace them") and tab.value("Rain at Bazaar") == "41.0"
}

test "the example's very figures are hers if she typed them, even after a reload" {
  tab = open_tab("/")
  for gauge in first_sheet().gauges { tab.type("Rain at {gauge.name}", gauge.entry) }
  tab.reload()
  expect marked(tab) == [] and notice(tab) == "" and weighted(tab)[0] == "18.5 mm"
}

test "one key makes a reading hers though its text doesn't change, and the rows stay put" {
  tab = open_tab("/")
  before = tab.bounding_box(css(".readings")).height
  tab.press_in("Rain at Teak Depot", "enter")
  expect marked(tab).has("Dry Tank")
  tab.press("0")
  expect not marked(tab).has("Dry Tank") and tab.value("Rain at Dry Tank") == "0"
  expect tab.bounding_box(css(".readings")).height == before
}

test "an example day asks for an entry of hers that's flagged or switched off, but not for spaces" {
  (entry, is_asked) = each(("oops", true), ("5", true), ("  ", false))
  tab = open_tab("/")
  tab.type("Rain at Mandi", entry)
  if each(false, true) { tab.click("Mandi is on") }
  choose(tab, "A close call")
  expect tab.is_visible("Replace them") == is_asked
}

test "Ctrl+Z brings the example's readings back, though their button has gone" {
  tab = open_tab("/")
  tab.press_in(remove, "enter")
  expect tab.is_visible("0 of 12 reporting")
  tab.press("ctrl+z")
  expect marked(tab).size == 11
}
