import test_tabs { BrowserTab, css, open_tab }
import ./helpers { shares, weighted }

with test_tabs

test "a selected gauge shows its area" {
  tab = open_tab("/")
  tab.click("Dry Tank on the map")
  expect tab.is_visible("speaks for 228.9 km²")
  tab.focus("Rain at Ghat Top")
  expect tab.is_visible("is silent, and has no patch")
}

test "a gauge can be renamed, but not to nothing or to another's name" {
  tab = open_tab("/")
  tab.click("Dry Tank on the map")
  for (name, warning) in [(" ", "1 to 20 characters"), ("mandi", "Another gauge has that name")] {
    tab.type("Gauge's name", name)
    tab.press("enter")
    expect tab.has_text(css(".toasts"), warning) and tab.value("Gauge's name") == "Dry Tank"
  }

  tab.type("Gauge's name", "Pump House")
  tab.click("Mandi on the map")
  expect tab.value("Rain at Pump House") == "0" and tab.value("Gauge's name") == "Mandi"
  tab.type("Gauge's name", "Bazaar")
  tab.tap("Barrage on the map")
  expect tab.value("Rain at Bazaar") == "41.0"
}

test "a removed gauge's land is shared out, and Undo brings it back" {
  tab = open_tab("/")
  tab.click("Dry Tank on the map")
  tab.click("Remove Dry Tank")
  expect weighted(tab)[0] == "22.3 mm" and shares(tab)[8..] == ["silent", "30.3%", "21.3%"]
  tab.click("Undo")
  expect weighted(tab)[0] == "18.5 mm"
}

test "a new gauge is silent until it has a reading" {
  tab = open_tab("/")
  tab.click("Add a gauge")
  expect tab.is_focused("Rain at Gauge 13") and weighted(tab)[0] == "18.5 mm"
  tab.type("Rain at Gauge 13", "5")
  expect tab.texts(css(".total span")) == ["12 of 13 reporting", "Total 100.0%"]
}

test "there's a most and a fewest gauges" {
  tab = open_tab("/")
  for _ in 0..12 { tab.click("Add a gauge") }
  expect tab.is_disabled("Add a gauge") and tab.count(css(".pin")) == 24
  for id in 2..=24 {
    tab.focus(css("#reading-{id}"))
    tab.click(css(".inspector button"))
  }

  tab.focus("Rain at Collectorate")
  expect tab.is_disabled("Remove Collectorate") and shares(tab) == ["100.0%"]
}

fn tab_to(tab: BrowserTab, target: Str) {
  for _ in 0..80 {
    if tab.is_focused(target) { return }
    tab.press("tab")
  }

  panic("Tab never reaches {target}")
}

test "a gauge that's chosen with Enter is still chosen when Tab reaches its name" {
  tab = open_tab("/")
  tab.press_in("Mandi on the map", "enter")
  tab_to(tab, "Gauge's name")
  expect tab.value("Gauge's name") == "Mandi"
}

test "any gauge can be renamed and removed with nothing but keys" {
  set_time_limit(120s)
  id = each(1..=12)
  tab = open_tab("/")
  var names = tab.texts(css(".name"))
  tab.focus("Add a gauge")
  tab_to(tab, css("#pin-{id}"))
  tab.press("space")
  tab_to(tab, "Gauge's name")
  tab.press("x")
  tab.press("tab")
  names[id - 1] = "x"
  expect tab.texts(css(".name")) == names
  tab.press("enter")
  expect tab.texts(css(".name")) == names.filter(name => name != "x")
}
