import test_tabs { css, open_tab }
import ./helpers { category, pins, weighted }

with test_tabs

test "a reading is undone whole, and not a digit at a time" {
  tab = open_tab("/")
  tab.type("Rain at Ghat Top", "40.0")
  tab.type("Rain at Mandi", "123")
  tab.click("Undo")
  expect tab.value("Rain at Mandi") == "41.0" and weighted(tab)[0] == "23.5 mm"
  tab.press("ctrl+z")
  expect tab.value("Rain at Ghat Top") == "" and tab.is_disabled("Undo")
  tab.press("ctrl+shift+z")
  expect tab.value("Rain at Ghat Top") == "40.0"
}

test "Ctrl+Z after a paste takes back the paste, and not a digit of some other reading" {
  tab = open_tab("/")
  tab.type("Rain at Salt Road", "55")
  tab.paste("Rain at Collectorate", "1\n2")
  tab.press("ctrl+z")
  expect tab.value("Rain at Salt Road") == "55" and tab.value("Rain at Collectorate") == "64.2"
}

test "wherever the focus is, the keys undo and redo a whole step, or leave the readings alone" {
  step = each("type", "paste", "clear")
  place = each("Rain at Mandi", "Rain at Salt Road", "Mandi is on", "Gauge's name")
  tab = open_tab("/")
  tab.type("Rain at Salt Road", "55")
  before = pins(tab)
  match step {
    "type" => tab.type("Rain at Mandi", "123")
    "paste" => tab.paste("Rain at Mandi", "1\n2")
    else => tab.click("Clear this day")
  }

  after = pins(tab)
  tab.press_in(place, "ctrl+z")

  // In the name's field, the keys are for the name.
  expect pins(tab) == if place == "Gauge's name" { after } else { before }
  tab.press("ctrl+shift+z")
  expect pins(tab) == after
}

test "going back to a field is a new step" {
  tab = open_tab("/")
  tab.type("Rain at Mandi", "12")
  tab.press("enter")
  tab.type("Rain at Mandi", "34")
  tab.click("Undo")
  expect tab.value("Rain at Mandi") == "12"
}

test "a day that's cleared is silent and not dry, and can be undone" {
  tab = open_tab("/")
  tab.click("Mandi is on")
  tab.click("Clear this day")
  expect not tab.is_checked("Mandi is on")
  expect category(tab) == "" and tab.is_visible("0 of 12 reporting")
  expect tab.is_focused("Rain at Collectorate")
  tab.click("Undo")
  tab.click("Undo")
  expect weighted(tab)[0] == "18.5 mm"
}
