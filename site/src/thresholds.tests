import test_tabs { BrowserTab, css, open_tab, role }
import ./helpers { weighted }

with test_tabs

fn open_thresholds() -> BrowserTab {
  tab = open_tab("/")
  tab.click("Normal & thresholds")
  tab
}

test "a new normal changes the departure and the tipping point" {
  tab = open_thresholds()
  tab.type("Normal for the day", "21")
  tab.click("Save")
  expect weighted(tab) == ["18.5 mm", "−12.0% from normal"]
  expect tab.is_visible("against a normal of 21.0 mm")
  expect tab.has_text(css(".tipping"), "At 51.1 mm, the district rises to Excess.")
}

test "her own threshold decides the category" {
  tab = open_thresholds()
  tab.type("Excess threshold", "2.6")
  expect tab.texts(css("form small"))
    == ["28.8 mm or more", "18.468 mm or more", "14.4 mm or less", "7.2 mm or less"]
  tab.click("Save")
  expect helpers.category(tab) == "Excess" and tab.texts(css(".ruler b"))[2] == "+2.6%"

  tab.click("Normal & thresholds")
  tab.click("Use 20% and 60%")
  tab.click("Save")
  expect helpers.category(tab) == "Normal" and weighted(tab)[1] == "+2.6% from normal"
}

test "thresholds that cross are refused, and a dialog that's left changes nothing" {
  tab = open_thresholds()
  tab.type("Normal for the day", "5")
  tab.type("Deficient threshold", "70")
  tab.click("Save")
  expect tab.has_text(role(:alert), "Large deficient has to be further below normal")
  tab.press("escape")
  expect helpers.category(tab) == "Normal"
  tab.click("Normal & thresholds")
  expect tab.value("Normal for the day") == "18.0" and tab.value("Deficient threshold") == "20"
}

test "saving a threshold keeps a normal that another tab set meanwhile" {
  (first, second) = (open_thresholds(), open_thresholds())
  first.type("Excess threshold", "30")
  second.type("Normal for the day", "9")
  second.click("Save")
  expect first.value("Normal for the day") == "9.0" and first.value("Excess threshold") == "30"
  first.click("Save")
  expect second.texts(css(".against")) == ["against a normal of 9.0 mm"]
  expect second.texts(css(".ruler b"))[2] == "+30%"
}

test "a stray click beside the dialog doesn't throw away what's been typed" {
  tab = open_thresholds()
  tab.type("Normal for the day", "21")
  tab.point_at(css("dialog"), -60.0, 20.0)
  tab.pointer_down()
  tab.pointer_up()
  expect tab.is_visible("Save") and tab.value("Normal for the day") == "21"
}

test "a figure with two decimals is refused for that reason" {
  (field, typed) = each(
    ("Normal for the day", "18.25"),
    ("Large excess threshold", "59.95"),
    ("Excess threshold", "19.95"),
    ("Deficient threshold", "19.95"),
    ("Large deficient threshold", "59.95"),
  )
  tab = open_thresholds()
  tab.type(field, typed)
  tab.click("Save")
  expect tab.has_text(role(:alert), "one decimal at most")
}
