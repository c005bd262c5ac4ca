import test_tabs { BrowserTab, css, open_tab }
import ./helpers { category, drawn_area, enter_everywhere, weighted }

with test_tabs

fn tippings(tab: BrowserTab) -> List<Text> { tab.texts(css(".tipping")) }

fn panel(tab: BrowserTab) -> List<Text> { tab.texts(css(".silent-gauges :is(p, button, li)")) }

const none_reported = "No gauge has reported. Any one reading would set the category."

test "a silent gauge's tipping points are listed, and the land it would take is hatched" {
  tab = open_tab("/")
  expect tippings(tab) == ["At 28.3 mm, the district rises to Excess."]
  expect tab.texts(css(".silence li > span")) == [
    "Normal as now", "0.0 to 28.2 mm", "Excess", "28.3 to 73.9 mm", "Large excess",
    "74.0 mm or more",
  ]
  expect tab.is_visible("would speak for 15.7%") and drawn_area(tab, ".unheard") == 109499
}

test "entering the readings that it names does what it says" {
  tab = open_tab("/")
  for (entry, expected) in [
    ("0", "Normal"), ("28.2", "Normal"), ("28.3", "Excess"), ("73.9", "Excess"),
    ("74", "Large excess"),
  ] {
    tab.type("Rain at Ghat Top", entry)
    expect category(tab) == expected
  }

  expect tippings(tab) == [] and tab.count(css(".unheard")) == 0
}

test "a low reading can tip it too" {
  tab = open_tab("/")
  tab.click("Dry Tank is on")
  expect tippings(tab)[1]
    == "At 23.7 mm, the district falls to Normal. At 78.5 mm, the district rises to Large excess."
}

test "trying a reading leaves the day's figures alone" {
  tab = open_tab("/")
  expect tab.value("Try a reading at Ghat Top") == "28.3"
  tab.type("Try a reading at Ghat Top", "40")
  expect tab.texts(css(".outcome")) == ["40.0 mm would make the average 23.5 mm: Excess"]
  expect weighted(tab)[0] == "18.5 mm" and tab.value("Rain at Ghat Top") == ""
}

test "a reading that's tried says so if its rounded average is misleading" {
  tab = open_tab("/")
  tab.type("Try a reading at Ghat Top", "28.2")
  expect tab.texts(css(".outcome"))
    == ["28.2 mm would make the average 21.6 mm: Normal before rounding"]
}

test "choosing another silent gauge opens it, and hatches its land" {
  tab = open_tab("/")
  tab.click("Collectorate is on")
  expect drawn_area(tab, ".unheard") == 14397
  tab.click("What if Ghat Top reported")
  expect drawn_area(tab, ".unheard") == 109499 and tab.is_visible("Try a reading at Ghat Top")
}

test "it says when no reading matters, and when one would decide alone" {
  tab = open_tab("/")
  tab.type("Rain at Salt Road", "300")
  expect tippings(tab) == ["No reading up to 2000 mm would change the category."]
  enter_everywhere(tab, "")
  expect panel(tab) == [none_reported]
}

test "a blank morning has one short message, and both totals in sight" {
  tab = open_tab("/")
  tab.resize(1280, 800)
  tab.click("Next day")
  expect panel(tab) == [none_reported]
  for total in ["#week", "#season"] {
    box = tab.bounding_box(css(total))
    expect 0.0 <= box.y and box.y + box.height <= 800.0
  }

  tab.type("Rain at Collectorate", "20")
  expect panel(tab)[0] == "Each answer supposes that the others stay silent."
  expect tippings(tab).size == 11 and tippings(tab).all(it => it.contains("the district rises to"))
  expect tab.is_visible("Try a reading at Old Fort")
}

test "on a laptop, both totals are above the silent gauges, however many there are" {
  tab = open_tab("/")
  tab.click("Next day")
  for reporting in [0, 1, 12] {
    for id in 1..=reporting { tab.type(css("#reading-{id}"), "20") }
    for width in [1024, 1280, 1440] {
      tab.resize(width, 800)
      totals = tab.bounding_box(css(".standing"))
      expect totals.y + totals.height <= tab.bounding_box(css(".silent-gauges")).y
    }
  }
}

test "the slider's colors change where the category does" {
  tab = open_tab("/")
  expect tab.attribute("Try a reading at Ghat Top", "max") == "92.5"
  for (name, tenths) in [("normal", 283), ("excess", 457), ("large_excess", 186)] {
    expect tab.attribute(css(".bands [data-category='{name}']"), "style") == "flex-grow: {tenths};"
  }
}
