// The map under the mouse and the keys. fingers.tests has touch.
import test_tabs { css, open_tab }
import ./district { Spot }
import ./helpers { drawn_area, is_near, middle, pull, shares, weighted }

with test_tabs

const dry_tank = "Dry Tank on the map"

test "the arrow keys move a gauge, and a run of them is undone at once" {
  tab = open_tab("/")
  for _ in 0..10 { tab.press_in(dry_tank, "down") }
  expect drawn_area(tab, ".patch[data-gauge='11']") == 98813
  expect weighted(tab) == ["17.5 mm", "−2.6% from normal"]
  tab.click("Undo")
  expect weighted(tab)[0] == "18.5 mm" and tab.is_disabled("Undo")
}

test "a dragged gauge follows the pointer, and the patches follow the gauge" {
  tab = open_tab("/")
  (before, (x, y)) = (shares(tab), middle(tab, dry_tank))
  pull(tab, dry_tank, -60.0, 40.0)
  expect is_near(middle(tab, dry_tank), (x - 60.0, y + 40.0)) and shares(tab) != before
  expect tab.value("Gauge's name") == "Dry Tank"
  tab.pointer_up()
  tab.reload()
  expect is_near(middle(tab, dry_tank), (x - 60.0, y + 40.0))
}

test "a gauge follows the pointer on a zoomed map too, which stays still" {
  tab = open_tab("/")
  tab.click("Zoom in")
  test_tabs.wait(1s)
  ((x, y), other) = (middle(tab, "Old Fort on the map"), middle(tab, "Airstrip on the map"))
  pull(tab, "Old Fort on the map", -20.0, -70.0)
  tab.pointer_up()
  expect is_near(middle(tab, "Old Fort on the map"), (x - 20.0, y - 70.0))
  expect is_near(middle(tab, "Airstrip on the map"), other)
}

test "Escape abandons a drag, and a shaky click isn't one" {
  tab = open_tab("/")
  before = shares(tab)
  pull(tab, dry_tank, -60.0, 40.0)
  tab.press("escape")
  tab.point_at(css("#map"), 200.0, 200.0)
  tab.pointer_up()
  pull(tab, dry_tank, 2.0, 1.0)
  tab.pointer_up()
  expect shares(tab) == before and tab.is_disabled("Undo")
}

test "a gauge stops at the border, and short of another gauge" {
  tab = open_tab("/")
  (x, y) = middle(tab, dry_tank)
  pull(tab, dry_tank, 300.0, 0.0)
  tab.pointer_up()
  expect x + 40.0 < middle(tab, dry_tank).0 < x + 70.0 and (middle(tab, dry_tank).1 - y).abs() < 1.0

  for _ in 0..12 { tab.press_in("Old Fort on the map", "right") }
  expect tab.has_text(css(".toasts"), "a kilometer apart")
}

test "with Shift, an arrow moves a gauge by one plot" {
  tab = open_tab("/")
  tab.press_in(dry_tank, "shift+down")
  expect helpers.saved_record(tab).days[0].gauges[10].spot == Spot { x: 750, y: 385 }
  expect tab.value("Gauge's name") == "Dry Tank"
}

test "a drag is forgotten if its gauge goes" {
  tab = open_tab("/")
  tab.click("Add a gauge")
  start = middle(tab, "Gauge 13 on the map")
  pull(tab, "Gauge 13 on the map", 40.0, 10.0)
  tab.press("ctrl+z")
  tab.pointer_up()
  tab.click("Add a gauge")
  expect is_near(middle(tab, "Gauge 13 on the map"), start)
}

test "a drag doesn't follow Undo to another day" {
  tab = open_tab("/")
  tab.click("Previous day")
  tab.type("Rain at Mandi", "12")
  tab.click("Today")
  (x, y) = middle(tab, dry_tank)
  pull(tab, dry_tank, -60.0, 40.0)
  tab.press("ctrl+z")
  tab.point_at(css("body"), x - 70.0, y + 40.0)
  tab.pointer_up()
  expect tab.value("Date") == "2027-02-28" and is_near(middle(tab, dry_tank), (x, y))
  expect tab.is_disabled("Undo")
}
