// The map under a finger. pin.tests has the mouse and the keys.
import test_tabs { BrowserTab, css, open_blank_tab, wait }
import ./helpers { category, middle, saved_record, weighted }

with test_tabs

const dry_tank = "Dry Tank on the map"

// The day is Deficient, and Dry Tank's reading was the last to be entered.
fn open_phone() -> BrowserTab {
  tab = open_blank_tab()
  tab.add_touch_screen()
  tab.resize(390, 800)
  tab.visit("/")
  helpers.fill(tab, List<Text>.filled(8, "30") + ["trace", "trace", "", "trace"])
  tab.type("Rain at Dry Tank", "trace")
  tab.scroll_by("Rain at Dry Tank", 0.0, -5000.0)

  // The paste's message goes.
  wait(10s)
  tab
}

fn scrolled(tab: BrowserTab) -> F64 { -tab.bounding_box(css("body")).y }

// A finger's place is given in the window, which doesn't move as the page scrolls.
fn put(tab: BrowserTab, at: (F64, F64), finger: Int = 1) {
  tab.finger_down(css("body"), at.0, at.1 + scrolled(tab), finger: finger)
}

fn slide(tab: BrowserTab, from: (F64, F64), dx: F64, dy: F64, finger: Int = 1) {
  tab.finger_move(css("body"), from.0 + dx, from.1 + dy + scrolled(tab), finger: finger)
}

fn swipe(tab: BrowserTab, from: (F64, F64), dx: F64, dy: F64) {
  put(tab, from)
  slide(tab, from, dx, dy)
  tab.finger_up()
}

test "a swipe from a pin scrolls the page, a pinch moves nothing, and a tapped pin can be dragged" {
  tab = open_phone()
  before = saved_record(tab)
  expect scrolled(tab) == 0.0
  swipe(tab, middle(tab, dry_tank), 0.0, -200.0)
  expect saved_record(tab) == before and scrolled(tab) > 150.0
  expect category(tab) == "Deficient" and weighted(tab)[0] == "11.9 mm"

  tab.tap(dry_tank)
  (x, y) = middle(tab, dry_tank)
  put(tab, (x, y))
  put(tab, (x - 80.0, y), finger: 2)
  slide(tab, (x, y), 30.0, 0.0)
  slide(tab, (x - 80.0, y), -30.0, 0.0, finger: 2)
  tab.finger_up()
  tab.finger_up(finger: 2)
  expect saved_record(tab) == before

  tab.tap(dry_tank)
  swipe(tab, middle(tab, dry_tank), -40.0, 30.0)
  expect helpers.is_near(middle(tab, dry_tank), (x - 40.0, y + 30.0))
  expect saved_record(tab) != before and tab.has_text(css(".toasts"), "Moved Dry Tank")
  tab.click("Undo")
  expect saved_record(tab) == before
}
