// The map under a finger. pin.tests has the mouse and the keys.
import test_tabs { BrowserTab, css, open_blank_tab, open_tab, wait }
import ./helpers { category, is_near, middle, pull, saved_record, shares, weighted }

with test_tabs

const dry_tank = "Dry Tank on the map"

// The day is Deficient, and Dry Tank's reading was the last to be entered.
fn open_phone() -> BrowserTab {
  tab = open_blank_tab()
  tab.add_touch_screen()
  tab.resize(390, 800)
  tab.visit("/")
  helpers.fill(tab, List<Text>.filled(8, "30") + ["trace", "trace", "", "trace"])
  tab.type("Rain at Dry Tank", "trace")
  tab.scroll_by("Rain at Dry Tank", 0.0, -5000.0)

  // The paste's message goes.
  wait(10s)
  tab
}

fn scrolled(tab: BrowserTab) -> F64 { -tab.bounding_box(css("body")).y }

// A finger's place is given in the window, which doesn't move as the page scrolls.
fn put(tab: BrowserTab, at: (F64, F64), finger: Int = 1) {
  tab.finger_down(css("body"), at.0, at.1 + scrolled(tab), finger: finger)
}

fn slide(tab: BrowserTab, from: (F64, F64), dx: F64, dy: F64, finger: Int = 1) {
  tab.finger_move(css("body"), from.0 + dx, from.1 + dy + scrolled(tab), finger: finger)
}

fn swipe(tab: BrowserTab, from: (F64, F64), dx: F64, dy: F64) {
  put(tab, from)
  slide(tab, from, dx, dy)
  tab.finger_up()
}

test "a swipe from a pin scrolls the page, a pinch moves nothing, and a tapped pin can be dragged" {
  tab = open_phone()
  before = saved_record(tab)
  expect scrolled(tab) == 0.0
  swipe(tab, middle(tab, dry_tank), 0.0, -200.0)
  expect saved_record(tab) == before and scrolled(tab) > 150.0
  expect category(tab) == "Deficient" and weighted(tab)[0] == "11.9 mm"

  tab.tap(dry_tank)
  (x, y) = middle(tab, dry_tank)
  put(tab, (x, y))
  put(tab, (x - 80.0, y), finger: 2)
  slide(tab, (x, y), 30.0, 0.0)
  slide(tab, (x - 80.0, y), -30.0, 0.0, finger: 2)
  tab.finger_up()
  tab.finger_up(finger: 2)
  expect saved_record(tab) == before

  // With no time between them, the map would take her two taps for a double one, and zoom.
  wait(1s)
  tab.tap(dry_tank)
  swipe(tab, middle(tab, dry_tank), -40.0, 30.0)
  expect is_near(middle(tab, dry_tank), (x - 40.0, y + 30.0))
  expect saved_record(tab) != before and tab.has_text(css(".toasts"), "Moved Dry Tank")
  tab.click("Undo")
  expect saved_record(tab) == before
}

type Gesture = up | sideways | pinch | pinch_from_beside

fn perform(tab: BrowserTab, gesture: Gesture, at: (F64, F64)) {
  beside = (at.0 - 70.0, at.1)
  match gesture {
    :up => {
      put(tab, at)
      slide(tab, at, 0.0, -60.0)

      // Chromium scrolls to where it expects a finger to be, so a level end is steadier.
      slide(tab, at, 8.0, -60.0)
      tab.finger_up()
    }
    :sideways => swipe(tab, at, -60.0, 0.0)
    :pinch | :pinch_from_beside => {
      put(tab, if gesture == :pinch { at } else { beside })
      put(tab, if gesture == :pinch { beside } else { at }, finger: 2)
      (on_pin, other) = if gesture == :pinch { (1, 2) } else { (2, 1) }
      slide(tab, at, 30.0, 0.0, finger: on_pin)
      slide(tab, beside, -30.0, 0.0, finger: other)
      tab.finger_up()
      tab.finger_up(finger: 2)
    }
  }

  wait(1s)
}

test "from a pin that she hasn't tapped, any gesture does what it does on the bare map" {
  set_time_limit(120s)
  (gesture, is_zoomed) = (each(Gesture.all), each(false, true))
  tab = open_phone()
  before = saved_record(tab)
  var widths = List<F64>(), shifts = List<(F64, F64)>()
  for below_pin in [0.0, 45.0] {
    tab.reload()
    tab.scroll_by(css(".verdict"), 0.0, -5000.0)
    tab.scroll_by(css(".verdict"), 0.0, 200.0)
    if is_zoomed { tab.click("Zoom in") }
    wait(1s)
    (x, y) = middle(tab, "Old Fort on the map")
    start = tab.bounding_box(css("#map"))
    perform(tab, gesture, (x, y - below_pin))
    end = tab.bounding_box(css("#map"))
    widths.push(end.width)

    // A pinch zooms about the fingers, so what's compared is the land that they began on.
    grown = end.width / start.width
    shifts.push(
      (
        end.x + (x - start.x) * grown - x,
        end.y + (y - below_pin - start.y) * grown - (y - below_pin),
      )
    )
    expect saved_record(tab) == before and tab.count(css(".pin.ready")) == 0
  }

  expect (widths[0] - widths[1]).abs() < 2.0 and is_near(shifts[0], shifts[1])
  expect is_near(shifts[0], (0.0, 0.0)) == (gesture == :sideways and not is_zoomed)
}

type Approach =
  | enter_reading
  | click
  | press_enter
  | tap
  | tap_twice
  | tap_another
  | touch_map
  | touch_page
  | change_days
  | drag
  | drag_a_little

test "whatever she did last, a swipe moves a gauge exactly when she has just tapped its pin" {
  set_time_limit(120s)
  approach = each(Approach.all)
  tab = open_phone()
  if approach is not (:enter_reading | :click | :press_enter) { tab.tap(dry_tank) }
  (x, y) = middle(tab, dry_tank)
  match approach {
    :enter_reading | :tap => {}
    :click => tab.click(dry_tank)
    :press_enter => {
      swipe(tab, (x, y), -60.0, 0.0)
      tab.press_in(dry_tank, "enter")
    }
    :tap_twice => tab.tap(dry_tank)
    :tap_another => tab.tap("Teak Depot on the map")
    :touch_map => swipe(tab, (x - 70.0, y), -60.0, 0.0)
    :touch_page => tab.tap(css(".category"))
    :change_days => for button in ["Next day", "Previous day"] { tab.press_in(button, "enter") }
    :drag => swipe(tab, (x, y), -40.0, 0.0)
    :drag_a_little => swipe(tab, (x, y), -8.0, 0.0)
  }

  wait(10s)
  (before, is_ready) = (saved_record(tab), approach is :tap | :tap_twice)
  expect tab.count(css("#pin-11.ready")) == if is_ready { 1 } else { 0 }
  swipe(tab, middle(tab, dry_tank), 0.0, -60.0)
  expect (saved_record(tab) != before) == is_ready and (scrolled(tab) == 0.0) == is_ready
  expect tab.has_text(css("body"), "Moved Dry Tank") == is_ready
}

test "a second finger abandons a drag, wherever it lands and whichever lifts first" {
  set_time_limit(120s)
  (place, lifts_first) = (each("pin", "other pin", "map", "page"), each(1, 2))
  tab = open_phone()
  tab.tap(dry_tank)
  (before, (x, y)) = (saved_record(tab), middle(tab, dry_tank))
  put(tab, (x, y))
  slide(tab, (x, y), -40.0, 0.0)
  expect is_near(middle(tab, dry_tank), (x - 40.0, y))
  second = match place {
    "pin" => (x - 35.0, y)
    "other pin" => middle(tab, "Teak Depot on the map")
    "map" => (x - 110.0, y)
    else => middle(tab, css(".category"))
  }

  put(tab, second, finger: 2)
  slide(tab, (x, y), -20.0, 0.0)
  slide(tab, second, -20.0, 0.0, finger: 2)
  tab.finger_up(finger: lifts_first)
  tab.finger_up(finger: 3 - lifts_first)
  expect saved_record(tab) == before and weighted(tab)[0] == "11.9 mm"
  expect tab.count(css(".pin.ready")) == 0
}

test "the hint tells a finger what to do, and a mouse's drag needs no tap and gets no message" {
  tab = open_phone()
  tab.reload()
  expect tab.has_text(css(".inspector"), "With a finger, tap it first")
  before = saved_record(tab)
  tab.drag(dry_tank, css(".patch[data-gauge='10']"))
  expect saved_record(tab) != before and not tab.has_text(css("body"), "Moved")
}

test "a touch that the browser takes away leaves the gauge where it was" {
  tab = open_blank_tab()
  tab.add_touch_screen()
  tab.visit("/")
  tab.tap(dry_tank)
  (before, (x, y)) = (shares(tab), middle(tab, dry_tank))
  tab.finger_down(css("body"), x, y)
  tab.finger_move(css("body"), x - 50.0, y + 50.0)
  expect shares(tab) != before
  tab.cancel_touch()
  expect shares(tab) == before
}

test "a second finger on another gauge moves neither" {
  tab = open_tab("/")
  tab.tap(dry_tank)
  ((x, y), other) = (middle(tab, dry_tank), middle(tab, "Salt Road on the map"))
  tab.finger_down(css("body"), x, y)
  tab.finger_move(css("body"), x - 40.0, y)
  tab.finger_down(css("body"), other.0, other.1, finger: 2)
  tab.finger_move(css("body"), other.0 + 40.0, other.1, finger: 2)
  tab.finger_up()
  tab.finger_up(finger: 2)
  expect is_near(middle(tab, dry_tank), (x, y)) and tab.is_disabled("Undo")
}

type Interruption = second_tap | second_drag | longer_drag | undo | removal_elsewhere

test "whatever interrupts a drag, its gauge goes back, and what shows is saved" {
  set_time_limit(120s)
  (interruption, added) = (each(Interruption.all), "Gauge 13 on the map")
  tab = open_tab("/")
  tab.type("Rain at Ghat Top", "40")
  without = tab.stored(:local, "record")
  tab.click("Add a gauge")
  tab.tap(added)
  ((x, y), other) = (middle(tab, added), middle(tab, "Salt Road on the map"))
  tab.finger_down(css("body"), x, y)
  tab.finger_move(css("body"), x + 40.0, y)
  expect is_near(middle(tab, added), (x + 40.0, y))
  match interruption {
    :undo => tab.press("ctrl+z")
    :removal_elsewhere => tab.store(:local, "record", without)
    else => tab.finger_down(css("body"), other.0, other.1, finger: 2)
  }

  if interruption is :second_drag | :longer_drag {
    tab.finger_move(css("body"), other.0 + 40.0, other.1, finger: 2)
  }

  if interruption is :second_tap | :second_drag { tab.finger_up(finger: 2) }
  tab.finger_up()
  if interruption == :longer_drag { tab.finger_up(finger: 2) }
  if interruption is :undo | :removal_elsewhere { tab.click("Add a gauge") }
  expect is_near(middle(tab, added), (x, y))

  // Nothing is left holding on, so the next drag works.
  start = middle(tab, dry_tank)
  pull(tab, dry_tank, 0.0, 30.0)
  tab.pointer_up()
  shown = shares(tab)
  tab.reload()
  expect shares(tab) == shown and is_near(middle(tab, dry_tank), (start.0, start.1 + 30.0))
}

test "a name that's being typed is kept when a finger drags another gauge" {
  tab = open_tab("/")
  tab.click("Mandi on the map")
  tab.type("Gauge's name", "Bazaar")
  tab.tap(dry_tank)
  (x, y) = middle(tab, dry_tank)
  tab.finger_down(css("body"), x, y)
  tab.finger_move(css("body"), x - 50.0, y + 50.0)
  tab.finger_up()
  expect tab.value("Rain at Bazaar") == "41.0" and tab.value("Gauge's name") == "Dry Tank"
}
