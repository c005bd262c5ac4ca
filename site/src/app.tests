import json
import test_tabs { css, open_blank_tab, open_tab, role }
import ./calendar
import ./examples
import ./helpers { drawn_area, gauge_rows, pins, shares }
import ./record { Record }

with test_tabs

test "each patch is drawn with its own area, and together they fill the district" {
  tab = open_tab("/")
  areas =
    [1, 2, 3, 4, 5, 6, 7, 8, 10, 11, 12].map(id => drawn_area(tab, ".patch[data-gauge='{id}']"))
  expected = [14397, 51212, 36499, 30616, 25403, 37824, 46329, 35187, 178465, 91570, 147839]
  expect areas == expected
  expect tab.count(css(".patch")) == 11 and areas.sum() == drawn_area(tab, ".border")
}

test "the shares total 100.0%, where rounding each alone would give 100.2%" {
  tab = open_tab("/")
  expect shares(tab).join(" ") == "2.1% 7.4% 5.2% 4.4% 3.6% 5.4% 6.7% 5.0% silent 25.7% 13.2% 21.3%"
  expect tab.texts(css(".total span")) == ["11 of 12 reporting", "Total 100.0%"]

  // A share's bar is measured against the largest.
  expect tab.attribute(css("tbody tr:nth-of-type(2) .track i"), "style") == "width: 28.8%;"
}

test "the map shows each reading, and colors its patch to match" {
  tab = open_tab("/")
  expect pins(tab).join(" ") == "64.2 48.5 41.0 37.6 33.4 29.8 26.0 31.5 ? 6.4 0.0 9.2"
  expect tab.attribute(css(".patch[data-gauge='1']"), "data-shade") == "heavy"
  expect tab.attribute(css(".patch[data-gauge='11']"), "data-shade") == "dry"
}

test "a gauge that reports takes its patch back" {
  tab = open_tab("/")
  tab.type("Rain at Ghat Top", "40")
  expect drawn_area(tab, ".patch[data-gauge='9']") == 109499
  expect drawn_area(tab, ".highlight") == 109499
  expect shares(tab)[8..] == ["15.7%", "16.6%", "13.2%", "14.9%"]
}

test "a gauge that's switched off gives up its land, and keeps its entry" {
  tab = open_tab("/")
  before = shares(tab)
  tab.click("Dry Tank is on")
  expect shares(tab)[9..] == ["30.3%", "switched off", "21.3%"]
    and tab.value("Rain at Dry Tank") == "0"
  tab.click("Dry Tank is on")
  expect shares(tab) == before
}

test "a mistyped reading is pointed out and left out, until it's mended" {
  tab = open_tab("/")
  tab.type("Rain at Mandi", "4100")
  expect shares(tab)[2] == "not a reading" and tab.has_text(role(:alert), "from 0 to 2000 mm")
  expect tab.count(css(".patch")) == 10
  tab.type("Rain at Mandi", "41")
  expect shares(tab)[2] == "5.2%" and tab.count(css(".problem")) == 0
}

test "Enter and the arrows go from one reading to the next" {
  tab = open_tab("/")
  tab.press_in("Rain at Collectorate", "up")
  tab.press("enter")
  tab.press("down")
  expect tab.is_focused("Rain at Mandi")
  tab.press("up")
  expect tab.is_focused("Rain at Old Fort")
}

test "a reading that's typed after Enter replaces the one that was there" {
  tab = open_tab("/")
  tab.type("Rain at Mandi", "12")
  tab.press_in("Rain at Old Fort", "enter")
  tab.press("5")
  expect tab.value("Rain at Mandi") == "5"
}

test "by whichever keys she goes through the readings, each holds just what she types there" {
  (start, step, keys) = each(
    (1, 1, "enter"),
    (1, 1, "down"),
    (1, 1, "tab tab"),
    (12, -1, "up"),
    (12, -1, "shift+tab shift+tab"),
  )
  tab = open_tab("/")
  tab.focus(css("#reading-{start}"))
  for count in 1..=9 {
    for key in keys.words() { tab.press(key) }
    tab.press("{count}")
    expect tab.value(css("#reading-{start + step * count}")) == "{count}"
  }
}

test "the page fits a phone, a tablet and a laptop" {
  tab = open_tab("/")
  tab.type("Rain at Mandi", "oops")
  for width in [360, 768, 1280] {
    tab.resize(width, 800)
    expect not tab.overflows_horizontally(css("html"))
    expect tab.bounding_box("Mandi is on").x + 32.0 <= F64(width) - 8.0
  }
}

test "a run of random steps doesn't break the page" {
  set_time_limit(120s)
  open_tab("/").run_random_steps(100)
}

test "on a laptop, the readings begin high on the page" {
  (width, lowest) = each((1024, 601.0), (1280, 246.0), (1440, 246.0))
  tab = open_tab("/")
  tab.resize(width, 800)
  tab.type("Date", "2027-09-30")
  helpers.choose(tab, "A storm over the town")
  expect tab.bounding_box("Rain at Collectorate").y <= lowest
}

test "the morning in README.md goes as it says" {
  tab = open_tab("/")
  tab.paste("Rain at Collectorate", "30\n".repeat(8) + "\n4\ntrace\n9\n")
  expect helpers.category(tab) == "Normal" and tab.is_visible("11 of 12 reporting")
  expect helpers.weighted(tab) == ["14.9 mm", "−17.2% from normal"]
  expect helpers.simple(tab)[0] == "23.0 mm"
  lines = helpers.bulletin(tab)
  expect not lines.any(line => line.starts_with("EXAMPLE"))
  expect lines.last()
    == "Ghat Top: silent. At 3.2 mm, the district falls to Deficient. At 49.1 mm, the district rises to Excess."
}

test "a whole leap year of 24 gauges opens, takes a reading and goes through a file" {
  set_time_limit(120s)
  var sheet = examples.first_sheet()
  for n in 0..12 {
    _ = sheet.add("New {n}", district.Spot { x: 200 + 30 * n, y: 520 })
  }

  var year = Record(helpers.today, examples.first_sheet())
  for offset in 0..366 {
    for id in 1..=24 { sheet.enter(id, "{offset % 3 * 18}") }
    year.put(calendar.step(helpers.today, offset) else never, sheet)
  }

  year.season_start = calendar.SeasonStart { day: 1, month: 3 }
  tab = open_blank_tab()
  tab.store(:local, "record", json.encode(year))
  tab.visit("/")
  helpers.fill(tab, List<Text>.filled(24, "12"))
  tab.type("Date", "2028-02-29")
  expect helpers.season(tab)
    == "6600.0 mm Normal | +0.2% from a normal of 6588.0 mm, over 366 of 366 days"
  expect gauge_rows(tab).size == 24
  expect gauge_rows(tab)[23] == "New 11 366 of 366 days 6600.0 6588.0 +0.2% Normal"
  expect helpers.filed_record(tab) == helpers.saved_record(tab)
}
