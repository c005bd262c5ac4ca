import test_tabs { css, open_tab }
import ./helpers { bulletin, category, pins, shares, simple, weighted }

with test_tabs

test "a faulty gauge stays off through a new day's list, and keeps its entry" {
  tab = open_tab("/")
  tab.click("Teak Depot is on")
  tab.click("Clear this day")
  tab.paste("Rain at Collectorate", "16\n".repeat(9) + "0\n16\n16\n")
  expect category(tab) == "Normal" and weighted(tab)[0] == "16.0 mm"
  expect tab.is_visible("11 of 12 reporting")
  expect tab.has_text(css(".toasts"), "Pasted into 12 gauges. 1 of them is switched off.")
  expect tab.value("Rain at Teak Depot") == "0" and shares(tab)[9] == "switched off"
  expect bulletin(tab).any(line => line.starts_with("Teak Depot: switched off. "))
  tab.click("Teak Depot is on")
  expect category(tab) == "Deficient" and weighted(tab)[0] == "13.3 mm"
}

test "a gauge with a trace keeps its land, and doesn't take the town's rain" {
  tab = open_tab("/")
  tab.click("Clear this day")
  entries = List.filled(8, "30") + ["trace", "TR", " t ", "Trace"]
  if each(false, true) {
    tab.paste("Rain at Collectorate", entries.join("\n"))
  } else {
    for i, entry in entries { tab.type(css("#reading-{i + 1}"), entry) }
  }

  expect category(tab) == "Deficient" and weighted(tab) == ["11.9 mm", "−34.0% from normal"]
  expect simple(tab)[0] == "20.0 mm" and tab.is_visible("12 of 12 reporting")
  expect tab.count(css(".problem, [aria-invalid=true]")) == 0
  expect pins(tab)[7..] == ["30.0", "trace", "trace", "trace", "trace"]
  expect bulletin(tab).has("Ghat Top: trace, on 15.7% of the land")
  expect tab.attribute(css("#by-area .column", text: "Ghat Top"), "data-tip")
    == "Ghat Top: trace, on 15.7% of the land"
  expect tab.has_text(css(".readings header"), "trace")
}

test "a day with only a trace is No rain, and another word is still flagged" {
  tab = open_tab("/")
  tab.click("Clear this day")
  tab.type("Rain at Mandi", "TR")
  tab.type("Rain at Salt Road", "nil")
  expect category(tab) == "No rain" and weighted(tab)[0] == "0.0 mm"
  expect tab.is_visible("1 of 12 reporting")
  expect shares(tab)[2] == "100.0%" and shares(tab)[11] == "not a reading"
  expect tab.count(css(".problem, [aria-invalid=true]")) == 2
}

test "a trace at a gauge that's off isn't a report" {
  tab = open_tab("/")
  tab.click("Mandi is on")
  tab.type("Rain at Mandi", "T")
  expect pins(tab)[2] == "?" and tab.is_visible("10 of 12 reporting")
}
