import test_tabs { css, open_tab }
import ./helpers { bulletin, category, shares, weighted }

with test_tabs

test "a faulty gauge stays off through a new day's list, and keeps its entry" {
  tab = open_tab("/")
  tab.click("Teak Depot is on")
  tab.click("Clear for a new day")
  tab.paste("Rain at Collectorate", "16\n".repeat(9) + "0\n16\n16\n")
  expect category(tab) == "Normal" and weighted(tab)[0] == "16.0 mm"
  expect tab.is_visible("11 of 12 reporting")
  expect tab.has_text(css(".toasts"), "Pasted into 12 gauges. 1 of them is switched off.")
  expect tab.value("Rain at Teak Depot") == "0" and shares(tab)[9] == "switched off"
  expect bulletin(tab).any(line => line.starts_with("Teak Depot: switched off. "))
  tab.click("Teak Depot is on")
  expect category(tab) == "Deficient" and weighted(tab)[0] == "13.3 mm"
}
