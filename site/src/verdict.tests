import test_tabs { css, open_tab }
import ./helpers { enter_everywhere, simple, weighted }

with test_tabs

test "a storm over the town sways the simple average, and not the weighted one" {
  tab = open_tab("/")
  expect helpers.category(tab) == "Normal"
  expect weighted(tab) == ["18.5 mm", "+2.6% from normal"]
  expect simple(tab) == ["29.8 mm", "+65.5% from normal", "would say Large excess"]
}

test "the ruler marks both averages among the thresholds" {
  tab = open_tab("/")
  expect tab.texts(css(".ruler b")) == ["−60%", "−20%", "+20%", "+60%"]
  expect tab.attribute(css(".marker.weighted"), "style") == "left: 51.3%;"
  expect tab.attribute(css(".marker.simple"), "style") == "left: 81.1%;"
}

test "a reading that's erased isn't taken as zero" {
  tab = open_tab("/")
  tab.type("Rain at Dry Tank", "")
  expect helpers.category(tab) == "Excess" and weighted(tab) == ["22.3 mm", "+24.1% from normal"]
  expect simple(tab)[0] == "32.8 mm"
}

test "the category follows the unrounded average, and the page says when that's surprising" {
  tab = open_tab("/")
  expect tab.count(css(".close-call")) == 0

  // Excess begins at 21.6 mm, and this gives 21.597.
  tab.type("Rain at Ghat Top", "28.2")
  expect weighted(tab) == ["21.6 mm", "+20.0% from normal"] and helpers.category(tab) == "Normal"
  expect tab.has_text(css(".close-call"), "suggest Excess, but the unrounded average is Normal")
  tab.type("Rain at Ghat Top", "28.3")
  expect helpers.category(tab) == "Excess" and tab.count(css(".close-call")) == 0
}

test "the simple average says so too, if its rounded figures are misleading" {
  // The twelve readings add up to 345.5 mm, and Large excess begins at 12 times 28.8, or 345.6.
  tab = open_tab("/")
  tab.type("Rain at Ghat Top", "17.9")
  expect simple(tab) == ["28.8 mm", "+60.0% from normal", "would say Excess before rounding"]
  tab.type("Rain at Ghat Top", "18")
  expect simple(tab) == ["28.8 mm", "+60.0% from normal", "would say Large excess"]
}

test "a dry day and a day with no readings are told apart" {
  tab = open_tab("/")
  enter_everywhere(tab, "0")
  expect helpers.category(tab) == "No rain" and weighted(tab) == ["0.0 mm", "−100.0% from normal"]
  enter_everywhere(tab, "")
  expect helpers.category(tab) == "" and weighted(tab) == [] and tab.count(css(".patch")) == 0
  expect tab.has_text(css(".verdict"), "No gauge has reported")
}
