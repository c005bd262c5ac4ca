import test_tabs { BrowserTab, css, open_tab }
import ./helpers { choose, go_to_june, open_june }

with test_tabs

fn path(tab: BrowserTab, selector: Str) -> Text { tab.attribute(css(selector), "d") else "" }

test "the charts draw the days that count, and leave a gap where a dry day has a mark" {
  tab = open_june()
  if each(false, true) {
    go_to_june(tab, 3)
    choose(tab, "A storm over the town")
    go_to_june(tab, 4)
  }

  // The days have 11.876 mm, 20 mm, nothing that counts, and 0 mm. Their normals add up to 46 mm.
  for chart in ["#daily", "#running"] {
    expect path(tab, "{chart} .counted") == "M0 0h1v100h-1ZM1 0h1v100h-1ZM3 0h1v100h-1Z"
    expect tab.attribute(css("{chart} svg"), "viewBox") == "0 0 4 100"
  }

  expect path(tab, "path.wet") == "M0.1 100v-59.4h.8V100ZM1.1 100v-100.0h.8V100Z"
  expect path(tab, "path.dry") == "M3.1 100v-4.0h.8V100Z"
  expect path(tab, "path.fallen") == "M0 100.0L1 74.2L2 30.7M3 30.7L4 30.7"
  expect path(tab, "path.expected") == "M0 100.0L1 60.9L2 21.7M3 21.7L4 0.0"
  expect tab.texts(css("#running li")) == ["Rain, 31.9 mm", "Normal, 46.0 mm", "Left out"]
  expect tab.texts(css("#daily .axis span")) == ["1 June 2026", "4 June 2026"]
}

test "there are no charts until a day counts, and a dry one is enough" {
  tab = open_tab("/")
  expect tab.count(css("#daily, #running")) == 0
  go_to_june(tab, 1)
  tab.type("Rain at Mandi", "0")
  expect path(tab, "path.wet") == "" and path(tab, "path.fallen") == "M0 100.0L1 100.0"
}
