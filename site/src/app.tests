import test_tabs { css, open_tab }
import ./helpers { area_inside }

with test_tabs

test "the drawn patches add up to the drawn district, and a silent gauge has none" {
  tab = open_tab("/")
  var covered = 0
  for id in 1..=12 {
    if id == 9 { continue }
    covered += area_inside(tab.attribute(css(".patch[data-gauge='{id}']"), "d") else "")
  }

  expect tab.count(css(".patch")) == 11
  expect covered == area_inside(tab.attribute(css(".border"), "d") else "")
}
