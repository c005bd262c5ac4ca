import test_tabs { css, open_tab, role }
import ./helpers { go_to_june, june_season, open_june, season, start_season, week }

with test_tabs

test "a later start changes the season and not the week, is saved, and can be undone" {
  tab = open_june()
  start_season(tab, 2, "June")
  shorter = "20.0 mm Deficient | −28.6% from a normal of 28.0 mm, over 2 of 3 days"
  expect season(tab) == shorter and week(tab) == june_season.replace("4 days", "7 days")
  tab.click("Undo")
  expect season(tab) == june_season
  tab.click("Redo")
  tab.reload()
  go_to_june(tab, 4)
  expect season(tab) == shorter
  go_to_june(tab, 1)
  expect tab.texts(css("#season h3")) == ["Season from 2 June 2025"]
  tab.click("Season's start")
  expect tab.value("Day of the month") == "2" and tab.value("Month") == "6"
}

test "a season can't begin on a day that some year lacks" {
  (day, month) = each((29, "February"), (31, "June"))
  tab = open_tab("/")
  start_season(tab, day, month)
  expect tab.has_text(role(:alert), "{day} {month} isn't one")
  tab.click("Cancel")
  expect tab.texts(css("#season h3")) == ["Season from 1 June 2026"] and tab.is_disabled("Undo")
}
