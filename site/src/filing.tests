import test_tabs { css, open_tab, role }
import ./helpers {
  choose, go_to_june, june_season, open_file, open_june, save_file, saved_record, season,
}
import ./examples

with test_tabs

test "a file brings every day back, after asking, and that can be undone" {
  tab = open_june()
  go_to_june(tab, 2)
  tab.type("Rain at Salt Road", "nil")
  tab.click("Next day")
  choose(tab, "A storm over the town")
  before = saved_record(tab)
  file = save_file(tab)
  choose(tab, "Start over…")
  tab.click(role(:button, "Start over"))

  open_file(tab, file)
  expect tab.has_text(css("dialog"), "Your 1 kept day will go, and the file's 4 days will come in")
  tab.click("Cancel")
  expect saved_record(tab).days.size == 1
  open_file(tab, file)
  tab.click("Replace it")
  expect saved_record(tab) == before

  go_to_june(tab, 1)
  expect tab.value("Rain at Ghat Top") == "trace"
  tab.click("Next day")
  expect tab.value("Rain at Salt Road") == "nil" and helpers.shares(tab)[11] == "not a reading"
  tab.click("Next day")
  expect helpers.marked(tab).size == 11
  tab.click("Next day")
  expect season(tab) == june_season

  tab.click("Undo")
  expect saved_record(tab).days.size == 1 and tab.is_visible("0 of 12 reporting")
}

test "a file takes the thresholds and the season's start to another browser" {
  tab = open_june()
  helpers.set_figure(tab, "Deficient threshold", "35")
  helpers.start_season(tab, 2, "June")
  phone = open_tab("/", browser: "phone")
  open_file(phone, save_file(tab))
  phone.click("Replace it")
  go_to_june(phone, 4)
  expect season(phone) == "20.0 mm Normal | −28.6% from a normal of 28.0 mm, over 2 of 3 days"
  expect tab.downloads()[0].name == "Meghavali rain 2027-03-01.json"
}

test "opening a file stays on the day that's shown, and Undo brings the first example back" {
  file = save_file(helpers.open_three_days())
  phone = open_tab("/", browser: "phone")
  go_to_june(phone, 5)
  open_file(phone, file)
  phone.click("Replace it")
  expect phone.value("Date") == "2026-06-05" and phone.is_visible("0 of 12 reporting")
  expect season(phone) == "39.9 mm Normal | −13.2% from a normal of 46.0 mm, over 3 of 5 days"
  phone.click("Undo")
  expect saved_record(phone) == Record(helpers.today, examples.first_sheet())
}

test "a file that's cut off, or isn't text, is refused, and nothing changes" {
  tab = open_june()
  (before, file) = (saved_record(tab), save_file(tab))
  if each(false, true) {
    open_file(tab, [0xff, 0xfe])
  } else {
    open_file(tab, file.first_bytes(file.size / 2))
  }

  expect tab.has_text(css(".toasts"), "is damaged") and tab.count(css("dialog")) == 0
  expect saved_record(tab) == before and season(tab) == june_season
}

test "if the browser can't save, the page says so, and the file has what wasn't saved" {
  tab = open_tab("/")
  tab.set_storage_full(true)
  tab.type("Rain at Mandi", "77")
  expect tab.has_text(role(:alert), "couldn't be saved")
  tab.click("Dismiss")
  tab.click("Next day")
  tab.type("Rain at Mandi", "88")
  expect helpers.says_unsaved(tab)
  filed = helpers.filed_record(tab)
  expect filed.days.map(day => day.gauges[2].entry) == ["77", "88"]

  tab.set_storage_full(false)
  tab.type("Rain at Mandi", "99")
  expect not helpers.says_unsaved(tab)
  expect saved_record(tab).days.map(day => day.gauges[2].entry) == ["77", "99"]
}

test "the file has what another tab saved while this one slept" {
  tab = open_tab("/")
  var theirs = examples.first_sheet()
  theirs.enter(1, "99.9")
  helpers.store_sheet(tab, theirs, is_heard: false)
  expect save_file(tab).contains("99.9")
}
