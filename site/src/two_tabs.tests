// One tab can't save, and then another does.
import test_tabs { BrowserTab, css, open_blank_tab, open_tab, wait }
import ./helpers { fill, go_to_june, save_file, saved_record, season }

with test_tabs

fn is_warned(tab: BrowserTab) -> Bool { tab.has_text(css(".filing"), "This browser can't save") }

fn dropped(tab: BrowserTab) -> List<Text> { tab.texts(css(".toasts [data-kind=warning]")) }

// The tab has the three days, and three readings on 4 June that it couldn't save.
fn open_unsaved() -> BrowserTab {
  tab = helpers.open_three_days()
  tab.set_storage_full(true)
  go_to_june(tab, 4)
  fill(tab, ["1", "2", "3"])
  tab.set_storage_full(false)
  tab
}

// Another tab takes these steps. If this one is asleep, it doesn't hear of them.
fn elsewhere(tab: BrowserTab, is_asleep: Bool, steps: fn(BrowserTab)) {
  other = open_blank_tab(browser: if is_asleep { "unheard" } else { "tab" })
  if is_asleep { other.store(:local, "record", tab.stored(:local, "record")) }
  other.visit("/")
  steps(other)
  if is_asleep {
    tab.store(:local, "record", other.stored(:local, "record"), is_heard: false)
  }

  other.close()
}

fn rain_on(tab: BrowserTab, day: Int, entry: Str) {
  go_to_june(tab, day)
  fill(tab, List<Text>.filled(12, entry))
}

test "after a failed save, Undo can't erase another tab's day, and both tabs' days are saved" {
  (first, second) = (open_unsaved(), open_tab("/"))
  rain_on(second, 5, "25")
  before = saved_record(second)
  expect first.is_disabled("Undo") and is_warned(first)
  first.press("ctrl+z")
  expect saved_record(second) == before and first.value("Rain at Mandi") == "3"

  first.type("Rain at Rail Yard", "4")
  expect not is_warned(first) and dropped(first) == []
  for tab in [first, second] {
    for _ in 0..2 {
      go_to_june(tab, 5)
      expect season(tab) == "67.1 mm Normal | +1.6% from a normal of 66.0 mm, over 5 of 5 days"
      tab.reload()
    }
  }
}

test "after a failed save, a file has this tab's day and the one that it slept through" {
  tab = open_unsaved()
  elsewhere(tab, true, other => rain_on(other, 5, "25"))
  tab.set_storage_full(true)
  phone = open_tab("/", browser: "phone")
  helpers.open_file(phone, save_file(tab))
  phone.click("Replace it")
  go_to_june(phone, 5)
  expect season(phone) == "66.9 mm Normal | +1.4% from a normal of 66.0 mm, over 5 of 5 days"
}

test "where both tabs changed a day, the saved one stands, and she's told until she dismisses it" {
  tab = open_unsaved()
  elsewhere(tab, false, other => rain_on(other, 4, "25"))
  wait(10m)
  expect tab.texts(css(".pin b")) == List.filled(12, "25.0") and not is_warned(tab)
  expect season(tab) == "64.9 mm Normal | +15.9% from a normal of 56.0 mm, over 4 of 4 days"
  expect tab.has_text(css(".toasts"), "unsaved changes to 4 June 2026 were dropped")
  tab.click(css(".toasts [data-kind=warning] button"))
  wait(1s)
  tab.type("Rain at Mandi", "7")
  expect dropped(tab) == [] and saved_record(tab).days[3].gauges[2].entry == "7"
}
