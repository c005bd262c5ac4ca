import json
import test_tabs { open_tab }
import ./district { Spot }
import ./examples { first_sheet }
import ./helpers { changed, choose, june, kept_days, marked, weighted }

table Change      | makes_it_hers: Bool {
  thresholds      | false
  clear           | false
  another_example | false
  spaces          | false
  same_figure     | true
  flagged_entry   | true
  switch_off      | true
  normal          | true
  rename          | true
  move            | true
  remove          | true
}

test "an only day goes when another is kept, unless any one thing on it is hers" {
  change = each(Change.all)
  var record = changed(Record(june(10), first_sheet()), 10, it => match change {
    :thresholds => it.scale.thresholds.excess = 35
    :clear => it.clear_readings()
    :another_example => examples.fill_in(edit it, :wet_hills)
    :spaces => it.enter(1, "  ")
    :same_figure => it.enter(1, "64.2")
    :flagged_entry => it.enter(9, "nil")
    :switch_off => it.switch(12, false)
    :normal => it.scale.normal = 18.1
    :rename => it.rename(12, "salt road") catch _ { never }
    :move => it.move(12, Spot { x: 236, y: 701 }) catch _ { never }
    :remove => it.remove(12) catch _ { never }
  })

  // Neither looking at another day nor changing the thresholds keeps it.
  other = each(2, 20)
  record = changed(record, other, it => it.scale.thresholds.deficient = 25)
  expect kept_days(record) == [10]
  record = changed(record, other, it => it.enter(3, "5"))
  expect kept_days(record) == if change.makes_it_hers { [10, other].sorted() } else { [other] }
}

test "an example that isn't the only day stays, when the record is read and when it's changed" {
  var saved = Record(june(10), first_sheet()), hers = saved.sheet_on(june(20))
  hers.switch(3, false)
  saved.put(june(20), hers)
  record = json.decode<Record>(json.encode(saved))
  expect kept_days(changed(record, 15, it => it.enter(1, "7"))) == [10, 15, 20]
}

test "the first example doesn't override what she sets up on another day" with test_tabs {
  tab = open_tab("/")
  match each("first visit", "start over", "removed") {
    "start over" => {
      tab.type("Rain at Mandi", "1")
      choose(tab, "Start over…")
      tab.click(test_tabs.role(:button, "Start over"))
    }
    "removed" => tab.click("Remove the example's readings")
    else => {}
  }

  tab.click("Previous day")
  tab.click("Dry Tank on the map")
  tab.type("Gauge's name", "Sukha Talab")
  tab.press("enter")
  tab.click("Mandi is on")
  helpers.set_figure(tab, "Normal for the day", "4")
  helpers.enter_everywhere(tab, "9")
  tab.reload()
  expect not tab.is_checked("Mandi is on") and tab.value("Rain at Sukha Talab") == ""
  expect tab.value("Date") == "2027-03-01" and tab.is_visible("0 of 12 reporting")
  helpers.enter_everywhere(tab, "9")
  expect helpers.category(tab) == "Large excess" and weighted(tab)[1] == "+125.0% from normal"
  expect tab.is_visible("11 of 12 reporting") and tab.is_visible("against a normal of 4.0 mm")
}

test "Undo brings the first example back, and it stays once it has a reading of hers"
    with test_tabs {
  tab = open_tab("/")
  tab.click("Previous day")
  tab.type("Rain at Mandi", "5")
  expect helpers.saved_record(tab).kept(helpers.today) is none
  tab.click("Undo")
  tab.click("Today")
  expect helpers.category(tab) == "Normal" and weighted(tab)[0] == "18.5 mm"
  expect marked(tab).size == 11 and tab.is_disabled("Undo")

  tab.type("Rain at Ghat Top", "40")
  tab.click("Previous day")
  tab.type("Rain at Mandi", "5")
  tab.click("Today")
  expect weighted(tab)[0] == "23.5 mm" and marked(tab).size == 11
}
