// Saving, reloading and sharing the record. two_tabs.tests has a tab that couldn't save.
import test_tabs { css, open_blank_tab, open_tab, wait }
import ./controls { Control }
import ./district { Spot }
import ./helpers { saved_record, today, weighted }

with test_tabs

test "readings, mistakes, switches and thresholds outlast a reload" {
  tab = open_tab("/")
  tab.type("Rain at Ghat Top", "40")
  tab.type("Rain at Mandi", "4,1")
  tab.click("Barrage is on")
  tab.click("Normal & thresholds")
  tab.type("Excess threshold", "35")
  tab.click("Save")
  before = (weighted(tab), helpers.shares(tab))
  tab.reload()
  expect (weighted(tab), helpers.shares(tab)) == before and tab.value("Rain at Mandi") == "4,1"
  expect tab.texts(css(".ruler b"))[2] == "+35%" and not tab.is_checked("Barrage is on")
}

test "two tabs share the sheet, and neither can undo the other's work" {
  (first, second) = (open_tab("/"), open_tab("/"))
  first.type("Rain at Mandi", "12")
  second.type("Rain at Barrage", "34")
  expect first.value("Rain at Barrage") == "34" and second.value("Rain at Mandi") == "12"
  expect first.is_disabled("Undo")
  second.click("Undo")
  expect first.value("Rain at Barrage") == "33.4" and first.value("Rain at Mandi") == "12"
}

test "Undo in a tab that slept through another's work doesn't erase it" {
  tab = open_tab("/")
  tab.type("Rain at Mandi", "12")
  saved = tab.stored(:local, "record") else panic("nothing was saved")
  tab.store(:local, "record", saved.replace("33.4", "99.9"), is_heard: false)
  tab.click("Undo")
  expect tab.value("Rain at Barrage") == "99.9" and tab.is_disabled("Undo")
}

test "a tab that slept through another's work shows it on waking" {
  tab = open_tab("/")
  tab.type("Rain at Mandi", "12")
  saved = tab.stored(:local, "record") else panic("nothing was saved")
  tab.hide()
  tab.store(:local, "record", saved.replace("33.4", "99.9"), is_heard: false)
  tab.show()
  expect helpers.copy_bulletin(tab).contains("Barrage: 99.9 mm")
}

test "whichever control is used, what another tab has just saved is kept" {
  set_time_limit(120s)
  control = each(Control.all)
  (is_heard, is_under_way) = each((true, false), (true, true), (false, true))
  tab = open_tab("/")
  controls.prepare(tab)
  if is_under_way { controls.begin(tab, control) }

  // The other tab changes each kind of thing that a sheet holds.
  var theirs = saved_record(tab).sheet_on(today)
  theirs.enter(1, "99.9")
  theirs.switch(1, false)
  theirs.rename(1, "Kacheri")
  theirs.move(1, Spot { x: 650, y: 770 })
  theirs.scale.normal = 9
  theirs.scale.thresholds.deficient = 25
  helpers.store_sheet(tab, theirs, is_heard: is_heard)

  if not is_under_way { controls.begin(tab, control) }
  controls.finish(tab, control)
  expect (saved_record(tab) == Record(today, theirs)) == (control is :undo | :redo)

  // What she meant to overwrite is one Undo away.
  if control.overwrites != :nothing { tab.click("Undo") }
  kept = saved_record(tab).sheet_on(today)
  expect kept.gauges[0] == theirs.gauges[0]
  expect kept.scale.normal == 9 and kept.scale.thresholds.deficient == 25
}

const warning = "couldn't be read"

test "a saved record that breaks the rules isn't used" {
  (good, bad) = each(
    (`"normal":18.0`, `"normal":0`),
    (",640,", ",1,"),
    ("[2,", "[1,"),
    (`"Barrage"`, `"mandi"`),
    (`"41.0"`, `""`),
  )
  tab = open_tab("/")
  tab.type("Rain at Ghat Top", "40")
  saved = tab.stored(:local, "record") else panic("nothing was saved")
  tab.store(:local, "record", saved.replace(good, bad))
  tab.reload()
  expect weighted(tab)[0] == "18.5 mm" and tab.has_text(css("body"), warning)
}

test "she's told when the example is shown in place of her sheet" {
  tab = open_blank_tab()
  tab.store(:local, "record", `{"days":[{"gauges":[{"id":1,"name":"Man`)
  tab.visit("/")
  tab.type("Rain at Mandi", "12")
  wait(1m)
  expect tab.has_text(css("body"), warning)
  expect tab.stored(:local, "record.unread") == `{"days":[{"gauges":[{"id":1,"name":"Man`
}

test "however much of a save is left, the page shows her sheet or says that it doesn't" {
  (quarters, is_reloaded) = (each(0..=4), each(true, false))
  tab = open_tab("/")
  tab.type("Rain at Ghat Top", "40")
  saved = tab.stored(:local, "record") else panic("nothing was saved")
  tab.store(:local, "record", saved.first_bytes(saved.size * quarters / 4))
  if is_reloaded { tab.reload() }
  expect (tab.value("Rain at Ghat Top") == "40") != tab.has_text(css("body"), warning)
}

test "the sums still work when the browser can't save" {
  tab = open_tab("/")
  tab.set_storage_full(true)
  tab.type("Rain at Ghat Top", "40")
  tab.type("Rain at Mandi", "41")
  expect weighted(tab)[0] == "23.5 mm"

  // Reading the saved sheet again doesn't drop what couldn't be saved.
  tab.hide()
  tab.show()
  tab.click("Undo")
  expect tab.value("Rain at Mandi") == "41.0" and weighted(tab)[0] == "23.5 mm"
}
