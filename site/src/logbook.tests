import test_tabs { BrowserTab, css, open_blank_tab, open_tab, wait }
import ./district { Spot }
import ./helpers { category, weighted }

with test_tabs

test "readings, mistakes, switches and thresholds outlast a reload" {
  tab = open_tab("/")
  tab.type("Rain at Ghat Top", "40")
  tab.type("Rain at Mandi", "4,1")
  tab.click("Barrage is on")
  tab.click("Normal & thresholds")
  tab.type("Excess threshold", "35")
  tab.click("Save")
  before = (weighted(tab), helpers.shares(tab))
  tab.reload()
  expect (weighted(tab), helpers.shares(tab)) == before and tab.value("Rain at Mandi") == "4,1"
  expect tab.texts(css(".ruler b"))[2] == "+35%" and not tab.is_checked("Barrage is on")
}

test "a reading is undone whole, and not a digit at a time" {
  tab = open_tab("/")
  tab.type("Rain at Ghat Top", "40.0")
  tab.type("Rain at Mandi", "123")
  tab.click("Undo")
  expect tab.value("Rain at Mandi") == "41.0" and weighted(tab)[0] == "23.5 mm"
  tab.press("ctrl+z")
  expect tab.value("Rain at Ghat Top") == "" and tab.is_disabled("Undo")
  tab.press("ctrl+shift+z")
  expect tab.value("Rain at Ghat Top") == "40.0"
}

test "Ctrl+Z after a paste takes back the paste, and not a digit of some other reading" {
  tab = open_tab("/")
  tab.type("Rain at Salt Road", "55")
  tab.paste("Rain at Collectorate", "1\n2")
  tab.press("ctrl+z")
  expect tab.value("Rain at Salt Road") == "55" and tab.value("Rain at Collectorate") == "64.2"
}

test "wherever the focus is, the keys undo and redo a whole step, or leave the readings alone" {
  step = each("type", "paste", "clear")
  place = each("Rain at Mandi", "Rain at Salt Road", "Mandi is on", "Gauge's name")
  tab = open_tab("/")
  tab.type("Rain at Salt Road", "55")
  before = tab.texts(css(".pin b"))
  match step {
    "type" => tab.type("Rain at Mandi", "123")
    "paste" => tab.paste("Rain at Mandi", "1\n2")
    else => tab.click("Clear this day")
  }

  after = tab.texts(css(".pin b"))
  tab.press_in(place, "ctrl+z")

  // In the name's field, the keys are for the name.
  expect tab.texts(css(".pin b")) == if place == "Gauge's name" { after } else { before }
  tab.press("ctrl+shift+z")
  expect tab.texts(css(".pin b")) == after
}

test "going back to a field is a new step" {
  tab = open_tab("/")
  tab.type("Rain at Mandi", "12")
  tab.press("enter")
  tab.type("Rain at Mandi", "34")
  tab.click("Undo")
  expect tab.value("Rain at Mandi") == "12"
}

test "a day that's cleared is silent and not dry, and can be undone" {
  tab = open_tab("/")
  tab.click("Mandi is on")
  tab.click("Clear this day")
  expect not tab.is_checked("Mandi is on")
  expect category(tab) == "" and tab.is_visible("0 of 12 reporting")
  expect tab.is_focused("Rain at Collectorate")
  tab.click("Undo")
  tab.click("Undo")
  expect weighted(tab)[0] == "18.5 mm"
}

test "two tabs share the sheet, and neither can undo the other's work" {
  (first, second) = (open_tab("/"), open_tab("/"))
  first.type("Rain at Mandi", "12")
  second.type("Rain at Barrage", "34")
  expect first.value("Rain at Barrage") == "34" and second.value("Rain at Mandi") == "12"
  expect first.is_disabled("Undo")
  second.click("Undo")
  expect first.value("Rain at Barrage") == "33.4" and first.value("Rain at Mandi") == "12"
}

test "Undo in a tab that slept through another's work doesn't erase it" {
  tab = open_tab("/")
  tab.type("Rain at Mandi", "12")
  saved = tab.stored(:local, "record") else panic("nothing was saved")
  tab.store(:local, "record", saved.replace("33.4", "99.9"), is_heard: false)
  tab.click("Undo")
  expect tab.value("Rain at Barrage") == "99.9" and tab.is_disabled("Undo")
}

test "a tab that slept through another's work shows it on waking" {
  tab = open_tab("/")
  tab.type("Rain at Mandi", "12")
  saved = tab.stored(:local, "record") else panic("nothing was saved")
  tab.hide()
  tab.store(:local, "record", saved.replace("33.4", "99.9"), is_heard: false)
  tab.show()
  tab.click("Copy bulletin")
  expect (tab.copied() else "").contains("Barrage: 99.9 mm")
}

fn saved_sheet(tab: BrowserTab) -> Sheet { helpers.saved_record(tab).sheet_on(helpers.today) }

type Control =
  | reading
  | paste
  | switch
  | pin
  | name
  | add
  | remove
  | remove_examples
  | threshold
  | undo
  | redo

test "whichever control is used, what another tab has just saved is kept" {
  (control, is_heard) = (each(Control.all), each(true, false))
  tab = open_tab("/")
  tab.type("Rain at College", "1")
  tab.type("Rain at Mandi", "2")
  tab.click("Undo")
  if control == :threshold { tab.click("Normal & thresholds") }

  // The other tab changes each kind of thing that a sheet holds.
  var theirs = saved_sheet(tab)
  theirs.enter(1, "99.9")
  theirs.switch(1, false)
  theirs.rename(1, "Kacheri")
  theirs.move(1, Spot { x: 650, y: 770 })
  theirs.scale.normal = 9
  theirs.scale.thresholds.deficient = 25
  helpers.store_sheet(tab, theirs, is_heard: is_heard)

  match control {
    :reading => tab.type("Rain at Mandi", "3")
    :paste => tab.paste("Rain at Mandi", "3\n4")
    :switch => tab.click("Mandi is on")
    :pin => tab.press_in("Mandi on the map", "up")
    :name => {
      tab.type("Gauge's name", "Bazaar")
      tab.press("enter")
    }
    :add => tab.click("Add a gauge")
    :remove => tab.click("Remove Mandi")
    :remove_examples => tab.click("Remove the example's readings")
    :threshold => {
      tab.type("Excess threshold", "30")
      tab.click("Save")
    }
    :undo => if tab.is_enabled("Undo") { tab.click("Undo") }
    :redo => if tab.is_enabled("Redo") { tab.click("Redo") }
  }

  now = saved_sheet(tab)
  expect now.gauges[0] == theirs.gauges[0]
    and now.scale.normal == 9
    and now.scale.thresholds.deficient == 25
  expect (now == theirs) == (control is :undo | :redo)
}

const warning = "couldn't be read"

test "a saved record that breaks the rules isn't used" {
  (good, bad) = each(
    (`"normal":18.0`, `"normal":0`),
    (",640,", ",1,"),
    ("[2,", "[1,"),
    (`"Barrage"`, `"mandi"`),
    (`"41.0"`, `""`),
  )
  tab = open_tab("/")
  tab.type("Rain at Ghat Top", "40")
  saved = tab.stored(:local, "record") else panic("nothing was saved")
  tab.store(:local, "record", saved.replace(good, bad))
  tab.reload()
  expect weighted(tab)[0] == "18.5 mm" and tab.has_text(css("body"), warning)
}

test "she's told when the example is shown in place of her sheet" {
  tab = open_blank_tab()
  tab.store(:local, "record", `{"days":[{"gauges":[{"id":1,"name":"Man`)
  tab.visit("/")
  tab.type("Rain at Mandi", "12")
  wait(1m)
  expect tab.has_text(css("body"), warning)
  expect tab.stored(:local, "record.unread") == `{"days":[{"gauges":[{"id":1,"name":"Man`
}

test "however much of a save is left, the page shows her sheet or says that it doesn't" {
  (quarters, is_reloaded) = (each(0..=4), each(true, false))
  tab = open_tab("/")
  tab.type("Rain at Ghat Top", "40")
  saved = tab.stored(:local, "record") else panic("nothing was saved")
  tab.store(:local, "record", saved.first_bytes(saved.size * quarters / 4))
  if is_reloaded { tab.reload() }
  expect (tab.value("Rain at Ghat Top") == "40") != tab.has_text(css("body"), warning)
}

test "the sums still work when the browser can't save" {
  tab = open_tab("/")
  tab.set_storage_full(true)
  tab.type("Rain at Ghat Top", "40")
  tab.type("Rain at Mandi", "41")
  expect weighted(tab)[0] == "23.5 mm"

  // Reading the saved sheet again doesn't drop what couldn't be saved.
  tab.hide()
  tab.show()
  tab.click("Undo")
  expect tab.value("Rain at Mandi") == "41.0" and weighted(tab)[0] == "23.5 mm"
}
