import test_tabs { BrowserTab, css, open_blank_tab, open_tab, wait }
import ./helpers { bulletin, choose, marked, notice, weighted }

with test_tabs

const remove = "Remove the example's readings"

fn open_with_town_at_20() -> BrowserTab {
  tab = open_tab("/")
  for id in 1..=8 { tab.type(css("#reading-{id}"), "20") }
  tab
}

test "a first visit says that its readings are invented" {
  tab = open_tab("/")
  expect helpers.category(tab) == "Normal" and weighted(tab)[0] == "18.5 mm"
  expect bulletin(tab)[0] == "EXAMPLE: 11 readings here are invented."
  expect tab.texts(css(".example-mark")) == List.filled(11, "example")
  expect not marked(tab).has("Ghat Top")
}

test "the example's readings that she skipped are pointed out, and can be removed in one step" {
  tab = open_with_town_at_20()
  tab.reload()
  expect helpers.category(tab) == "Deficient" and weighted(tab)[0] == "11.6 mm"
  expect notice(tab) == "3 example readings count in this result."
  expect marked(tab) == ["Teak Depot", "Dry Tank", "Salt Road"]

  tab.click(remove)
  expect helpers.category(tab) == "Normal" and weighted(tab)[0] == "20.0 mm"
  expect tab.is_visible("8 of 12 reporting") and notice(tab) == "" and marked(tab) == []
  expect bulletin(tab)[0] == "Meghavali district, 1 March 2027: Normal"

  tab.click("Undo")
  expect marked(tab) == ["Teak Depot", "Dry Tank", "Salt Road"] and weighted(tab)[0] == "11.6 mm"
}

test "an example's reading at a gauge that's off isn't counted, but is removed with the rest" {
  tab = open_with_town_at_20()
  tab.paste("Rain at Dry Tank", "0")
  expect notice(tab) == "2 example readings count in this result."
  tab.click("Salt Road is on")
  expect notice(tab) == "1 example reading counts in this result."
  expect bulletin(tab)[0] == "EXAMPLE: 1 reading here is invented."

  tab.click(remove)
  tab.click("Salt Road is on")
  expect tab.value("Rain at Salt Road") == "" and tab.value("Rain at Dry Tank") == "0"
  expect helpers.category(tab) == "Deficient" and weighted(tab)[0] == "13.4 mm"
  expect tab.is_visible("9 of 12 reporting")
}

test "changing a gauge doesn't make its reading hers, but pasting the same figure does" {
  tab = open_tab("/")
  tab.click("Mandi on the map")
  tab.type("Gauge's name", "Bazaar")
  tab.press("enter")
  tab.press_in("Bazaar on the map", "up")
  tab.click("Bazaar is on")
  tab.click("Bazaar is on")
  expect marked(tab).has("Bazaar")
  choose(tab, "A close call")
  expect not tab.is_visible("Replace them") and tab.value("Rain at Ghat Top") == "28.2"

  tab.paste("Rain at Bazaar", "41.0")
  choose(tab, "The lines are down")
  expect tab.is_visible("Replace them") and tab.value("Rain at Bazaar") == "41.0"
}

// The text that the page saved before it marked anything.
fn old_save(gauges: [Gauge], normal: Str) -> Text {
  rows = gauges.map(
    gauge => [
      `{"id":`, "{gauge.id}", `,"name":"`, gauge.name, `","spot":{"x":`, "{gauge.spot.x}", `,"y":`,
      "{gauge.spot.y}", `},"entry":"`, gauge.entry, `","is_on":`, "{gauge.is_on}", `}`,
    ].join("")
  )
  thresholds = `,"large_deficient":70.0,"deficient":25.0,"excess":35.0,"large_excess":80.0}`
  [`{"gauges":[`, rows.join(","), `],"scale":{"normal":`, normal, thresholds, `}`].join("")
}

fn open_old(gauges: [Gauge], normal: Str = "9.0") -> BrowserTab {
  tab = open_blank_tab()
  tab.store(:local, "sheet", old_save(gauges, normal))
  tab.visit("/")
  tab
}

fn wet_hills() -> List<Gauge> {
  entries = ["1.2", "3.4", "0.6", "0", "0", "0.4", "2.0", "4.8", "104.6", "52.3", "", "31.0"]
  List.filled_by(12, i => Gauge {
    id: i + 1,
    name: network[i].0,
    spot: network[i].1,
    entry: entries[i],
  })
}

test "an older sheet is marked if it's an example day, and otherwise is all hers" {
  (at_mandi, count) = each(("0.6", 11), ("77", 0), ("", 0))
  var gauges = wet_hills()
  gauges[2].entry = at_mandi
  gauges[4].is_on = false
  gauges[5].name = "Campus"
  tab = open_old(gauges)
  expect marked(tab).size == count and tab.value("Rain at Mandi") == at_mandi
  expect tab.texts(css(".name")) == gauges.map(gauge => Text(gauge.name))
  expect not tab.is_checked("Barrage is on") and tab.is_visible("against a normal of 9.0 mm")
  expect tab.texts(css(".ruler b")) == ["−70%", "−25%", "+35%", "+80%"]

  // It's the same once it's been saved again.
  tab.click("Barrage is on")
  tab.reload()
  expect marked(tab).size == count
}

test "an older sheet is marked whether its gauges were changed before the example or after it" {
  var sheet = first_sheet()
  is_changed_first = each(false, true)
  if not is_changed_first { enter_day(edit sheet, :wet_hills) }
  sheet.move(3, Spot { x: 300, y: 690 })
  _ = sheet.add("Ford", Spot { x: 500, y: 200 })
  sheet.remove(2)
  if is_changed_first { enter_day(edit sheet, :wet_hills) }

  filled = sheet.gauges.filter(gauge => gauge.entry != "")
  expect marked(open_old(sheet.gauges)) == filled.map(gauge => Text(gauge.name))
}

test "an older sheet that mixes two example days is hers" {
  var gauges = wet_hills()
  gauges[0].entry = "64.2"
  expect marked(open_old(gauges)) == []
}

test "the example's very figures are hers if she typed them, even after a reload" {
  tab = open_tab("/")
  for gauge in first_sheet().gauges { tab.type("Rain at {gauge.name}", gauge.entry) }
  tab.reload()
  expect marked(tab) == [] and notice(tab) == "" and weighted(tab)[0] == "18.5 mm"
}

test "one key makes a reading hers though its text doesn't change, and the rows stay put" {
  tab = open_tab("/")
  before = tab.bounding_box(css(".readings")).height
  tab.press_in("Rain at Teak Depot", "enter")
  expect marked(tab).has("Dry Tank")
  tab.press("0")
  expect not marked(tab).has("Dry Tank") and tab.value("Rain at Dry Tank") == "0"
  expect tab.bounding_box(css(".readings")).height == before
}

test "an example day asks for an entry of hers that's flagged or switched off, but not for spaces" {
  (entry, is_asked) = each(("oops", true), ("5", true), ("  ", false))
  tab = open_tab("/")
  tab.type("Rain at Mandi", entry)
  if each(false, true) { tab.click("Mandi is on") }
  choose(tab, "A close call")
  expect tab.is_visible("Replace them") == is_asked
}

test "Ctrl+Z brings the example's readings back, though their button has gone" {
  tab = open_tab("/")
  tab.press_in(remove, "enter")
  expect tab.is_visible("0 of 12 reporting")
  tab.press("ctrl+z")
  expect marked(tab).size == 11
}

test "an older sheet becomes the day on which it's first opened, and she's told once" {
  var gauges = wet_hills()
  for i in 0..12 {
    gauges[i].entry = if i < 8 { "20" } else { "" }
  }

  tab = open_old(gauges, normal: "18.0")
  expect helpers.category(tab) == "Normal" and weighted(tab)[0] == "20.0 mm"
  wait(1m)
  expect tab.value("Date") == "2027-03-01" and tab.has_text(css("body"), "kept as today, 1 March")

  wait(22h)
  tab.reload()
  expect tab.value("Date") == "2027-03-02" and tab.is_visible("0 of 12 reporting")
  expect not tab.has_text(css("body"), "kept as today")
  expect helpers.week(tab) == "20.0 mm Normal | +11.1% from a normal of 18.0 mm, over 1 of 7 days"
  tab.click("Previous day")
  expect weighted(tab)[0] == "20.0 mm" and marked(tab) == []
}

test "an older sheet that can't be saved as today is still shown and filed, and is saved later" {
  var gauges = wet_hills()
  for i in 0..12 {
    gauges[i].entry = if i < 8 { "20" } else { "" }
  }

  starting = `"large_deficient":60.0,"deficient":20.0,"excess":20.0,"large_excess":60.0`
  hers = `"large_deficient":70.0,"deficient":25.0,"excess":35.0,"large_excess":80.0`
  tab = open_blank_tab()
  tab.store(:local, "sheet", old_save(gauges, "18.0").replace(hers, starting))
  tab.set_storage_full(true)
  tab.visit("/")
  expect helpers.category(tab) == "Normal" and weighted(tab)[0] == "20.0 mm" and marked(tab) == []
  expect tab.has_text(css("body"), "kept as today") and helpers.says_unsaved(tab)
  expect helpers.filed_record(tab).days.map(day => day.gauges) == [gauges]

  tab.set_storage_full(false)
  tab.type("Rain at Ghat Top", "100")
  expect not helpers.says_unsaved(tab)
  tab.reload()
  expect helpers.category(tab) == "Large excess" and weighted(tab)[0] == "48.9 mm"
  expect not tab.has_text(css("body"), "kept as today")
}

test "an older sheet that can't be read is left as it was, and she's told" {
  tab = open_blank_tab()
  tab.store(:local, "sheet", `{"gauges":[{"id":1,"name":"Man`)
  tab.visit("/")
  tab.type("Rain at Mandi", "12")
  expect tab.has_text(css("body"), "couldn't be read")
  expect tab.stored(:local, "sheet") == `{"gauges":[{"id":1,"name":"Man`
}

test "an older sheet never takes the place of a record, even one that can't be read" {
  tab = open_old(wet_hills())
  tab.store(:local, "record", `{"thresholds":`)
  tab.reload()
  expect tab.stored(:local, "record") == `{"thresholds":`
  expect tab.has_text(css("body"), "couldn't be read")
}

test "the first example doesn't override what she sets up on another day" {
  tab = open_tab("/")
  match each("first visit", "start over", "removed") {
    "start over" => {
      tab.type("Rain at Mandi", "1")
      choose(tab, "Start over…")
      tab.click(test_tabs.role(:button, "Start over"))
    }
    "removed" => tab.click(remove)
    else => {}
  }

  tab.click("Previous day")
  tab.click("Dry Tank on the map")
  tab.type("Gauge's name", "Sukha Talab")
  tab.press("enter")
  tab.click("Mandi is on")
  helpers.set_figure(tab, "Normal for the day", "4")
  helpers.enter_everywhere(tab, "9")
  tab.reload()
  expect not tab.is_checked("Mandi is on") and tab.value("Rain at Sukha Talab") == ""
  expect tab.value("Date") == "2027-03-01" and tab.is_visible("0 of 12 reporting")
  helpers.enter_everywhere(tab, "9")
  expect helpers.category(tab) == "Large excess" and weighted(tab)[1] == "+125.0% from normal"
  expect tab.is_visible("11 of 12 reporting") and tab.is_visible("against a normal of 4.0 mm")
}

test "Undo brings the first example back, and it stays once it has a reading of hers" {
  tab = open_tab("/")
  tab.click("Previous day")
  tab.type("Rain at Mandi", "5")
  expect helpers.saved_record(tab).kept(helpers.today) is none
  tab.click("Undo")
  tab.click("Today")
  expect helpers.category(tab) == "Normal" and weighted(tab)[0] == "18.5 mm"
  expect marked(tab).size == 11 and tab.is_disabled("Undo")

  tab.type("Rain at Ghat Top", "40")
  tab.click("Previous day")
  tab.type("Rain at Mandi", "5")
  tab.click("Today")
  expect weighted(tab)[0] == "23.5 mm" and marked(tab).size == 11
}
