import test_tabs { BrowserTab, css, open_blank_tab, wait }
import ./district { Spot }
import ./examples { fill_in, first_sheet }
import ./helpers { marked, weighted }

with test_tabs

const starting_scale =
  `{"normal":18.0,"large_deficient":60.0,"deficient":20.0,"excess":20.0,"large_excess":60.0}`

const her_scale =
  `{"normal":9.0,"large_deficient":70.0,"deficient":25.0,"excess":35.0,"large_excess":80.0}`

// The text that the page saved before it marked anything.
fn unmarked(gauges: [Gauge], scale: Str = her_scale) -> Text {
  rows = gauges.map(
    gauge => [
      `{"id":`, "{gauge.id}", `,"name":"`, gauge.name, `","spot":{"x":`, "{gauge.spot.x}", `,"y":`,
      "{gauge.spot.y}", `},"entry":"`, gauge.entry, `","is_on":`, "{gauge.is_on}", `}`,
    ].join("")
  )
  [`{"gauges":[`, rows.join(","), `],"scale":`, scale, `}`].join("")
}

fn open_with(saved: Str, is_full: Bool = false) -> BrowserTab {
  tab = open_blank_tab()
  tab.store(:local, "sheet", saved)
  tab.set_storage_full(is_full)
  tab.visit("/")
  tab
}

fn starting_gauges(entries: [Text]) -> List<Gauge> {
  gauges = first_sheet().gauges
  List.filled_by(12, i => Gauge { ..gauges[i], entry: entries[i], is_example: false })
}

fn wet_hills() -> List<Gauge> {
  starting_gauges(["1.2", "3.4", "0.6", "0", "0", "0.4", "2.0", "4.8", "104.6", "52.3", "", "31.0"])
}

fn town_at_20() -> List<Gauge> {
  starting_gauges(List<Text>.filled(8, "20") + List<Text>.filled(4, ""))
}

// A sheet as the first version wrote it.
const sample = [
  `{"gauges":[{"id":1,"name":"Mandi","spot":{"x":704,"y":654},"entry":"4,1","is_on":true},`,
  `{"id":7,"name":"Old Fort","spot":{"x":580,"y":660},"entry":"48.5","is_on":false}],`,
  `"scale":{"normal":18.0,"large_deficient":60.0,"deficient":20.0,`,
  `"excess":35.0,"large_excess":60.0}}`,
].join("")

test "an older sheet is read whole" {
  sheet = read(sample)?.sheet else panic("the sample is refused")
  expect sheet.gauges == [
    Gauge { id: 1, name: "Mandi", spot: Spot { x: 704, y: 654 }, entry: "4,1" },
    Gauge { id: 7, name: "Old Fort", spot: Spot { x: 580, y: 660 }, entry: "48.5", is_on: false },
  ]
  hers = Thresholds { large_deficient: 60, deficient: 20, excess: 35, large_excess: 60 }
  expect sheet.scale == Scale { normal: 18, thresholds: hers }
  expect json.encode(OlderSheet { sheet }).replace(`,"is_example":false`, "") == sample
}

test "an older sheet's normal is one day's, though a total's may be larger" {
  expect read(sample.replace(`"normal":18.0`, `"normal":2000.0`)) is not none
  expect read(sample.replace(`"normal":18.0`, `"normal":2000.1`)) is none
}

test "an older sheet that was saved with marks keeps just those, though it has an example's figures" {
  saved = unmarked(wet_hills())
    .replace(`"is_on":true`, `"is_on":true,"is_example":false`)
    .replace(`"0.6","is_on":true,"is_example":false`, `"0.6","is_on":true,"is_example":true`)
  expect marked(open_with(saved)) == ["Mandi"]
}

test "an older sheet is marked if it's an example day, and otherwise is all hers" {
  (at_mandi, count) = each(("0.6", 11), ("77", 0), ("", 0))
  var gauges = wet_hills()
  gauges[2].entry = at_mandi
  gauges[4].is_on = false
  gauges[5].name = "Campus"
  tab = open_with(unmarked(gauges))
  expect marked(tab).size == count and tab.value("Rain at Mandi") == at_mandi
  expect tab.texts(css(".name")) == gauges.map(gauge => Text(gauge.name))
  expect not tab.is_checked("Barrage is on") and tab.is_visible("against a normal of 9.0 mm")
  expect tab.texts(css(".ruler b")) == ["−70%", "−25%", "+35%", "+80%"]

  // It's the same once it's been saved again.
  tab.click("Barrage is on")
  tab.reload()
  expect marked(tab).size == count
}

test "an older sheet is marked whether its gauges were changed before the example or after it" {
  var sheet = first_sheet()
  is_changed_first = each(false, true)
  if not is_changed_first { fill_in(edit sheet, :wet_hills) }
  sheet.move(3, Spot { x: 300, y: 690 })
  _ = sheet.add("Ford", Spot { x: 500, y: 200 })
  sheet.remove(2)
  if is_changed_first { fill_in(edit sheet, :wet_hills) }

  filled = sheet.gauges.filter(gauge => gauge.entry != "")
  expect marked(open_with(unmarked(sheet.gauges))) == filled.map(gauge => Text(gauge.name))
}

test "an older sheet that mixes two example days is hers" {
  var gauges = wet_hills()
  gauges[0].entry = "64.2"
  expect marked(open_with(unmarked(gauges))) == []
}

test "an older sheet becomes the day on which it's first opened, and she's told once" {
  tab = open_with(unmarked(town_at_20(), starting_scale))
  expect helpers.category(tab) == "Normal" and weighted(tab)[0] == "20.0 mm"
  wait(1m)
  expect tab.value("Date") == "2027-03-01" and tab.has_text(css("body"), "kept as today, 1 March")

  wait(22h)
  tab.reload()
  expect tab.value("Date") == "2027-03-02" and tab.is_visible("0 of 12 reporting")
  expect not tab.has_text(css("body"), "kept as today")
  expect helpers.week(tab) == "20.0 mm Normal | +11.1% from a normal of 18.0 mm, over 1 of 7 days"
  tab.click("Previous day")
  expect weighted(tab)[0] == "20.0 mm" and marked(tab) == []
}

test "an older sheet that can't be saved as today is still shown and filed, and is saved later" {
  tab = open_with(unmarked(town_at_20(), starting_scale), is_full: true)
  expect helpers.category(tab) == "Normal" and weighted(tab)[0] == "20.0 mm" and marked(tab) == []
  expect tab.has_text(css("body"), "kept as today") and helpers.says_unsaved(tab)
  expect helpers.filed_record(tab).days.map(day => day.gauges) == [town_at_20()]

  tab.set_storage_full(false)
  tab.type("Rain at Ghat Top", "100")
  expect not helpers.says_unsaved(tab)
  tab.reload()
  expect helpers.category(tab) == "Large excess" and weighted(tab)[0] == "48.9 mm"
  expect not tab.has_text(css("body"), "kept as today")
}

test "an older sheet that can't be read is left as it was, and she's told" {
  saved = each(
    `{"gauges":[{"id":1,"name":"Man`,
    sample.replace("Old Fort", "mandi"),
    sample.replace(`"deficient":20.0`, `"deficient":70.0`),
    sample.replace(`"4,1"`, `"","is_example":true`),
  )
  tab = open_with(saved)
  tab.type("Rain at Mandi", "12")
  expect tab.has_text(css("body"), "couldn't be read")
  expect tab.stored(:local, "sheet") == saved
}

test "an older sheet never takes the place of a record, even one that can't be read" {
  tab = open_with(unmarked(wet_hills()))
  tab.store(:local, "record", `{"thresholds":`)
  tab.reload()
  expect tab.stored(:local, "record") == `{"thresholds":`
  expect tab.has_text(css("body"), "couldn't be read")
}
