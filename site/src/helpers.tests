import json
import test_tabs { BrowserTab, css, open_tab }
import time
import ./calendar { Date }
import ./category as categories { Scale }
import ./placeholder
import ./plot_by_plot { Shown }
import ./rain { ExactDepth }
import ./record { Record }
import ./record_file
import ./sheet as sheets { Sheet }

// The areas, averages and tipping points that page tests expect come from plot_by_plot.tests.

pub fn shares(tab: BrowserTab) -> List<Text> { tab.texts(css(".share")) }

// The reading that each pin on the map shows.
pub fn pins(tab: BrowserTab) -> List<Text> { tab.texts(css(".pin b")) }

// The program's own figures, in the form that plot_by_plot.tests gives its.
pub fn as_shown(fallen: ExactDepth, scale: Scale) -> Shown {
  Shown {
    depth: fallen.rounded(),
    departure: scale.departure(fallen),
    category: scale.judge(fallen),
  }
}

// The number of plots inside the shape that's drawn.
pub fn drawn_area(tab: BrowserTab, selector: Str) -> Int {
  area_inside(tab.attribute(css(selector), "d") else panic("{selector} has no shape"))
}

// The area inside a path of moves and of level and upright lines, by the shoelace formula.
pub fn area_inside(path: Str) -> Int {
  var area = 0
  for piece in path.split('Z') {
    if piece.is_empty() { continue }
    words = piece[1..].replace("H", " H").replace("V", " V").words().list().map(word => Text(word))
    var x = number(words[0]), y = number(words[1])
    top = y
    for word in words[2..] {
      if word.starts_with("H") {
        x = number(word[1..])
      } else {
        area += x * (number(word[1..]) - y)
        y = number(word[1..])
      }
    }

    area += x * (top - y)
  }

  area
}

fn number(text: Str) -> Int { text.to_int() else panic("{text} isn't a number") }

pub fn middle(tab: BrowserTab, target: Str) -> (F64, F64) {
  box = tab.bounding_box(target)
  (box.x + box.width / 2.0, box.y + box.height / 2.0)
}

pub fn is_near(a: (F64, F64), b: (F64, F64)) -> Bool { (a.0 - b.0).hypot(a.1 - b.1) < 2.0 }

// Presses on a gauge and moves the pointer by some pixels, without letting go.
pub fn pull(tab: BrowserTab, target: Str, dx: F64, dy: F64) {
  (x, y) = middle(tab, target)
  tab.point_at(css("body"), x, y)
  tab.pointer_down()
  tab.point_at(css("body"), x + dx, y + dy)
}

pub fn category(tab: BrowserTab) -> Text { tab.texts(css(".category")).join("") }
pub fn weighted(tab: BrowserTab) -> List<Text> { tab.texts(css(".weighted dd")) }
pub fn simple(tab: BrowserTab) -> List<Text> { tab.texts(css(".simple dd")) }

pub fn enter_everywhere(tab: BrowserTab, entry: Str) {
  for id in 1..=12 { tab.type(css("#reading-{id}"), entry) }
}

pub fn copy_bulletin(tab: BrowserTab) -> Text {
  tab.click("Copy bulletin")
  tab.copied() else panic("nothing was copied")
}

// Copies the bulletin, and returns its lines.
pub fn bulletin(tab: BrowserTab) -> List<Text> {
  copy_bulletin(tab).lines().map(line => Text(line))
}

pub fn choose(tab: BrowserTab, item: Str) {
  tab.click("Example days")
  tab.click(item)
}

// The gauges whose rows say "example".
pub fn marked(tab: BrowserTab) -> List<Text> { tab.texts(css("tr:has(.example-mark) .name")) }

pub fn notice(tab: BrowserTab) -> Text { tab.texts(css(".verdict .example-notice p")).join("") }

// A test's clock starts on this day.
pub const today = Date(time.Date { year: 2027, month: 3, day: 1 })

// A day past the 30th is in a later month.
pub fn june(day: Int) -> Date {
  calendar.step(Date(time.Date { year: 2026, month: 6, day: 1 }), day - 1) else never
}

// The record once she has made this change on a day in June.
pub fn changed(take record: Record, day: Int, make_change: fn(edit Sheet)) -> Record {
  var sheet = record.sheet_on(june(day))
  make_change(edit sheet)
  placeholder.put(edit record, june(day), sheet)
  record
}

pub fn kept_days(record: Record) -> List<Int> { record.days.map(day => Int(day.date.day)) }

pub fn saved_record(tab: BrowserTab) -> Record {
  json.decode<Record>(tab.stored(:local, "record") else panic("nothing was saved"))
}

// Saves a record that has only today, as another tab might.
pub fn store_sheet(tab: BrowserTab, sheet: Sheet, is_heard: Bool = true) {
  tab.store(:local, "record", json.encode(Record(today, sheet)), is_heard: is_heard)
}

pub fn save_file(tab: BrowserTab) -> Text {
  tab.click("Save to a file")
  (tab.downloads().last() else panic("nothing was downloaded")).text()
}

// Saves a file, and returns the record that's in it.
pub fn filed_record(tab: BrowserTab) -> Record {
  record_file.read(save_file(tab)) else panic("the file can't be read")
}

pub fn says_unsaved(tab: BrowserTab) -> Bool {
  tab.has_text(css(".filing"), "This browser can't save")
}

pub fn open_file(tab: BrowserTab, contents: [u8]) {
  tab.add_file("rain.json", "application/json", contents)
  tab.type("Open a file", "rain.json")
}

pub fn go_to_june(tab: BrowserTab, day: Int) { tab.type("Date", "2026-06-{day.zero_pad(2)}") }

// Fills the readings from the top.
pub fn fill(tab: BrowserTab, entries: [Text]) { tab.paste(css("#reading-1"), entries.join("\n")) }

pub fn set_figure(tab: BrowserTab, field: Str, figure: Str) {
  tab.click("Normal & thresholds")
  tab.type(field, figure)
  tab.click("Save")
}

// 1 June 2026 has 11.9 mm and 2 June has 20.0 mm. 3 June isn't kept. 4 June, which is left showing,
// is dry and has a normal of 10 mm.
pub fn open_june() -> BrowserTab {
  tab = open_tab("/")
  go_to_june(tab, 1)
  fill(tab, List<Text>.filled(8, "30") + List<Text>.filled(4, "trace"))
  tab.click("Next day")
  fill(tab, List<Text>.filled(8, "20"))
  tab.click("Next day")
  tab.click("Next day")
  set_figure(tab, "Normal for the day", "10")
  fill(tab, List<Text>.filled(12, "0"))
  tab
}

pub fn week(tab: BrowserTab) -> Text { tab.texts(css("#week p")).join(" | ") }
pub fn season(tab: BrowserTab) -> Text { tab.texts(css("#season p")).join(" | ") }

// The season on 4 June, in the record that `open_june` makes.
pub const june_season = "31.9 mm Deficient | −30.7% from a normal of 46.0 mm, over 3 of 4 days"

pub fn start_season(tab: BrowserTab, day: Int, month: Str) {
  tab.click("Season's start")
  tab.type("Day of the month", "{day}")
  tab.type("Month", month)
  tab.click("Save")
}

// 1 to 3 June 2026, with every gauge reporting. 3 June is left showing.
pub fn open_three_days() -> BrowserTab {
  tab = open_tab("/")
  days: List<(Text, List<Text>)> = [
    ("30", ["12", "4", "0", "18"]),
    ("20", ["60", "10.4", "trace", "18"]),
    ("0", ["1.6", "4", "trace", "0.8"]),
  ]
  for i, (town, others) in days {
    go_to_june(tab, i + 1)
    fill(tab, List<Text>.filled(8, town) + others)
  }

  set_figure(tab, "Normal for the day", "10")
  tab
}

pub fn gauge_rows(tab: BrowserTab) -> List<Text> { tab.texts(css(".season-gauges tbody tr")) }

// The bulletin's line on the driest gauge.
pub fn driest(tab: BrowserTab) -> Text? {
  bulletin(tab).first_where(line => line.starts_with("Driest"))
}
