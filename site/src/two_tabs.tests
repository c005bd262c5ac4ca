// One tab can't save, and then another does.
import random
import test_tabs { BrowserTab, css, open_blank_tab, open_tab, wait }
import ./controls { Control }
import ./helpers {
  filed_record, fill, go_to_june, pins, save_file, saved_record, says_unsaved, season,
}
import ./record { Record }

with test_tabs

fn dropped(tab: BrowserTab) -> List<Text> { tab.texts(css(".toasts [data-kind=warning]")) }

// The tab has the three days, and three readings on 4 June that it couldn't save.
fn open_unsaved() -> BrowserTab {
  tab = helpers.open_three_days()
  tab.set_storage_full(true)
  go_to_june(tab, 4)
  fill(tab, ["1", "2", "3"])
  tab.set_storage_full(false)
  tab
}

// Another tab takes these steps. If this one is asleep, it doesn't hear of them.
fn elsewhere(tab: BrowserTab, is_asleep: Bool, steps: fn(BrowserTab)) {
  other = open_blank_tab(browser: if is_asleep { "unheard" } else { "tab" })
  if is_asleep { other.store(:local, "record", tab.stored(:local, "record")) }
  other.visit("/")
  steps(other)
  if is_asleep {
    tab.store(:local, "record", other.stored(:local, "record"), is_heard: false)
  }

  other.close()
}

fn rain_on(tab: BrowserTab, day: Int, entry: Str) {
  go_to_june(tab, day)
  fill(tab, List<Text>.filled(12, entry))
}

test "after a failed save, Undo can't erase another tab's day, and both tabs' days are saved" {
  (first, second) = (open_unsaved(), open_tab("/"))
  rain_on(second, 5, "25")
  before = saved_record(second)
  expect first.is_disabled("Undo") and says_unsaved(first)
  first.press("ctrl+z")
  expect saved_record(second) == before and first.value("Rain at Mandi") == "3"

  first.type("Rain at Rail Yard", "4")
  expect not says_unsaved(first) and dropped(first) == []
  for tab in [first, second] {
    for _ in 0..2 {
      go_to_june(tab, 5)
      expect season(tab) == "67.1 mm Normal | +1.6% from a normal of 66.0 mm, over 5 of 5 days"
      tab.reload()
    }
  }
}

test "after a failed save, a file has this tab's day and the one that it slept through" {
  tab = open_unsaved()
  elsewhere(tab, true, other => rain_on(other, 5, "25"))
  tab.set_storage_full(true)
  phone = open_tab("/", browser: "phone")
  helpers.open_file(phone, save_file(tab))
  phone.click("Replace it")
  go_to_june(phone, 5)
  expect season(phone) == "66.9 mm Normal | +1.4% from a normal of 66.0 mm, over 5 of 5 days"
}

test "where both tabs changed a day, the saved one stands, and she's told until she dismisses it" {
  tab = open_unsaved()
  elsewhere(tab, false, other => rain_on(other, 4, "25"))
  wait(10m)
  expect pins(tab) == List.filled(12, "25.0") and not says_unsaved(tab)
  expect season(tab) == "64.9 mm Normal | +15.9% from a normal of 56.0 mm, over 4 of 4 days"
  expect tab.has_text(css(".toasts"), "unsaved changes to 4 June 2026 were dropped")
  tab.click(css(".toasts [data-kind=warning] button"))
  wait(1s)
  tab.type("Rain at Mandi", "7")
  expect dropped(tab) == [] and saved_record(tab).days[3].gauges[2].entry == "7"
}

test "where both tabs changed the thresholds, only those are dropped, and all four together" {
  first = open_unsaved()
  first.set_storage_full(true)
  helpers.set_figure(first, "Deficient threshold", "35")
  helpers.start_season(first, 2, "June")
  first.set_storage_full(false)
  second = open_tab("/")
  helpers.set_figure(second, "Excess threshold", "30")
  expect dropped(first).size == 1
  expect dropped(first)[0].contains("Your unsaved changes to the thresholds were dropped")
  expect first.texts(css(".ruler b")) == ["−60%", "−20%", "+30%", "+60%"]
  expect season(first) == "24.8 mm Deficient | −34.6% from a normal of 38.0 mm, over 3 of 3 days"

  first.type("Rain at Rail Yard", "4")
  go_to_june(second, 4)
  for tab in [first, second] {
    expect season(tab) == "25.0 mm Deficient | −34.3% from a normal of 38.0 mm, over 3 of 3 days"
  }
}

test "on a phone, the notice that a save failed doesn't cover what was dropped" {
  tab = open_unsaved()
  tab.resize(390, 800)
  elsewhere(tab, false, other => rain_on(other, 4, "25"))
  wait(10s)
  expect not tab.bounding_box(css(".toast")).overlaps(tab.bounding_box(css("#notices")))
}

// It also has an unsaved 5 June, on which any control can be used. Another tab has since changed
// 1 June, while this one slept.
fn open_overtaken() -> BrowserTab {
  tab = open_unsaved()
  tab.set_storage_full(true)
  tab.click("Next day")
  helpers.choose(tab, "A storm over the town")
  controls.prepare(tab)
  tab.set_storage_full(false)
  elsewhere(tab, true, other => rain_on(other, 1, "25"))
  tab
}

test "whichever control is used in a tab that slept, the other's save and its own are both kept" {
  set_time_limit(120s)
  control = each(Control.all)
  tab = open_overtaken()
  theirs = saved_record(tab)
  controls.begin(tab, control)
  controls.finish(tab, control)
  is_idle = control is :undo | :redo
  expect says_unsaved(tab) == is_idle and tab.is_disabled("Undo") == is_idle
  expect tab.is_disabled("Redo") and (saved_record(tab) == theirs) == is_idle

  // What she meant to overwrite is one Undo away.
  if control.overwrites == :record { tab.click("Undo") }
  filed = filed_record(tab)
  expect filed.days[..3] == theirs.days and filed.days[3].gauges[2].entry == "3"
  expect control.overwrites == :day or filed.days[4].gauges.any(gauge => gauge.entry == "1")
  expect is_idle or saved_record(tab) == filed
}

test "a tab that wakes takes in the other's save and keeps its own, but saves nothing" {
  tab = open_overtaken()
  theirs = saved_record(tab)
  tab.hide()
  tab.show()
  expect says_unsaved(tab) and saved_record(tab) == theirs
  expect tab.is_disabled("Undo") and tab.is_disabled("Redo")
  filed = filed_record(tab)
  expect filed.days[..3] == theirs.days and filed.days[3].gauges[2].entry == "3"
}

test "a tab that couldn't save keeps all that it has, if the storage is cleared or damaged" {
  text: Text? = each(none, some(`{"days":`))
  tab = open_unsaved()
  tab.store(:local, "record", text)
  tab.type("Rain at Rail Yard", "4")
  expect saved_record(tab).days.size == 4 and tab.stored(:local, "record.unread") == text
}

test "nor does it lose them to a tab that begins again in the cleared storage" {
  tab = open_unsaved()
  tab.store(:local, "record", none)
  elsewhere(tab, false, other => rain_on(other, 5, "25"))
  expect filed_record(tab).days.size == 5 and dropped(tab) == []
}

// The rest takes steps in both tabs in any order, and holds them against a plain list of figures.
// It follows the owner's words, and shares no rule with the program.

// Each thing has a figure, which starts as 0. That's the reading at every gauge, the Excess
// threshold less 20, or the day in May on which the season begins.
table Thing    | label: Str {
  first_day    | "1 June 2026"
  second_day   | "2 June 2026"
  third_day    | "3 June 2026"
  thresholds   | "the thresholds"
  season_start | "the season's start"
}

// A figure for each thing, in that order.
type Figures = List<Int>

fn set_thing(tab: BrowserTab, thing: Thing, figure: Int) {
  match thing {
    :first_day => rain_on(tab, 1, "{figure}")
    :second_day => rain_on(tab, 2, "{figure}")
    :third_day => rain_on(tab, 3, "{figure}")
    :thresholds => helpers.set_figure(tab, "Excess threshold", "{20 + figure}")
    :season_start => helpers.start_season(tab, figure, "May")
  }
}

fn figures(record: Record) -> Figures {
  start = record.season_start
  Thing.all.map(thing => match thing {
    :first_day => reading_on(record, 1)
    :second_day => reading_on(record, 2)
    :third_day => reading_on(record, 3)
    :thresholds => record.thresholds.excess.units / 10 - 20
    :season_start => if start.month == 5 { Int(start.day) } else { 0 }
  })
}

fn reading_on(record: Record, day: Int) -> Int {
  kept = record.kept(helpers.june(day)) else return 0
  kept.gauges[0].entry.to_int() else never
}

// What a tab last saw saved, what it has, what Undo would go back to, and what it has to own up to.
data Known { seen: Figures, held: Figures, steps: List<Figures> = [], lost: Set<Thing> = Set() }

fn Known.hear(edit self, saved: Figures) {
  if saved == @seen { return }
  for i, thing in Thing.all {
    if saved[i] == @seen[i] { continue }
    if @held[i] != @seen[i] and @held[i] != saved[i] { @lost.add(thing) }
    @held[i] = saved[i]
  }

  @seen = saved
  @steps = []
}

test "in any order, no tab loses what another saved, or drops its own changes without saying so" {
  set_time_limit(120s)
  var rng = random.new(each(0..8)), saved = List.filled(Thing.all.size, 0)
  var known = List.filled(2, Known { seen: saved, held: saved })

  // Each has a browser of its own, so that the test can choose which saves it hears of.
  tabs = [open_tab("/", browser: "first"), open_tab("/", browser: "second")]
  for _ in 0..16 {
    (at, is_full, is_heard) = (rng.below(2), rng.below(2) == 0, rng.below(2) == 0)
    (tab, other) = (tabs[at], tabs[1 - at])
    tab.set_storage_full(is_full)
    known[at].hear(saved)
    before = copy known[at].held
    if rng.below(4) == 0 {
      tab.press_in("Today", "ctrl+z")
      if known[at].steps.pop() is some(earlier) { known[at].held = earlier }
    } else {
      thing = Thing.all[rng.below(Thing.all.size)]
      figure = before[Int(thing)] % 2 + 1
      known[at].held[Int(thing)] = figure
      known[at].steps.push(before)
      set_thing(tab, thing, figure)
    }

    if not is_full and known[at].held != before {
      saved = known[at].held
      known[at].seen = saved
      other.store(:local, "record", tab.stored(:local, "record"), is_heard: is_heard)
      if is_heard { known[1 - at].hear(saved) }
    }

    // A browser only allows ten downloads in a second.
    wait(2s)
    tab.set_storage_full(false)
    expect tab.stored(:local, "record") is none or figures(saved_record(tab)) == saved
    expect figures(filed_record(tab)) == known[at].held
    expect says_unsaved(tab) == (known[at].held != saved)
    for i, each_tab in tabs {
      expect each_tab.is_enabled("Undo") == not known[i].steps.is_empty()
      for thing in Thing.all {
        expect dropped(each_tab).any(text => text.contains(thing.label)) == known[i].lost.has(thing)
      }
    }
  }
}
