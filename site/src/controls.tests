// Every control that changes the record, and how to work it. midnight.tests, store.tests and
// two_tabs.tests each try them all, so add a new one here.
import test_tabs { BrowserTab, css, role }
import ./examples
import ./helpers
import ./record { Record }
import ./record_file

// What a control is meant to overwrite, beyond its own gauge or setting.
pub type Reach = nothing | day | record

pub table Control | overwrites: Reach {
  reading         | :nothing
  paste           | :nothing
  switch          | :nothing
  arrow           | :nothing
  drag            | :nothing
  name            | :nothing
  add             | :nothing
  remove          | :nothing
  remove_examples | :nothing
  threshold       | :nothing
  season_start    | :nothing
  undo            | :nothing
  redo            | :nothing
  clear           | :day
  example         | :day
  normal          | :day
  start_over      | :record
  file            | :record
}

// Gives every control something to do, on a day that has the first example's readings. College
// then has a reading of hers, Mandi is selected, and there's a step to undo and one to redo.
pub fn prepare(tab: BrowserTab) {
  tab.type("Rain at College", "1")
  tab.type("Rain at Mandi", "2")
  tab.click("Undo")
}

// Goes as far as she can without changing the record.
pub fn begin(tab: BrowserTab, control: Control) {
  match control {
    :drag => {
      tab.hover("Dry Tank on the map")
      tab.pointer_down()
      tab.point_at(css("#map"), 200.0, 200.0)
    }
    :name => tab.type("Gauge's name", "Bazaar")
    :example => helpers.choose(tab, "A close call")
    :normal => {
      tab.click("Normal & thresholds")
      tab.type("Normal for the day", "4")
    }
    :threshold => {
      tab.click("Normal & thresholds")
      tab.type("Excess threshold", "30")
    }
    :season_start => {
      tab.click("Season's start")
      tab.type("Month", "May")
    }
    :start_over => helpers.choose(tab, "Start over…")
    :file => {
      helpers.open_file(tab, record_file.write(Record(helpers.today, examples.first_sheet())))
    }
    else => {}
  }
}

pub fn finish(tab: BrowserTab, control: Control) {
  match control {
    :reading => tab.press_in("Rain at Mandi", "7")
    :paste => tab.paste("Rain at Mandi", "7\n8")
    :switch => tab.click("Mandi is on")
    :arrow => tab.press_in("Mandi on the map", "up")
    :drag => tab.pointer_up()
    :name => tab.press("enter")
    :add => tab.click("Add a gauge")
    :remove => tab.click("Remove Mandi")
    :clear => tab.click("Clear this day")
    :remove_examples => tab.click("Remove the example's readings")
    :example => tab.click("Replace them")
    :normal | :threshold | :season_start => tab.click("Save")
    :start_over => tab.click(role(:button, "Start over"))
    :file => tab.click("Replace it")
    :undo => if tab.is_enabled("Undo") { tab.click("Undo") }
    :redo => if tab.is_enabled("Redo") { tab.click("Redo") }
  }
}
