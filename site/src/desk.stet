// What the page knows. Other files read it here, and change it only through these functions.
import ./examples
import ./survey

pub var sheet = examples.first_sheet()

// The id of the gauge that the monitor is looking at.
pub var selected: Int? = none

pub live gauges = @sheet.gauges
pub live stations = @sheet.stations()
pub live day = survey.survey(@stations)

pub fn select(id: Int?) { @selected = id }

pub fn enter(id: Int, entry: Str) { @sheet.enter(id, entry) }

pub fn switch(id: Int, is_on: Bool) {
  @sheet.switch(id, is_on)
  @selected = id
}
