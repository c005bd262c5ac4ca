// What the page knows. Other files read it here, and change it only through these functions.
import ./category { Scale }
import ./logbook
import ./silence
import ./survey

// The id of the gauge that the monitor is looking at.
pub var selected: Int? = none

pub live sheet = logbook.sheet
pub live gauges = @sheet.gauges
pub live day = survey.survey(@sheet.stations())
pub live silences = silence.find_silences(@sheet)

// The silent gauge that's shown in full, which is the first unless another is selected.
pub live featured = @silences.first_where(it => it.gauge.id == @selected) else @silences.first()

pub fn select(id: Int?) { @selected = id }

pub fn enter(id: Int, entry: Str) {
  logbook.change(it => it.enter(id, entry), part_of: :typing(id))
}

pub fn switch(id: Int, is_on: Bool) {
  logbook.change(it => it.switch(id, is_on))
  @selected = id
}

pub fn set_scale(scale: Scale) { logbook.change(it => it.scale = scale) }

pub fn clear_readings() { logbook.change(it => it.clear_readings()) }
