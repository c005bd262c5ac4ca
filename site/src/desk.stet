// What the page knows. Other files read it here, and change it only through these functions.
import widgets/toasts
import ./calendar { SeasonStart }
import ./category { DayScale }
import ./district { Spot }
import ./examples
import ./logbook
import ./pasting
import ./record { Record }
import ./report
import ./sheet as sheets { Sheet }
import ./shown_day
import ./siting
import ./store
import ./tally { Memo }
import ./totals as summing

// The id of the gauge that the monitor is looking at.
pub var selected: Int? = none

// A gauge that's being dragged, and where it is now. It's only saved there once it's dropped.
// Its pin knows about the pointer, and this is here so that the patches and figures can follow.
var dragged: (Int, Spot)? = none

var memo = Memo()

pub live sheet = with_move(logbook.sheet, @dragged) else logbook.sheet
pub live gauges = @sheet.gauges
live worked_out = report.of_sheet(@sheet)
pub live survey = @worked_out.survey
pub live category = @worked_out.category
pub live silences = @worked_out.silences
pub live totals = summing.ending_on(store.record, shown_day.date, @memo)

// The silent gauge that's shown in full, which is the first unless another is selected.
pub live featured = @silences.first_where(it => it.gauge.id == @selected) else @silences.first()

task remember_tallies {
  restart on store.record, shown_day.date

  summing.prepare(edit @memo, store.record, shown_day.date)
}

fn with_move(take changed: Sheet, move: (Int, Spot)?) -> Sheet? {
  (id, spot) = try move
  changed.move(id, spot) catch _ { return none }
  changed
}

pub fn select(id: Int?) { @selected = id }

pub fn enter(id: Int, entry: Str) {
  logbook.change(it => it.enter(id, entry), part_of: :typing(id))
}

pub fn paste(id: Int, rows: List<List<Text>>) {
  filled = logbook.change(it => pasting.paste(edit it, id, rows)) catch mismatch {
    toasts.show("Nothing was pasted. {mismatch.message()}", kind: :warning)
    return
  }

  toasts.show(pasting.message(filled else return))
}

pub fn switch(id: Int, is_on: Bool) {
  logbook.change(it => it.switch(id, is_on))
  @selected = id
}

// Where one of these gives a Bool, it's whether the change was made.
pub fn set_scale(scale: DayScale) -> Bool { logbook.change(it => it.scale = scale) is not none }

pub fn set_season_start(start: SeasonStart) -> Bool {
  logbook.change_record(it => it.season_start = start) is not none
}

pub fn clear_readings() { logbook.change(it => it.clear_readings()) }

pub fn remove_examples() { logbook.change(it => it.remove_examples()) }

pub fn has_own_readings() -> Bool { logbook.latest_sheet().has_own_readings() }

pub fn show_example(example: examples.Example) {
  logbook.change(it => examples.fill_in(edit it, example))
}

pub fn kept_count() -> Size { store.latest().days.size }

pub fn replace_record(opened: Record) -> Bool {
  logbook.change_record(it => it = copy opened) is not none
}

pub fn start_over() {
  today = shown_day.today()
  if replace_record(Record(today, examples.first_sheet())) { shown_day.go_to(today) }
}

// One gauge is dragged at a time. If it comes too near another, it waits at the last spot that was
// allowed.
pub fn drag(id: Int, spot: Spot) {
  if @dragged is some((other, _)) and other != id { return }
  if with_move(logbook.sheet, (id, spot)) is none { return }
  @dragged = (id, spot)
  @selected = id
}

// Returns whether the gauge has moved.
pub fn drop(id: Int) -> Bool {
  spot = let_go(id) else return false
  was_there = logbook.sheet.gauges.any(gauge => gauge.id == id and gauge.spot == spot)
  outcome = logbook.change(it => it.move(id, spot)) catch refusal {
    explain(refusal)
    return false
  }

  outcome is not none and not was_there
}

pub fn cancel_drag(id: Int) { _ = let_go(id) }

fn let_go(id: Int) -> Spot? {
  if @dragged?.0 != id { return none }
  @dragged.take()?.1
}

// Undo or another tab may remove the gauge, whose pin then never hears the pointer lift.
task forget_drag {
  run while @dragged is some((id, _)) and logbook.sheet.index_of(id) is none

  @dragged = none
}

pub fn nudge(id: Int, spot: Spot) {
  logbook.change(it => it.move(id, spot), part_of: :nudging(id)) catch refusal { explain(refusal) }
}

// Returns the new gauge's id.
pub fn add_gauge() -> Int? {
  logbook.change(
    it => it.add(siting.unused_name(it.gauges), siting.widest_gap(it.gauges))
  ) catch refusal {
    explain(refusal)
    none
  }
}

pub fn rename(id: Int, name: Str) {
  logbook.change(it => it.rename(id, name)) catch refusal { explain(refusal) }
}

pub fn remove(id: Int) {
  logbook.change(it => it.remove(id)) catch refusal { explain(refusal) }
}

fn explain(refusal: sheets.Refusal) { toasts.show(refusal.message, kind: :warning) }
