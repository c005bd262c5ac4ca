// The steps that Undo and Redo go through. Each is a whole version of the record.
import extra/undo { History }
import ./calendar { Date }
import ./placeholder
import ./record { Record }

// A run of small changes that's undone as one step.
pub type Burst = typing(id: Int) | nudging(id: Int)

pub type Direction = back | forward

var history = History<Record>.new()
var burst: Burst? = none

pub live can_undo = @history.can_undo()
pub live can_redo = @history.can_redo()

// Notes a change that has been made. It's a new step, unless it carries on the same burst.
pub fn note(take before: Record, part_of: Burst?) {
  if part_of is none or part_of != @burst { @history.record(before) }
  @burst = part_of
}

pub fn end_burst() { @burst = none }

// Gives the version that's one step from this one, if there is one.
pub fn retrace(direction: Direction, take version: Record) -> Record? {
  end_burst()
  has_moved = match direction {
    :back => @history.undo(edit version)
    :forward => @history.redo(edit version)
  }

  if has_moved { version } else { none }
}

pub fn forget() {
  @history.clear()
  end_burst()
}

// The day to show when the step from `earlier` to `later` is undone or redone. It's one that she
// changed, if she changed any: the day that's shown already, or else the latest.
pub fn day_to_show(earlier: Record, later: Record, shown: Date) -> Date {
  claim if earlier.kept(result) == later.kept(result) {
    result == shown and every date: Date { earlier.kept(date) == later.kept(date) }
  }

  if has_changed(earlier, later, shown) { return shown }

  // If one placeholder took another's place, the later is on the day that she changed.
  if placeholder.date_in(earlier) is some(was) and placeholder.date_in(later) is some(date) {
    if date != was { return date }
  }

  dates = earlier.days.map(day => day.date) + later.days.map(day => day.date)
  dates.filter(date => has_changed(earlier, later, date)).max() else shown
}

// A placeholder that only comes or goes is passed over.
fn has_changed(earlier: Record, later: Record, date: Date) -> Bool {
  earlier.kept(date) != later.kept(date)
    and not placeholder.has_gone(earlier, later, date)
    and not placeholder.has_gone(later, earlier, date)
}
