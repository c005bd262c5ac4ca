// The steps that Undo and Redo go through. Each is a whole version of the record.
import extra/undo { History }
import ./record { Record }

// A run of small changes that's undone as one step.
pub type Burst = typing(id: Int) | nudging(id: Int)

pub type Direction = back | forward

var history = History<Record>.new()
var burst: Burst? = none

pub live can_undo = @history.can_undo()
pub live can_redo = @history.can_redo()

// Notes a change that has been made. It's a new step, unless it carries on the same burst.
pub fn note(take before: Record, part_of: Burst?) {
  if part_of is none or part_of != @burst { @history.record(before) }
  @burst = part_of
}

pub fn end_burst() { @burst = none }

// Gives the version that's one step from this one, if there is one.
pub fn retrace(direction: Direction, take version: Record) -> Record? {
  end_burst()
  has_moved = match direction {
    :back => @history.undo(edit version)
    :forward => @history.redo(edit version)
  }

  if has_moved { version } else { none }
}

pub fn forget() {
  @history.clear()
  end_burst()
}
