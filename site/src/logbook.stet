// Makes each of her changes to the record, and takes it back.
import ./placeholder
import ./record { Record }
import ./sheet as sheets { Sheet }
import ./shown_day
import ./steps { Burst, Direction }
import ./store

// The sheet of the day that's shown.
pub live sheet = store.record.sheet_on(shown_day.date)

// That sheet as a change would find it, with any save that this tab has slept through.
pub fn latest_sheet() -> Sheet { store.latest().sheet_on(shown_day.date) }

pub fn change<R: Owned, E>(
  make_change: pure fn(edit Sheet) -> R fails E,
  part_of: Burst? = none,
) -> ignorable R? fails E {
  shown = shown_day.date
  change_record(it => {
    var changed = it.sheet_on(shown)
    outcome = make_change(edit changed)
    placeholder.put(edit it, shown, changed)
    outcome
  }, part_of: part_of)
}

// Gives none, and changes nothing, while she's being asked which day she wants.
pub fn change_record<R: Owned, E>(
  make_change: pure fn(edit Record) -> R fails E,
  part_of: Burst? = none,
) -> ignorable R? fails E {
  if not shown_day.may_change() { return none }
  before = store.latest()
  var changed = copy before
  outcome = make_change(edit changed)
  if changed != before { steps.note(before, part_of) }
  store.save(changed)
  outcome
}

pub fn undo() { retrace(:back) }
pub fn redo() { retrace(:forward) }

fn retrace(direction: Direction) {
  if not shown_day.may_change() { return }
  current = store.latest()
  version = steps.retrace(direction, current) else return
  shown_day.go_to(match direction {
    :back => steps.day_to_show(version, current, shown_day.date)
    :forward => steps.day_to_show(current, version, shown_day.date)
  })

  store.save(version)
}
