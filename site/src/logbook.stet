// Keeps the record in the browser, and makes each change to it.
import json { Json }
import storage
import widgets/toasts
import ./calendar
import ./examples
import ./merging
import ./record as records { Record }
import ./sheet as sheets { Sheet }
import ./shown_day
import ./steps { Burst, Direction }

const key = "record"

// Undoing past another tab's change would erase it, so the steps are forgotten then.
live store = storage.slot(key, first_record(), on.outside_change: steps.forget())

// The one sheet that the page kept before it had dates. It's only read. The record has another key,
// so that a tab which still runs that page can't save over it.
live undated = storage.slot("sheet", examples.first_sheet(), from_text: read_saved)

// Once a save has failed, the slot reads nothing until one succeeds. So this holds the record
// meanwhile, with what was last seen saved. `text` spares reading the same save again.
data Unsaved { record: Record, base: Record, text: Text? }

var unsaved: Unsaved? = none

live other_tabs = storage.watch(key, on.outside_change: catch_up())

pub live record = @unsaved?.record else @store.value
pub live sheet = @record.sheet_on(shown_day.date)
pub live has_failed = @store.has_failed
pub live is_unsaved = @unsaved is some(it) and it.record != it.base

fn first_record() -> Record { Record(shown_day.opened_on, examples.first_sheet()) }

// Each saved gauge says whether its entry is an example's, unless an older page saved it.
data Mark is Json { is_example: Bool }
data Marks is Json { gauges: List<Mark> }

fn read_saved(text: Str) -> Sheet? {
  var saved = try json.try_decode<Sheet>(text)
  if json.try_decode<Marks>(text) is none { examples.mark_if_example(edit saved) }
  saved
}

// It's saved at once, or it would become tomorrow's readings if she changed nothing today.
task date_older_sheet {
  if @store.found is not none or @store.is_unreadable { return }
  older = @undated.found else return
  @store.set(Record(shown_day.opened_on, older))
  hold_if_unsaved(first_record())
  toasts.show(
    "The page now keeps every day. Your saved sheet had no date, so it's kept as today, {calendar.in_words(shown_day.opened_on)}.",
    duration: 0s,
  )
}

// The example would otherwise pass for her own record. The warning stays until it's dismissed.
task warn_if_unreadable {
  run while (@store.is_unreadable or @undated.is_unreadable) and @store.found is none

  toasts.show(
    "What you saved here couldn't be read. These gauges, readings and thresholds are only an example.",
    kind: :error,
    duration: 0s,
  )
}

// A tab that the browser has put to sleep doesn't hear of other tabs' saves. So this comes before
// anything that writes to the record, or decides what to write.
pub fn catch_up() {
  if @unsaved is none { @store.read_again() }

  // Reading a long record takes time, in which another tab may save again.
  while @unsaved is some(held) and Storage.get(:local, key) != held.text {
    @unsaved = taking_in(held, Storage.get(:local, key))
  }
}

// Nothing is saved here, or it could cross with the other tab's next key.
fn taking_in(held: Unsaved, text: Text?) -> Unsaved {
  // If the storage has been cleared or damaged, this tab has the only copy of all that it holds.
  saved = json.try_decode<Record>(text else "")
    else return Unsaved { record: held.record, base: first_record(), text }

  if saved == held.base { return Unsaved { ..held, text } }
  steps.forget()
  merged = merging.merge(held.base, held.record, saved)
  if merged.dropped.message() is some(message) {
    toasts.show(message, kind: :warning, duration: 0s)
  }

  Unsaved { record: merged.record, base: saved, text }
}

task catch_up_on_waking {
  loop {
    await Window.wait_for(["visibilitychange", "pageshow"])
    catch_up()
  }
}

// Changes the sheet of the day that's shown.
pub fn change<R: Owned, E>(
  make_change: pure fn(edit Sheet) -> R fails E,
  part_of: Burst? = none,
) -> ignorable R? fails E {
  shown = shown_day.date
  change_record(it => {
    var changed = it.sheet_on(shown)
    outcome = make_change(edit changed)
    it.put(shown, changed)
    outcome
  }, part_of: part_of)
}

// Gives none, and changes nothing, while she's being asked which day she wants.
pub fn change_record<R: Owned, E>(
  make_change: pure fn(edit Record) -> R fails E,
  part_of: Burst? = none,
) -> ignorable R? fails E {
  if not shown_day.may_change() { return none }
  catch_up()
  before = copy @record
  outcome = save(make_change)
  if @record != before { steps.note(before, part_of) }
  outcome
}

pub fn undo() { retrace(:back) }
pub fn redo() { retrace(:forward) }

fn retrace(direction: Direction) {
  if not shown_day.may_change() { return }
  catch_up()
  version = steps.retrace(direction, @record) else return
  shown_day.go_to(match direction {
    :back => version.day_to_show(@record, shown_day.date)
    :forward => @record.day_to_show(version, shown_day.date)
  })

  save(it => it = copy version)
}

fn save<R: Owned, E>(make_change: pure fn(edit Record) -> R fails E) -> R fails E {
  before = copy @record
  outcome = if @unsaved is none {
    @store.change(make_change)
  } else {
    var changed = copy before
    made = make_change(edit changed)
    @store.set(changed)
    made
  }

  hold_if_unsaved(before)
  outcome
}

fn hold_if_unsaved(before: Record) {
  @unsaved = if not @store.has_failed {
    none
  } else if @unsaved is some(held) {
    Unsaved { ..held, record: @store.value }
  } else {
    Unsaved { record: @store.value, base: before, text: Storage.get(:local, key) }
  }
}
