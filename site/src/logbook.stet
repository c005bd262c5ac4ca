// Keeps the sheet in the browser, along with the steps that can be undone.
import json { Json }
import storage
import extra/undo { History }
import widgets/toasts
import ./examples
import ./sheet as sheets { Sheet }

// A run of small changes that's undone as one step.
pub type Burst = typing(id: Int) | nudging(id: Int)

var history = History<Sheet>.new()
var burst: Burst? = none

// Undoing past another tab's change would erase it, so the steps are forgotten then.
live store = storage.slot(
  "sheet",
  examples.first_sheet(),
  from_text: read_saved,
  on.outside_change: forget_steps(),
)

pub live sheet = @store.value
pub live can_undo = @history.can_undo()
pub live can_redo = @history.can_redo()

// Each saved gauge says whether its entry is an example's, unless an older page saved it.
data Mark is Json { is_example: Bool }
data Marks is Json { gauges: List<Mark> }

fn read_saved(text: Str) -> Sheet? {
  var saved = try json.try_decode<Sheet>(text)
  if json.try_decode<Marks>(text) is none { examples.mark_if_example(edit saved) }
  saved
}

// The example would otherwise pass for her own sheet. The warning stays until it's dismissed.
task warn_if_unreadable {
  run while @store.is_unreadable and @store.found is none

  toasts.show(
    "Your saved sheet couldn't be read. These gauges, readings and thresholds are only an example.",
    kind: :error,
    duration: 0s,
  )
}

// A tab that the browser has put to sleep doesn't hear of other tabs' saves. So this comes before
// anything that writes to the sheet, or decides what to write.
pub fn catch_up() { @store.read_again() }

task catch_up_on_waking {
  loop {
    await Window.wait_for(["visibilitychange", "pageshow"])
    catch_up()
  }
}

pub fn change<R: Owned, E>(
  make_change: pure fn(edit Sheet) -> R fails E,
  part_of: Burst? = none,
) -> R fails E {
  catch_up()
  before = copy @sheet
  outcome = @store.change(make_change)
  if @sheet == before { return outcome }
  if part_of is none or part_of != @burst { @history.record(before) }
  @burst = part_of
  outcome
}

pub fn end_burst() { @burst = none }

pub fn undo() {
  catch_up()
  var earlier = copy @sheet
  if @history.undo(edit earlier) { @store.set(earlier) }
  end_burst()
}

pub fn redo() {
  catch_up()
  var later = copy @sheet
  if @history.redo(edit later) { @store.set(later) }
  end_burst()
}

fn forget_steps() {
  @history.clear()
  end_burst()
}
