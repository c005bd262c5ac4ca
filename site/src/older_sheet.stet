// Reads the one sheet that the page kept before it had dates.
import json { Json }
import storage
import widgets/toasts
import ./calendar
import ./examples
import ./record { Record }
import ./sheet as sheets { Sheet }
import ./shown_day
import ./store

// It's only read. The record has another key, so that a tab which still runs that page can't save
// over it.
live slot = storage.slot("sheet", examples.first_sheet(), from_text: read_saved)

pub live is_unreadable = @slot.is_unreadable

// It's saved at once, or it would become tomorrow's readings if she changed nothing today.
task keep_as_today {
  older = awaiting_date() else return
  store.save(Record(shown_day.opened_on, older))
  toasts.show(
    "The page now keeps every day. Your saved sheet had no date, so it's kept as today, {calendar.in_words(shown_day.opened_on)}.",
    duration: 0s,
  )
}

// It never takes the place of a record, even one that can't be read.
fn awaiting_date() -> Sheet? {
  if store.has_record or store.is_unreadable { none } else { @slot.found }
}

// Each saved gauge says whether its entry is an example's, unless an older page saved it.
data Mark is Json { is_example: Bool }
data Marks is Json { gauges: List<Mark> }

fn read_saved(text: Str) -> Sheet? {
  var saved = try json.try_decode<Sheet>(text)
  if json.try_decode<Marks>(text) is none { examples.mark_if_example(edit saved) }
  saved
}
