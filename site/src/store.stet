// Keeps the record in the browser, and the same in every tab. If it can't be saved, this tab goes
// on with it, and merges in whatever another tab saves meanwhile.
import json
import storage
import widgets/toasts
import ./examples
import ./merging
import ./record as records { Record }
import ./shown_day
import ./steps

const key = "record"

// The slot has this tab's last change, whether or not it could be saved. Undoing past another tab's
// change would erase it, so the steps are forgotten then.
live slot = storage.slot(key, first_record(), on.outside_change: steps.forget())

// A merge waits here for the next save, since setting the slot would save it at once.
var pending_merge: Record? = none

// The record as this tab has it, saved or not. To change it or to file it, begin from `latest`.
pub live record = @pending_merge else @slot.value

// What the storage held when this tab last looked. `text` spares reading the same save again.
data Seen { record: Record, text: Text? }

// It's only kept from a failed save until one succeeds, since the slot reads nothing in that time.
var last_seen: Seen? = none

pub live last_save_failed = @slot.has_failed

// This can be false after a failed save, if Undo or a merge has left nothing that isn't saved.
pub live has_unsaved_changes = @last_seen is some(seen) and seen.record != @record

pub live has_record = @slot.found is not none
pub live is_unreadable = @slot.is_unreadable

fn first_record() -> Record { Record(shown_day.opened_on, examples.first_sheet()) }

// The record, with any save that this tab hasn't heard of, as when the browser had put it to sleep.
pub fn latest() -> Record {
  catch_up()
  @record
}

// This replaces whatever is saved. So `changed` has to be made from `latest`, with no wait between.
pub fn save(changed: Record) {
  before = copy @record
  @slot.set(changed)
  @pending_merge = none
  if not @slot.has_failed {
    @last_seen = none
  } else if @last_seen is none {
    @last_seen = Seen { record: before, text: Storage.get(:local, key) }
  }
}

// Nothing needs to read this. Declaring it is what hears other tabs while the slot doesn't.
live listener = storage.watch(key, on.outside_change: catch_up())

task catch_up_on_waking {
  loop {
    await Window.wait_for(["visibilitychange", "pageshow"])
    catch_up()
  }
}

fn catch_up() {
  if @last_seen is none { @slot.read_again() }

  // Reading a long record takes time, in which another tab may save again.
  while @last_seen is some(seen) and Storage.get(:local, key) != seen.text {
    merge_in(copy seen.record, Storage.get(:local, key))
  }
}

// Nothing is saved here, or it could cross with the other tab's next key.
fn merge_in(base: Record, text: Text?) {
  // If the storage has been cleared or damaged, this tab has the only copy of all that it holds.
  saved = json.try_decode<Record>(text else "") else {
    @last_seen = Seen { record: first_record(), text }
    return
  }

  if saved != base {
    merged = merging.merge(base, @record, saved)
    @pending_merge = merged.record
    steps.forget()
    if merged.dropped.message() is some(message) {
      toasts.show(message, kind: :warning, duration: 0s)
    }
  }

  @last_seen = Seen { record: saved, text }
}
