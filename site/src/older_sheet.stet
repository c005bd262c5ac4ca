// Before it had dates, the page kept just one sheet. This file reads that, and makes it the first
// day of a record. No other file knows how such a sheet was saved.
import format
import json { Json }
import storage
import widgets/toasts
import ./calendar
import ./category { DayScale, Expected, Normal, Scale, Thresholds }
import ./examples { Example }
import ./record { Record }
import ./sheet as sheets { Gauge, Sheet }
import ./shown_day
import ./store

// It's only read. The record has another key, so that a tab which still runs the older page can't
// save over it.
live slot = storage.slot("sheet", OlderSheet { sheet: examples.first_sheet() }, from_text: read)

pub live is_unreadable = @slot.is_unreadable

// It's saved at once, or it would become tomorrow's readings if she changed nothing today.
task keep_as_today {
  older = awaiting_date() else return
  store.save(Record(shown_day.opened_on, older))
  toasts.show(
    "The page now keeps every day. Your saved sheet had no date, so it's kept as today, {calendar.in_words(shown_day.opened_on)}.",
    duration: 0s,
  )
}

// It never takes the place of a record, even one that can't be read.
fn awaiting_date() -> Sheet? {
  if store.has_record or store.is_unreadable { none } else { @slot.found?.sheet }
}

// The sheet as it was saved, which may have been edited by hand.
data Saved { gauges: List<Gauge>, scale: SavedScale }
data SavedScale { normal: Expected, thresholds: format.Flat<Thresholds> }

Saved is Json

// The sheet once it has been checked.
data OlderSheet { sheet: Sheet }

OlderSheet is Json

// A slot's type has to be writable too, though this one is never written.
OlderSheet is StandIn {
  fn stand_in(self) -> Saved {
    thresholds = format.Flat(@sheet.scale.thresholds)
    Saved { gauges: @sheet.gauges, scale: SavedScale { normal: @sheet.scale.normal, thresholds } }
  }

  fn from_stand_in(take saved: Saved) -> OlderSheet? {
    normal = try Normal.of(saved.scale.normal)
    scale = Scale { normal, thresholds: saved.scale.thresholds.value }
    OlderSheet { sheet: try checked(saved.gauges, scale) }
  }
}

fn read(text: Str) -> OlderSheet? {
  var older = try json.try_decode<OlderSheet>(text)

  // The earliest pages saved no marks. No name or entry can hold this key, as its quotes are
  // escaped.
  marks = text.split_text(`"is_example":`).list().size - 1
  if marks < older.sheet.gauges.size { mark_if_example(edit older.sheet) }
  older
}

fn checked(gauges: [Gauge], scale: DayScale) -> Sheet? {
  claim if result is some(sheet) { sheet.gauges == gauges and sheet.scale == scale }

  if sheets.passes(gauges) { Sheet.of(gauges, scale) } else { none }
}

// No sheet that the page once saved is ever turned away.
pub proof fn every_sheet_passes(sheet: Sheet) {
  claim OlderSheet.from_stand_in(OlderSheet { sheet }.stand_in())?.sheet == sheet
}

// For a sheet that was saved without marks. If all its entries are one example day's, they're
// marked, and otherwise they're hers.
fn mark_if_example(edit older: Sheet) {
  claim older.scale == old older.scale and older.gauges.size == old older.gauges.size
  claim older.gauges == old older.gauges or every i, was in old older.gauges {
    older.gauges[i] == Gauge { ..was, is_example: not was.entry.is_blank() }
  }

  if not Example.all.any(it => older.gauges.all(gauge => could_have_left(it, gauge))) { return }
  for at, gauge in copy older.gauges {
    invariant every i, was in old older.gauges {
      older.gauges[i]
        == if i < at { Gauge { ..was, is_example: not was.entry.is_blank() } } else { was }
    }

    older.enter_example(gauge.id, gauge.entry)
  }
}

// A gauge that was moved after the day was entered still has its starting entry, and one that was
// added has none.
fn could_have_left(example: Example, gauge: Gauge) -> Bool {
  entries = example.entries.split(',').list()
  starting = if 1 <= gauge.id <= entries.size { entries[gauge.id - 1] } else { "" }
  gauge.entry == example.entry_at(gauge.spot) or gauge.entry == starting
}
