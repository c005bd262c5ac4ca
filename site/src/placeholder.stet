// The first example's going.
//
// A record needs a day, so a first visit and Start over give it today's example. An only day that
// holds nothing of hers is a placeholder, even if she has cleared it or chosen another example. It
// goes when she keeps another day, in this tab or in another, and its going is no change of hers.
import ./calendar { Date }
import ./examples { network }
import ./record as records { Day, Record }
import ./sheet as sheets { Sheet }

// Nothing is hers on a day that has the starting gauges, unchanged and all on, the starting normal,
// and only blanks or an example's readings.
pub fn is_hers(day: Day) -> Bool {
  claim result
    or day.gauges.all(gauge => gauge.is_on and (gauge.is_example or gauge.entry.is_blank()))

  day.normal != examples.starting_normal
    or day.gauges.size != network.size
    or any i, gauge in day.gauges {
      gauge.name != network[i].0
        or gauge.spot != network[i].1
        or not gauge.is_on
        or gauge.has_own_entry()
    }
}

// The date of the record's placeholder, if it has one.
pub fn date_in(record: Record) -> Date? {
  [only] = record.days else return none
  if is_hers(only.value) { none } else { only.date }
}

// Whether `from` has a placeholder on this date, and `to` has no day there.
pub fn has_gone(from: Record, to: Record, date: Date) -> Bool {
  date_in(from) == date and to.kept(date) is none
}

spec fn has_same_setup(a: Sheet, b: Sheet) -> Bool {
  a.scale == b.scale and a.gauges.size == b.gauges.size and every i, gauge in a.gauges {
    gauge.is_on == b.gauges[i].is_on
      and gauge.name == b.gauges[i].name
      and gauge.spot == b.gauges[i].spot
  }
}

// Puts a sheet that she has changed in the record. If that keeps another day, a placeholder goes.
pub fn put(edit record: Record, date: Date, sheet: Sheet) {
  spec was = (old record).sheet_on(date)
  spec had_placeholder = date_in(old record) is not none
  claim record.sheet_on(date) == sheet and record.season_start == old record.season_start
  claim (record.kept(date) is none)
    == ((old record).kept(date) is none
      and sheet.gauges == was.gauges
      and sheet.scale.normal == was.scale.normal)

  // No other day is changed, kept or lost, but for the placeholder.
  claim every other: Date {
    is_replaced = had_placeholder and record.kept(date) is not none
    other == date or record.kept(other) == if is_replaced { none } else { (old record).kept(other) }
  }

  // So a reading of hers, or a gauge that she has switched off, is never lost with it.
  claim every day in old record.days {
    if day.date != date and day.gauges.any(gauge => gauge.has_own_entry() or not gauge.is_on) {
      record.kept(day.date) == day
    }
  }

  // The example never switches her gauge on, or overrides the rest of her setup, on any day.
  claim if had_placeholder and record.kept(date) is not none {
    every other: Date { has_same_setup(record.sheet_on(other), sheet) }
  }

  placeholder_date = date_in(record)
  record.put(date, sheet)
  if placeholder_date is some(going) and going != date { _ = record.remove(going) }
}

// In a merge, one tab's placeholder goes if the other tab has kept other days, and not that one.
pub fn give_way(edit merged: Record, side: Record, other: Record) {
  claim every date: Date {
    merged.kept(date) == (old merged).kept(date)
      or (merged.kept(date) is none and date_in(side) == date and other.kept(date) is none)
  }

  if date_in(side) is some(date) and other.kept(date) is none { _ = merged.remove(date) }
}
