// Brings together the changes that this tab couldn't save, and what another tab has saved since.
// Both began from `base`.
import ./calendar { Date }
import ./placeholder
import ./record { Record }

// The changes of this tab's that gave way.
pub data Dropped { dates: List<Date>, thresholds: Bool, season_start: Bool }

pub data Merged { record: Record, dropped: Dropped }

fn has_changed(base: Record, side: Record, date: Date) -> Bool {
  side.kept(date) != base.kept(date) and not placeholder.has_gone(base, side, date)
}

// It has that side's day, or the day was that side's placeholder, and has gone.
spec fn follows(merged: Record, side: Record, date: Date) -> Bool {
  merged.kept(date) == side.kept(date)
    or (placeholder.date_in(side) is not none and merged.kept(date) is none)
}

pub fn merge(base: Record, unsaved: Record, saved: Record) -> Merged {
  // Nothing of hers that the other tab saved is lost, and nothing of this tab's is lost unsaid.
  claim every day in saved.days {
    if placeholder.is_hers(day.value) and base.kept(day.date) != day {
      result.record.kept(day.date) == day
    }
  }

  claim every day in unsaved.days {
    if placeholder.is_hers(day.value) and base.kept(day.date) != day {
      result.record.kept(day.date) == day or result.dropped.dates.has(day.date)
    }
  }

  // A day is the saved one, whole, unless only this tab changed it.
  claim every date: Date {
    if has_changed(base, unsaved, date) and not result.dropped.dates.has(date) {
      follows(result.record, unsaved, date)
    } else {
      follows(result.record, saved, date)
    }
  }

  // A change is dropped if both changed the day differently. Otherwise only a day's removal can be,
  // since a record needs a day.
  claim every date: Date {
    differs = has_changed(base, unsaved, date) and unsaved.kept(date) != saved.kept(date)
    is_dropped = result.dropped.dates.has(date)
    if differs and not has_changed(base, saved, date) {
      not is_dropped or unsaved.kept(date) is none
    } else {
      is_dropped == differs
    }
  }

  claim (result.record.thresholds, result.dropped.thresholds)
    == settle(base.thresholds, unsaved.thresholds, saved.thresholds)
  claim (result.record.season_start, result.dropped.season_start)
    == settle(base.season_start, unsaved.season_start, saved.season_start)

  var merged = copy saved, lost = List<Date>()
  dates = differences(base, unsaved, saved)
  for date in dates {
    invariant every other: Date {
      is_done = dates.has(other) and not _rest.has(other)
      merged.kept(other)
          == if is_done and not lost.has(other) { unsaved.kept(other) } else { saved.kept(other) }
        and if is_done and not has_changed(base, saved, other) {
          not lost.has(other) or unsaved.kept(other) is none
        } else {
          lost.has(other) == is_done
        }
    }

    if has_changed(base, saved, date) or not copy_day(edit merged, unsaved, date) {
      lost.push(date)
    }
  }

  placeholder.give_way(edit merged, saved, unsaved)
  placeholder.give_way(edit merged, unsaved, saved)
  (thresholds, lost_thresholds) = settle(base.thresholds, unsaved.thresholds, saved.thresholds)
  (start, lost_start) = settle(base.season_start, unsaved.season_start, saved.season_start)
  merged.set_thresholds(thresholds)
  merged.season_start = start
  Merged {
    record: merged,
    dropped: Dropped {
      dates: lost.sorted(),
      thresholds: lost_thresholds,
      season_start: lost_start,
    },
  }
}

// The days that this tab changed, and that aren't saved like that. Those that it removed come last,
// so that there's another day to be left.
fn differences(base: Record, unsaved: Record, saved: Record) -> Set<Date> {
  claim every date: Date {
    result.has(date)
      == (has_changed(base, unsaved, date) and unsaved.kept(date) != saved.kept(date))
  }

  removed = base.days.map(day => day.date).filter(date => unsaved.kept(date) is none)
  dates = unsaved.days.map(day => day.date) + removed
  Set.of(
    dates.filter(
      date => has_changed(base, unsaved, date) and unsaved.kept(date) != saved.kept(date)
    )
  )
}

// Makes this date as it is in `side`, kept or not. Returns false if that would leave no day.
fn copy_day(edit merged: Record, side: Record, date: Date) -> Bool {
  claim result == (side.kept(date) is not none or old merged.days.any(day => day.date != date))
  claim every other: Date {
    merged.kept(other)
      == if result and other == date { side.kept(date) } else { (old merged).kept(other) }
  }

  day = side.kept(date) else return merged.remove(date)
  merged.keep(day)
  true
}

// Gives the setting that stands, and whether this tab's change to it was dropped.
fn settle<T: Equal + Copy + Owned>(base: T, unsaved: T, saved: T) -> (T, Bool) {
  claim if saved != base { result.0 == saved }
  claim if unsaved == base { result.0 == saved }
  claim result.1 == (unsaved != base and result.0 != unsaved)

  if saved == base { (unsaved, false) } else { (saved, unsaved != base and unsaved != saved) }
}

pub fn Dropped.message(self) -> Text? {
  claim (result is none) == (@dates.is_empty() and not @thresholds and not @season_start)

  var names = @dates.map(date => calendar.in_words(date))
  if @thresholds { names.push("the thresholds") }
  if @season_start { names.push("the season's start") }
  last = try names.pop()
  listed = if names.is_empty() { last } else { "{names.join(", ")} and {last}" }
  "Your unsaved changes to {listed} were dropped, because another tab saved different ones."
}
