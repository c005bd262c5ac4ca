// Every day that the monitor has kept, and the settings that the days share.
import json { Json }
import ./calendar { Date, SeasonStart }
import ./category { Normal, Scale, Thresholds }
import ./examples
import ./packing { Packed }
import ./sheet as sheets { Gauge, Sheet }

pub data Day { date: Date, normal: Normal, gauges: List<Gauge> }

pub fn Day.is_hers(self) -> Bool { not examples.is_nothing_of_hers(@gauges, @normal) }

// The days are Frozen, so that the steps that can be undone share them.
pub type Record {
  pub readonly days: List<Frozen<Day>>,
  pub readonly thresholds: Thresholds,
  pub season_start: SeasonStart,
} where days.size >= 1
  claim every later in 0..@days.size {
    every earlier in 0..later { @days[earlier].date < @days[later].date }
  }
  claim every day in @days { sheets.are_sound(day.gauges) }

pub Record is Json

pub Record is StandIn {
  fn stand_in(self) -> Packed { packing.pack(self) }
  fn from_stand_in(take saved: Packed) -> Record? { packing.unpack(saved) }
}

// For a record that's read back, which may have been edited by hand.
pub fn checked(days: [Frozen<Day>], thresholds: Thresholds, season_start: SeasonStart) -> Record? {
  claim if result is some(record) {
    record.days == days and record.thresholds == thresholds and record.season_start == season_start
  }

  // No record that the page has saved is ever turned away.
  claim every record: Record {
    if record.days == days { result is not none }
  }

  if days.is_empty() { return none }
  for i, day in days {
    if i > 0 and day.date <= days[i - 1].date { return none }
    if not sheets.passes(day.gauges) { return none }
  }

  Record { days, thresholds, season_start }
}

// A record whose only day is this sheet.
pub fn Record.new(date: Date, sheet: Sheet) -> Record {
  claim result.days.size == 1 and result.days[0].date == date and result.sheet_on(date) == sheet

  Record {
    days: [day_of(date, sheet)],
    thresholds: sheet.scale.thresholds,
    season_start: calendar.usual_start,
  }
}

fn day_of(date: Date, sheet: Sheet) -> Frozen<Day> {
  Frozen.of(Day { date, normal: sheet.scale.normal, gauges: sheet.gauges })
}

// How many kept days come before this date.
fn Record.place_of(self, date: Date) -> Size {
  claim result <= @days.size and every i, day in @days { (i < result) == (day.date < date) }

  @days.partition_point(day => day.date < date)
}

pub fn Record.kept(self, date: Date) -> Frozen<Day>? {
  claim every day in @days { (result == day) == (day.date == date) }
  claim if result is some(day) { @days.has(day) }

  day = try @days.get(@place_of(date))
  if day.date == date { day } else { none }
}

// Whether the only kept day holds nothing of hers, as on a first visit.
pub fn Record.is_untouched(self) -> Bool { @days.size == 1 and not @days[0].is_hers() }

// The kept day, unless it's that one.
pub fn Record.own(self, date: Date) -> Frozen<Day>? {
  if @is_untouched() { none } else { @kept(date) }
}

// The day that one which isn't kept takes after: the nearest earlier one, or else the earliest.
spec fn Record.is_pattern(self, pattern: Day, date: Date) -> Bool {
  if pattern.date < date {
    every day in @days { not (pattern.date < day.date <= date) }
  } else {
    every day in @days { date < pattern.date <= day.date }
  }
}

pub fn Record.sheet_on(self, date: Date) -> Sheet {
  claim never panics
  claim result.scale.thresholds == @thresholds
  claim if @kept(date) is some(day) {
    result.gauges == day.gauges and result.scale.normal == day.normal
  }

  // No reading is ever carried over to another day.
  claim if @kept(date) is none { result.gauges.all(gauge => gauge.entry.is_empty()) }
  claim every day in @days {
    if @is_pattern(day.value, date) {
      result.scale.normal == day.normal
        and result.gauges.size == day.gauges.size
        and every i, gauge in day.gauges {
          result.gauges[i] == Gauge { ..gauge, entry: "", is_example: false }
        }
    }
  }

  if @kept(date) is some(day) { return @sheet_of(day.value) }
  var blank = @sheet_of(@days[max(@place_of(date) - 1, 0)].value)
  blank.clear_readings()
  blank
}

fn Record.sheet_of(self, day: Day) -> Sheet {
  proved require sheets.are_sound(day.gauges)

  Sheet.of(day.gauges, Scale { normal: day.normal, thresholds: @thresholds })
}

spec fn has_same_setup(a: Sheet, b: Sheet) -> Bool {
  a.scale == b.scale and a.gauges.size == b.gauges.size and every i, gauge in a.gauges {
    gauge.is_on == b.gauges[i].is_on
      and gauge.name == b.gauges[i].name
      and gauge.spot == b.gauges[i].spot
  }
}

// The sheet's thresholds become every day's. They aren't this day's own, so changing only those
// doesn't keep it.
pub fn Record.put(edit self, date: Date, sheet: Sheet) {
  spec was = old @sheet_on(date)
  claim @sheet_on(date) == sheet and @season_start == old @season_start
  claim (@kept(date) is none)
    == (old @kept(date) is none
      and sheet.gauges == was.gauges
      and sheet.scale.normal == was.scale.normal)

  // No other day is changed, kept or lost, but for an only day that holds nothing of hers.
  claim every other: Date {
    replaces_example = old @is_untouched() and @kept(date) is not none
    other == date or @kept(other) == if replaces_example { none } else { (old self).kept(other) }
  }

  // So a reading of hers, or a gauge that she has switched off, is never lost with it.
  claim every day in old @days {
    if day.date != date and day.gauges.any(gauge => gauge.has_own_entry() or not gauge.is_on) {
      @kept(day.date) == day
    }
  }

  // The example never switches her gauge on, or overrides the rest of her setup, on any day.
  claim if old @is_untouched() and @kept(date) is not none {
    every other: Date { has_same_setup(@sheet_on(other), sheet) }
  }

  before = @sheet_on(date)
  @thresholds = sheet.scale.thresholds
  if sheet.gauges == before.gauges and sheet.scale.normal == before.scale.normal { return }
  place = @place_of(date)
  if @is_untouched() {
    @days = [day_of(date, sheet)]
  } else if @kept(date) is none {
    @days.insert(place, day_of(date, sheet))
  } else {
    @days[place] = day_of(date, sheet)
  }
}

pub fn Record.set_thresholds(edit self, thresholds: Thresholds) { @thresholds = thresholds }

// Makes this date as it is in `other`, kept or not. Returns false if that would leave no day.
pub fn Record.take_day(edit self, other: Record, date: Date) -> Bool {
  claim result == (other.kept(date) is not none or old @days.any(day => day.date != date))
  claim every any_date: Date {
    @kept(any_date)
      == if result and any_date == date { other.kept(date) } else { (old self).kept(any_date) }
  }

  (place, is_kept) = (@place_of(date), @kept(date) is not none)
  if other.kept(date) is some(day) {
    if is_kept { @days[place] = day } else { @days.insert(place, day) }
  } else if is_kept {
    if @days.size == 1 { return false }
    _ = @days.remove(place)
  }

  true
}

// The day to show when the step from this record to `later` is undone or redone. It's one that
// changes, if any does: the day that's shown already, or else the latest. An example that only
// comes or goes along with her own days is passed over.
pub fn Record.day_to_show(self, later: Record, shown: Date) -> Date {
  claim if @kept(result) == later.kept(result) {
    result == shown and every date: Date { @kept(date) == later.kept(date) }
  }

  if @kept(shown) != later.kept(shown) and @own(shown) != later.own(shown) { return shown }
  dates = @days.map(day => day.date) + later.days.map(day => day.date)
  changed = dates.filter(date => @kept(date) != later.kept(date))

  // If one example took another's place, the later is on the day that she changed.
  changed.filter(date => @own(date) != later.own(date)).max() else changed.last() else shown
}
