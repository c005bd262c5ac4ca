// Every day that the monitor has kept, and the settings that the days share.
import json { Json }
import ./calendar { Date, SeasonStart }
import ./category { Normal, Scale, Thresholds }
import ./packing { Packed }
import ./sheet as sheets { Gauge, Sheet }

pub data Day { date: Date, normal: Normal, gauges: List<Gauge> }

// The days are Frozen, so that the steps that can be undone share them.
pub type Record {
  pub readonly days: List<Frozen<Day>>,
  pub readonly thresholds: Thresholds,
  pub season_start: SeasonStart,
} where days.size >= 1
  claim every later in 0..@days.size {
    every earlier in 0..later { @days[earlier].date < @days[later].date }
  }
  claim every day in @days { sheets.are_sound(day.gauges) }

pub Record is Json

pub Record is StandIn {
  fn stand_in(self) -> Packed { packing.pack(self) }
  fn from_stand_in(take saved: Packed) -> Record? { packing.unpack(saved) }
}

// For a record that's read back, which may have been edited by hand.
pub fn checked(days: [Frozen<Day>], thresholds: Thresholds, season_start: SeasonStart) -> Record? {
  claim if result is some(record) {
    record.days == days and record.thresholds == thresholds and record.season_start == season_start
  }

  // No record that the page has saved is ever turned away.
  claim every record: Record {
    if record.days == days { result is not none }
  }

  if days.is_empty() { return none }
  for i, day in days {
    if i > 0 and day.date <= days[i - 1].date { return none }
    if not sheets.passes(day.gauges) { return none }
  }

  Record { days, thresholds, season_start }
}

// A record whose only day is this sheet.
pub fn Record.new(date: Date, sheet: Sheet) -> Record {
  claim result.days.size == 1 and result.days[0].date == date and result.sheet_on(date) == sheet

  Record {
    days: [day_of(date, sheet)],
    thresholds: sheet.scale.thresholds,
    season_start: calendar.usual_start,
  }
}

fn day_of(date: Date, sheet: Sheet) -> Frozen<Day> {
  Frozen.of(Day { date, normal: sheet.scale.normal, gauges: sheet.gauges })
}

// How many kept days come before this date.
fn Record.place_of(self, date: Date) -> Size {
  claim result <= @days.size and every i, day in @days { (i < result) == (day.date < date) }

  @days.partition_point(day => day.date < date)
}

pub fn Record.kept(self, date: Date) -> Frozen<Day>? {
  claim every day in @days { (result == day) == (day.date == date) }
  claim if result is some(day) { @days.has(day) }

  day = try @days.get(@place_of(date))
  if day.date == date { day } else { none }
}

// The day that one which isn't kept takes after: the nearest earlier one, or else the earliest.
spec fn Record.is_pattern(self, pattern: Day, date: Date) -> Bool {
  if pattern.date < date {
    every day in @days { not (pattern.date < day.date <= date) }
  } else {
    every day in @days { date < pattern.date <= day.date }
  }
}

pub fn Record.sheet_on(self, date: Date) -> Sheet {
  claim never panics
  claim result.scale.thresholds == @thresholds
  claim if @kept(date) is some(day) {
    result.gauges == day.gauges and result.scale.normal == day.normal
  }

  // No reading is ever carried over to another day.
  claim if @kept(date) is none { result.gauges.all(gauge => gauge.entry.is_empty()) }
  claim every day in @days {
    if @is_pattern(day.value, date) {
      result.scale.normal == day.normal
        and result.gauges.size == day.gauges.size
        and every i, gauge in day.gauges {
          result.gauges[i] == Gauge { ..gauge, entry: "", is_example: false }
        }
    }
  }

  if @kept(date) is some(day) { return @sheet_of(day.value) }
  var blank = @sheet_of(@days[max(@place_of(date) - 1, 0)].value)
  blank.clear_readings()
  blank
}

fn Record.sheet_of(self, day: Day) -> Sheet {
  proved require sheets.are_sound(day.gauges)

  Sheet.of(day.gauges, Scale { normal: day.normal, thresholds: @thresholds })
}

// The sheet's thresholds become every day's. They aren't this day's own, so changing only those
// doesn't keep it.
pub fn Record.put(edit self, date: Date, sheet: Sheet) {
  spec was = old @sheet_on(date)
  claim @sheet_on(date) == sheet and @season_start == old @season_start
  claim (@kept(date) is none)
    == (old @kept(date) is none
      and sheet.gauges == was.gauges
      and sheet.scale.normal == was.scale.normal)

  // No other day is changed, kept or lost.
  claim every other: Date { other == date or @kept(other) == (old self).kept(other) }

  before = @sheet_on(date)
  @thresholds = sheet.scale.thresholds
  if sheet.gauges == before.gauges and sheet.scale.normal == before.scale.normal { return }
  @keep(day_of(date, sheet))
}

// It takes the place of any day that has its date.
pub fn Record.keep(edit self, day: Frozen<Day>) {
  proved require sheets.are_sound(day.gauges)
  claim @thresholds == old @thresholds and @season_start == old @season_start
  claim every date: Date {
    @kept(date) == if date == day.date { some(day) } else { (old self).kept(date) }
  }

  place = @place_of(day.date)
  if @kept(day.date) is none { @days.insert(place, day) } else { @days[place] = day }
}

// Returns false, and leaves the day, if the record has no other.
pub fn Record.remove(edit self, date: Date) -> Bool {
  claim result == old @days.any(day => day.date != date)
  claim @thresholds == old @thresholds and @season_start == old @season_start
  claim every other: Date {
    @kept(other) == if result and other == date { none } else { (old self).kept(other) }
  }

  if @kept(date) is none { return true }
  if @days.size == 1 { return false }
  _ = @days.remove(@place_of(date))
  true
}

pub fn Record.set_thresholds(edit self, thresholds: Thresholds) { @thresholds = thresholds }
