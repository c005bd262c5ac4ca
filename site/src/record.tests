import time
import ./district
import ./examples { first_sheet }

fn june(day: Int) -> Date {
  Date(time.Date.of(2026, 6, day) else panic("June has no such day"))
}

fn Record.change(edit self, day: Int, make_change: fn(edit Sheet)) {
  var sheet = @sheet_on(june(day))
  make_change(edit sheet)
  @put(june(day), sheet)
}

fn Record.dates(self) -> List<Int> { @days.map(day => Int(day.date.day)) }

// 10 June is the example, with one reading of hers. On 20 June, Mandi is off and the normal is 9
// mm.
fn two_days() -> Record {
  var record = Record(june(10), first_sheet())
  record.change(10, it => it.enter(9, "40"))
  record.change(20, it => {
    it.switch(3, false)
    it.scale.normal = 9
  })

  record
}

test "a day that isn't kept is blank, and takes after the nearest earlier one or the earliest" {
  (day, is_like_first) = each((1, true), (11, true), (19, true), (21, false))
  sheet = two_days().sheet_on(june(day))
  expect sheet.gauges.all(gauge => gauge.entry == "" and not gauge.is_example)
  expect sheet.gauges[2].is_on == is_like_first
  expect sheet.scale.normal == if is_like_first { 18 } else { 9 }
}

test "a day is kept once it's changed, and the others stay as they were" {
  var record = two_days()
  record.change(15, it => it.enter(1, ""))
  expect record == two_days()

  record.change(15, it => it.enter(1, "7"))
  record.change(2, it => it.scale.normal = 5)
  record.change(15, it => it.enter(2, "8"))
  expect record.dates() == [2, 10, 15, 20]
  expect record.sheet_on(june(15)).gauges[..3].map(gauge => gauge.entry) == ["7", "8", ""]
  for day in [10, 20] {
    expect record.sheet_on(june(day)) == two_days().sheet_on(june(day))
  }
}

test "an only day goes when another is kept, unless any one thing on it is hers" {
  touch = each(0..=10)
  var record = Record(june(10), first_sheet())
  record.change(10, it => match touch {
    0 => it.scale.thresholds.excess = 35
    1 => it.clear_readings()
    2 => examples.fill_in(edit it, :wet_hills)
    3 => it.enter(1, "  ")
    4 => it.enter(1, "64.2")
    5 => it.enter(9, "nil")
    6 => it.switch(12, false)
    7 => it.scale.normal = 18.1
    8 => it.rename(12, "salt road") catch _ { never }
    9 => it.move(12, district.Spot { x: 236, y: 701 }) catch _ { never }
    else => it.remove(12) catch _ { never }
  })

  // Neither looking at another day nor changing the thresholds keeps it.
  other = each(2, 20)
  record.change(other, it => it.scale.thresholds.deficient = 25)
  expect record.dates() == [10]
  record.change(other, it => it.enter(3, "5"))
  expect record.dates() == if touch <= 3 { [other] } else { [10, other].sorted() }
}

test "an example that isn't the only day stays, when the record is read and when it's changed" {
  days = [day_of(june(10), first_sheet()), two_days().days[1]]
  saved = checked(days, two_days().thresholds, calendar.usual_start) else never
  var record = json.decode<Record>(json.encode(saved))
  record.change(15, it => it.enter(1, "7"))
  expect record.dates() == [10, 15, 20]
}

test "the thresholds are every day's, and changing them keeps no day" {
  var record = two_days()
  record.change(15, it => it.scale.thresholds.excess = 35)
  expect record.dates() == [10, 20]
    and record.sheet_on(june(each(1, 10, 20))).scale.thresholds.excess == 35
}

test "a saved record reads back, unless it breaks a rule" {
  saved = json.encode(two_days())
  expect json.try_decode<Record>(saved) == two_days()
  (good, bad) = each(
    ("2026-06-20", "2026-06-10"),
    ("2026-06-20", "2026-06-01"),
    ("2026-06-20", "2100-01-01"),
    ("2026-06-10", "1999-12-31"),
    (`"normal":9.0`, `"normal":2000.1`),
    (`"deficient":20.0`, `"deficient":70.0`),
    (",640,", ",1,"),
    (`"Barrage"`, `"mandi"`),
    (`"64.2",`, ""),
    (`"sites"`, `"sights"`),
  )
  expect json.try_decode<Record>(saved.replace(good, bad)) is none
}
