// The dates that the page can show, and the stretches of them that it adds up.
import time

pub type Date = time.Date where 2000 <= it.year <= 2099

pub const first = Date(time.Date { year: 2000, month: 1, day: 1 })
pub const last = Date(time.Date { year: 2099, month: 12, day: 31 })

// A device's clock may be set to any year.
pub fn nearest(date: time.Date) -> Date {
  Date.of(date) else if date.year < 2000 { first } else { last }
}

pub fn step(date: Date, days: Int) -> Date? { Date.of(try date.plus_days(days)) }

// A season begins on the same day of each year, so it can't be 29 February. 2001 had none.
pub data SeasonStart { day: time.Day, month: time.Month }
  where day <= time.days_in_month(2001, month)

pub const usual_start = SeasonStart { day: 1, month: 6 }

pub fn SeasonStart.of(day: Int, month: Int) -> SeasonStart? {
  claim if result is some(start) { start.day == day and start.month == month }
  claim (result is none) == (time.Date.of(2028, month, day) is none or (day, month) == (29, 2))

  date = try time.Date.of(2001, month, day)
  SeasonStart { day: date.day, month: date.month }
}

pub const most_days = 366

// The days from `from` to `to`, both included. `from` may be in 1999.
pub data Period { from: time.Date, to: Date } where 0 <= time.days_between(from, to) < most_days

pub fn Period.dates(self) -> List<time.Date> {
  claim result.size == time.days_between(@from, @to) + 1
  claim every i, date in result { time.days_between(@from, date) == i }

  @from.through(@to)
}

pub fn week_to(date: Date) -> Period {
  claim result.to == date and time.days_between(result.from, date) == 6

  Period { from: date.plus_days(-6) else never, to: date }
}

pub fn season_to(date: Date, start: SeasonStart) -> Period {
  claim result.to == date and result.from <= date and start.falls_on(result.from)
  claim every other: time.Date { not (result.from < other <= date and start.falls_on(other)) }

  this_year = start.in_year(date.year)
  Period {
    from: if this_year <= date { this_year } else { start.in_year(date.year - 1) },
    to: date,
  }
}

spec fn SeasonStart.falls_on(self, date: time.Date) -> Bool {
  date.day == @day and date.month == @month
}

fn SeasonStart.in_year(self, year: time.Year) -> time.Date {
  time.Date { year, month: @month, day: @day }
}

// As in "4 June 2026".
pub fn in_words(date: time.Date) -> Text {
  "{date.day} {time.month_names[date.month - 1]} {date.year}"
}

test "steps cross months and leap days, and stop at the ends" {
  expect step(Date(time.Date { year: 2028, month: 3, day: 1 }), -1).map(it => in_words(it))
    == "29 February 2028"
  expect step(first, -1) is none and step(last, 1) is none
}

test "a season begins on the latest such day, which may be the day itself" {
  (day, month, to, from, size) = each(
    (1, 6, "2026-06-01", "2026-06-01", 1),
    (1, 6, "2026-05-31", "2025-06-01", 365),
    (1, 6, "2028-05-31", "2027-06-01", 366),
    (1, 3, "2028-02-29", "2027-03-01", 366),
    (31, 12, "2000-01-01", "1999-12-31", 2),
  )
  season = season_to(Date(time.Date.parse(to) else never), SeasonStart { day, month })
  expect "{season.from}" == from and season.dates().size == size
}

test "a clock that's far out gives the nearest date that can be shown" {
  expect nearest(time.Date { year: 1970, month: 6, day: 1 }) == first
  expect nearest(time.Date { year: 2100, month: 6, day: 1 }) == last
}
