// The dates that the page can show, and the stretches of them that it adds up.
import time

pub type Date = time.Date where 2000 <= it.year <= 2099

pub const first = Date(time.Date { year: 2000, month: 1, day: 1 })
pub const last = Date(time.Date { year: 2099, month: 12, day: 31 })

// A device's clock may be set to any year.
pub fn nearest(date: time.Date) -> Date {
  Date.of(date) else if date.year < 2000 { first } else { last }
}

pub fn step(date: Date, days: Int) -> Date? { Date.of(try date.plus_days(days)) }

// As in "4 June 2026".
pub fn in_words(date: time.Date) -> Text {
  "{date.day} {time.month_names[date.month - 1]} {date.year}"
}

test "steps cross months and leap days, and stop at the ends" {
  expect step(Date(time.Date { year: 2028, month: 3, day: 1 }), -1).map(it => in_words(it))
    == "29 February 2028"
  expect step(first, -1) is none and step(last, 1) is none
}
