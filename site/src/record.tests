import ./examples { first_sheet }
import ./helpers { changed, june, kept_days }

// 10 June is the example, with one reading of hers. On 20 June, Mandi is off and the normal is 9
// mm.
fn two_days() -> Record {
  var record = Record(june(10), first_sheet())
  record = changed(record, 10, it => it.enter(9, "40"))
  record = changed(record, 20, it => {
    it.switch(3, false)
    it.scale.normal = 9
  })

  record
}

test "a day that isn't kept is blank, and takes after the nearest earlier one or the earliest" {
  (day, is_like_first) = each((1, true), (11, true), (19, true), (21, false))
  sheet = two_days().sheet_on(june(day))
  expect sheet.gauges.all(gauge => gauge.entry == "" and not gauge.is_example)
  expect sheet.gauges[2].is_on == is_like_first
  expect sheet.scale.normal == if is_like_first { 18 } else { 9 }
}

test "a day is kept once it's changed, and the others stay as they were" {
  var record = two_days()
  record = changed(record, 15, it => it.enter(1, ""))
  expect record == two_days()

  record = changed(record, 15, it => it.enter(1, "7"))
  record = changed(record, 2, it => it.scale.normal = 5)
  record = changed(record, 15, it => it.enter(2, "8"))
  expect kept_days(record) == [2, 10, 15, 20]
  expect record.sheet_on(june(15)).gauges[..3].map(gauge => gauge.entry) == ["7", "8", ""]
  for day in [10, 20] {
    expect record.sheet_on(june(day)) == two_days().sheet_on(june(day))
  }
}

test "the thresholds are every day's, and changing them keeps no day" {
  var record = two_days()
  record = changed(record, 15, it => it.scale.thresholds.excess = 35)
  expect kept_days(record) == [10, 20]
    and record.sheet_on(june(each(1, 10, 20))).scale.thresholds.excess == 35
}

test "a saved record reads back, unless it breaks a rule" {
  saved = json.encode(two_days())
  expect json.try_decode<Record>(saved) == two_days()
  (good, bad) = each(
    ("2026-06-20", "2026-06-10"),
    ("2026-06-20", "2026-06-01"),
    ("2026-06-20", "2100-01-01"),
    ("2026-06-10", "1999-12-31"),
    (`"normal":9.0`, `"normal":2000.1`),
    (`"deficient":20.0`, `"deficient":70.0`),
    (",640,", ",1,"),
    (`"Barrage"`, `"mandi"`),
    (`"64.2",`, ""),
    (`"sites"`, `"sights"`),
  )
  expect json.try_decode<Record>(saved.replace(good, bad)) is none
}
