import ./examples { first_sheet }
import ./helpers { changed, june }

// A first visit, on 10 June.
fn example() -> Record { Record(june(10), first_sheet()) }

fn entered(record: Record, day: Int, entry: Str) -> Record {
  changed(record, day, it => it.enter(1, entry))
}

// Each kept day with its first entry, and then the days whose changes were dropped.
fn outcome(base: Record, unsaved: Record, saved: Record) -> (List<Text>, List<Int>) {
  merged = merge(base, unsaved, saved)
  (
    merged.record.days.map(day => "{day.date.day}: {day.gauges[0].entry}"),
    merged.dropped.dates.map(date => Int(date.day)),
  )
}

test "a saved day stands whole, though the tabs changed different gauges, and agreeing is no clash" {
  base = entered(example(), 1, "5")
  saved = changed(base, 1, it => it.enter(2, "7"))
  expect merge(base, entered(base, 1, "6"), saved).record == saved
  expect outcome(base, entered(base, 1, "6"), saved) == (["1: 5"], [1])
  expect merge(base, saved, saved).dropped.message() is none
}

test "the example's going in one tab doesn't clash with her reading on its day in the other" {
  (today, yesterday) = (entered(example(), 10, "5"), entered(example(), 9, "6"))
  expect outcome(example(), today, yesterday) == (["9: 6", "10: 5"], [])
  expect outcome(example(), yesterday, today) == (["9: 6", "10: 5"], [])
}

test "an example that's all one tab has goes, if the other has kept a day" {
  hers = entered(example(), 9, "6")
  other = changed(example(), 10, it => if each(false, true) { it.clear_readings() })
  expect outcome(example(), hers, other) == (["9: 6"], [])
  expect outcome(example(), other, hers) == (["9: 6"], [])
}

test "starting over in either tab erases only the days that it had, and never another's change" {
  base = entered(entered(example(), 1, "1"), 2, "2")
  more = entered(entered(base, 2, "22"), 3, "3")
  expect outcome(base, example(), more) == (["2: 22", "3: 3"], [2])
  expect outcome(base, more, example()) == (["3: 3"], [2])
}

test "if each tab took away the other's last day, the saved one stays" {
  (first, second) = (entered(example(), 1, "1"), entered(example(), 2, "2"))
  expect outcome(entered(first, 2, "2"), first, second) == (["2: 2"], [2])
}

test "a file that couldn't be saved still replaces the only day, if that's unchanged" {
  (base, opened) = (entered(example(), 1, "1"), entered(example(), 2, "2"))
  expect outcome(base, opened, changed(base, 1, it => it.scale.thresholds.excess = 35))
    == (["2: 2"], [])
}

test "the message names all that was dropped" {
  expect Dropped { dates: [june(4), june(6)], thresholds: true, season_start: true }.message()
    == "Your unsaved changes to 4 June 2026, 6 June 2026, the thresholds and the season's start were dropped, because another tab saved different ones."
}
