import ./examples

type Id = Int where 1 <= it <= 3
type Offset = Int where 0 <= it < 4
type Change = enter(Text) | example | switch | move | rename | remove | add

test "any record comes back from the browser as it was" (changes: List<(Offset, Id, Change)>) {
  var record = Record(calendar.first, examples.first_sheet())
  for (offset, id, change) in changes {
    date = calendar.step(calendar.first, offset) else never
    var changed = record.sheet_on(date)
    match change {
      :enter(entry) => changed.enter(id, entry)
      :example => changed.enter_example(id, "5")
      :switch => changed.switch(id, false)
      :move => changed.move(id, Spot { x: 400, y: 500 + offset }) catch :crowded {}
      :rename => changed.rename(id, "Ford {id}")
      :remove => changed.remove(id)
      :add => _ = changed.add("New", Spot { x: 300, y: 500 }) catch :crowded | :name_taken {}
    }

    record.put(date, changed)
  }

  expect json.try_decode<Record>(json.encode(record)) == record
}

test "a record in the browser's saved form is read, and saved again the same" {
  saved = [
    `{"thresholds":{"large_deficient":60.0,"deficient":35.0,"excess":20.0,"large_excess":60.0},`,
    `"season_start":{"day":2,"month":6},"days":[`,
    `{"date":"2026-06-01","normal":18.0,"sites":[[1,"Mandi",704,654],[7,"Old Fort",580,660]],`,
    `"entries":["41.0","nil"],"off":[],"marked":[1]},`,
    `{"date":"2026-06-04","normal":10.0,"entries":["","T"],"off":[7],"marked":[]}]}`,
  ].join("")
  record = json.decode<Record>(saved)
  expect record.days[1].gauges[1]
    == Gauge { id: 7, name: "Old Fort", spot: Spot { x: 580, y: 660 }, entry: "T", is_on: false }
  expect record.days[0].gauges[0].is_example and json.encode(record) == saved
}
