import ./examples { first_sheet }

fn readings(sheet: Sheet) -> List<Rain?> { sheet.stations().map(station => station.rain) }

test "a blank entry is silent, and a zero isn't" {
  expect readings(first_sheet())[8] is none and readings(first_sheet())[10] == 0.0
}

test "a mistake leaves the gauge silent, and not at its last reading" {
  var sheet = first_sheet()
  sheet.enter(1, "64.2x")
  expect readings(sheet)[0] is none and sheet.gauges[0].has_bad_entry()
  expect not sheet.gauges[8].has_bad_entry()
}

test "a gauge that's switched off keeps its entry and takes a new one, but stays silent" {
  var sheet = first_sheet()
  sheet.switch(2, false)
  expect readings(sheet)[1] is none and sheet.gauges[1].entry == "48.5"
  sheet.enter(2, "50")
  expect readings(sheet)[1] is none
  sheet.switch(2, true)
  expect readings(sheet)[1] == 50.0
}

test "a gauge can't be moved out of the district, or on top of another" {
  var sheet = first_sheet()
  expect sheet.move(1, Spot { x: 0, y: 0 }) fails Refusal.outside
  expect sheet.move(1, Spot { x: 580, y: 679 }) fails Refusal.crowded
  expect sheet.move(1, Spot { x: 594, y: 674 }) fails Refusal.crowded
  sheet.move(1, Spot { x: 596, y: 672 })
  sheet.move(1, Spot { x: 580, y: 680 })
  sheet.move(1, Spot { x: 580, y: 681 })
  expect sheet.gauges[0].spot == Spot { x: 580, y: 681 }
}

test "names are trimmed, and can't be blank or shared" {
  var sheet = first_sheet()
  expect sheet.rename(1, "  ") fails Refusal.bad_name
  expect sheet.rename(1, "old fort") fails Refusal.name_taken
  sheet.rename(1, " कचहरी ")
  sheet.rename(2, "OLD FORT")
  expect sheet.gauges[..2].map(gauge => Text(gauge.name)) == ["कचहरी", "OLD FORT"]
}

test "a new gauge can't take a name that's in use" {
  var sheet = first_sheet()
  name: Name = each("Mandi", "MANDI", " mandi ")
  expect sheet.add(name, Spot { x: 200, y: 520 }) fails Refusal.name_taken

  expect sheet == first_sheet()
}

test "there are from 1 to 24 gauges" {
  var sheet = first_sheet()
  for n in 0..12 { _ = sheet.add("New {n}", Spot { x: 200 + 30 * n, y: 520 }) }
  expect sheet.add("New", Spot { x: 800, y: 520 }) fails Refusal.full
  for id in 1..24 { sheet.remove(id) }
  expect sheet.remove(24) fails Refusal.last_gauge
}
