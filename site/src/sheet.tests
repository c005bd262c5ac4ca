import ./examples { first_sheet }

fn readings(sheet: Sheet) -> List<Rain?> { sheet.stations().map(station => station.rain) }

test "a blank entry is silent, and a zero isn't" {
  expect readings(first_sheet())[8] is none and readings(first_sheet())[10] == 0.0
}

test "a mistake leaves the gauge silent, and not at its last reading" {
  var sheet = first_sheet()
  sheet.enter(1, "64.2x")
  expect readings(sheet)[0] is none and sheet.gauges[0].has_bad_entry()
  expect not sheet.gauges[8].has_bad_entry()
}

test "a gauge that's switched off keeps its entry, and comes back on with a new one" {
  var sheet = first_sheet()
  sheet.switch(2, false)
  expect readings(sheet)[1] is none and sheet.gauges[1].entry == "48.5"
  sheet.enter(2, "50")
  expect readings(sheet)[1] == 50.0
}
