fn field(width: Column, height: Int) -> List<Span> {
  List.filled(Size(height), Span { from: 0, to: width })
}

test "two gauges part the land halfway between them" {
  sites: List<Spot?> = [Spot { x: 1, y: 0 }, Spot { x: 4, y: 0 }]
  expect divide(sites, field(10, 2)).areas == [6, 14]
}

test "a silent gauge's land goes to its neighbors" {
  (west, middle, east) = (Spot { x: 0, y: 0 }, Spot { x: 5, y: 0 }, Spot { x: 11, y: 0 })
  expect divide([west, middle, east], field(12, 1)).areas == [3, 6, 3]
  expect divide([west, none, east], field(12, 1)).areas == [6, 0, 6]
}

test "a plot that's as near to two gauges is counted once" {
  sites: List<Spot?> = [Spot { x: 0, y: 0 }, Spot { x: 0, y: 2 }]
  expect divide(sites, field(4, 3)).areas == [8, 4]
}

test "a lone gauge has the whole district" {
  patches = divide([none, Spot { x: 480, y: 540 }], district.land)
  expect patches.areas == [0, district.land.sum(span => span.size())]
}
