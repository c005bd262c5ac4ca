import ./district { Spot }

const scale = category.usual_scale(10)

fn band(category: Category, from: Rain, to: Rain) -> Band { Band { category, from, to } }

test "a gauge with a quarter of the land, where the rest had 10 mm" {
  // The average is 7.5 mm and a quarter of the reading, and the thresholds are 8, 12 and 16 mm.
  expect solve(Line { if_dry: ExactDepth { total: 300, weight: 4 }, area: 1 }, scale) == [
    band(:deficient, 0, 2.0), band(:normal, 2.1, 17.9), band(:excess, 18.0, 33.9),
    band(:large_excess, 34.0, 2000),
  ]
}

test "no reading can matter once the rest of the district is soaked" {
  expect solve(Line { if_dry: ExactDepth { total: 640, weight: 4 }, area: 1 }, scale)
    == [band(:large_excess, 0, 2000)]
}

test "a gauge with a tiny patch may need more rain than has ever fallen" {
  expect solve(Line { if_dry: ExactDepth { total: 1_000_000, weight: 10_000 }, area: 1 }, scale)
    == [band(:normal, 0, 2000)]
}

test "when every gauge is silent, the first to report decides alone" {
  stations = [
    Station { spot: Spot { x: 300, y: 500 }, rain: none },
    Station { spot: Spot { x: 700, y: 500 }, rain: none },
  ]
  expect outlook(stations, 1, scale).bands == [
    band(:no_rain, 0, 0), band(:large_deficient, 0.1, 4.0), band(:deficient, 4.1, 8.0),
    band(:normal, 8.1, 11.9), band(:excess, 12.0, 15.9), band(:large_excess, 16.0, 2000),
  ]
}
