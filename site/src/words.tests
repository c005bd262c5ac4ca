test "a gauge whose every step jumps over today's category would always change it" {
  bands = [
    Band { category: :no_rain, from: 0, to: 0 },
    Band { category: :excess, from: 0.1, to: 2000 },
  ]
  expect tipping(tippings.find(bands, :normal)) == "Any reading would change the category."
  expect bands.map(band => range(band)) == ["0.0 mm", "0.1 mm or more"]
}

test "the sentence names the nearest reading on each side, and not one further off" {
  bands = [
    Band { category: :large_deficient, from: 0, to: 1.5 },
    Band { category: :deficient, from: 1.6, to: 7 },
    Band { category: :normal, from: 7.1, to: 7.1 },
    Band { category: :large_excess, from: 7.2, to: 2000 },
  ]
  said = [Category.large_deficient, :deficient, :normal, :large_excess].map(
    current => tipping(tippings.find(bands, current))
  )
  expect said == [
    "At 1.6 mm, the district rises to Deficient.",
    "At 1.5 mm, the district falls to Large deficient. At 7.1 mm, the district rises to Normal.",
    "At 7.0 mm, the district falls to Deficient. At 7.2 mm, the district rises to Large excess.",
    "At 7.1 mm, the district falls to Normal.",
  ]
}
