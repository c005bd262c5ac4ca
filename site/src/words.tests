test "a gauge whose every step jumps over today's category would always change it" {
  bands = [
    Band { category: :no_rain, from: 0, to: 0 },
    Band { category: :excess, from: 0.1, to: 2000 },
  ]
  expect tipping(bands, :normal) == "Any reading would change the category."
  expect bands.map(band => range(band)) == ["0.0 mm", "0.1 mm or more"]
}
