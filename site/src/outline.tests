import ./district { Spot }
import ./helpers { area_inside }

test "a patch is traced along the edges of its plots" {
  land = [Span { from: 0, to: 6 }, Span { from: 1, to: 6 }]
  divided = patches.divide([Spot { x: 1, y: 0 }, none, Spot { x: 4, y: 0 }], land)
  expect of_patches(divided) == ["M0 0H3V2H1V1H0Z", "", "M3 0H6V2H3Z"]
}

test "a patch that the border cuts in two is drawn in two" {
  land = [Span { from: 0, to: 6 }, Span { from: 4, to: 6 }, Span { from: 0, to: 6 }]
  divided = patches.divide([Spot { x: 0, y: 0 }, Spot { x: 5, y: 0 }], land)
  expect of_patches(divided)[0] == "M0 0H3V1H0ZM0 2H3V3H0Z"
}

test "each shape encloses just the area that's counted for it" (first: Spot, others: [Spot?; 4]) {
  sites: List<Spot?> = [first, others[0], others[1], others[2], others[3]]
  divided = patches.divide(sites, district.land)
  expect of_patches(divided).map(path => area_inside(path)) == divided.areas
}

expect area_inside(of_district()) == district.land.sum(span => span.size())
