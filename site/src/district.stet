// The land of Meghavali, an invented district. It's measured in square plots, 50 m on a side, so
// that every area is a whole number and no sum is ever rounded.

pub const name = "Meghavali"
pub const plots_per_km = 20

// The size of the map, in plots.
pub const width = 960
pub const height = 1080

pub type Column = Int where 0 <= it <= width
pub type Row = Int where 0 <= it <= height

// One plot, counted from the map's northwest corner.
pub data Spot { x: Column, y: Row }

pub fn Spot.squared_distance(self, other: Spot) -> Int {
  (@x - other.x) * (@x - other.x) + (@y - other.y) * (@y - other.y)
}

// The plots of one row, starting at `from` and stopping before `to`.
pub data Span { from: Column, to: Column } where from < to

pub fn Span.has(self, x: Int) -> Bool { @from <= x < @to }

pub fn Span.size(self) -> Int { @to - @from }

// The corners of the border, as (row, column), from north to south.
const west_corners: List<(Int, Int)> = [
  (0, 400), (8, 352), (30, 330), (44, 276), (80, 258), (96, 200), (130, 172), (190, 180),
  (230, 140), (250, 92), (310, 70), (370, 96), (420, 84), (460, 36), (520, 18), (580, 40),
  (620, 96), (680, 110), (730, 84), (790, 104), (820, 160), (880, 176), (920, 230), (936, 310),
  (980, 340), (1010, 410), (1024, 500), (1060, 540), (1080, 590),
]

const east_corners: List<(Int, Int)> = [
  (0, 440), (14, 500), (50, 528), (62, 610), (84, 690), (130, 716), (180, 700), (230, 730),
  (256, 810), (300, 860), (360, 850), (410, 884), (450, 930), (520, 942), (580, 916), (640, 930),
  (700, 904), (740, 866), (790, 858), (840, 872), (900, 836), (950, 780), (1000, 756),
  (1040, 700), (1066, 668), (1080, 620),
]

// The district's land, with a span for each row of the map.
pub const land: List<Span> = List.filled_by(height, y => Span {
  from: Column(border_at(west_corners, y)),
  to: Column(border_at(east_corners, y)),
})

pub const land_plots = land.sum(span => span.size())

pub fn contains(spot: Spot) -> Bool { land.get(spot.y) is some(span) and span.has(spot.x) }

// Brings a point that has strayed over the border back to it, along its own row.
pub fn pull_inside(x: Int, y: Int) -> Spot {
  row = y.clamp(0, height - 1)
  Spot { x: x.clamp(land[row].from, land[row].to - 1), y: row }
}

pub fn square_km(plots: Int) -> F64 { F64(plots) / F64(plots_per_km * plots_per_km) }

// The border wanders a little between its corners, as one that follows streams and ridges does.
fn border_at(corners: [(Int, Int)], y: Int) -> Int {
  next = corners.find_where(corner => corner.0 > y) else panic("the corners end too soon")
  ((top, start), (bottom, end)) = (corners[next - 1], corners[next])
  wander = 4.0 * (F64(y) / 9.0).sin() + 2.0 * (F64(y) / 3.7).sin()
  start + (end - start) * (y - top) / (bottom - top) + wander.round().to_int_clamped(-6, 6)
}

test "the district holds its middle, and not the corners of the map" {
  expect contains(Spot { x: 480, y: 540 })
  expect not contains(Spot { x: 0, y: 0 })
  expect not contains(Spot { x: width, y: height })
}

test "the district is all in one piece" {
  for y in 1..height {
    expect land[y].from < land[y - 1].to and land[y - 1].from < land[y].to
  }
}

test "any point can be pulled inside" (x: Int, y: Int) { expect contains(pull_inside(x, y)) }
