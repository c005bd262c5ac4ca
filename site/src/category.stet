// Names a day's rain, or several days', by how far it is from normal.
import ./calendar
import ./rain { ExactDepth, Mm, Percent }

// These are in order, from the driest to the wettest.
pub table Category | label: Str {
  no_rain          | "No rain"
  large_deficient  | "Large deficient"
  deficient        | "Deficient"
  normal           | "Normal"
  excess           | "Excess"
  large_excess     | "Large excess"
}

pub type Normal = Mm where 0 < it <= rain.most

// One day's normal, or the sum of several days'.
pub type Expected = Mm where 0 < it <= calendar.most_days * rain.most

pub type Shortfall = Percent where 0 < it < 100
pub type Surplus = Percent where 0 < it <= 1000

// How far from normal each category begins, on every day. A day that's exactly on a threshold is in
// the category that begins there, which is the one further from normal.
pub data Thresholds {
  large_deficient: Shortfall,
  deficient: Shortfall,
  excess: Surplus,
  large_excess: Surplus,
} where deficient < large_deficient and excess < large_excess

// What some rain is judged against: the monitor's own normal for it, and her thresholds.
pub data Scale { normal: Expected, thresholds: Thresholds }

pub type DayScale = Scale where it.normal <= rain.most

// These thresholds follow the India Meteorological Department's.
pub fn usual_scale(normal: Normal) -> DayScale {
  thresholds = Thresholds { large_deficient: 60, deficient: 20, excess: 20, large_excess: 60 }
  Scale { normal, thresholds }
}

// The departure from normal is exactly `surplus / expected` tenths of a percent.
spec fn surplus(scale: Scale, fallen: ExactDepth) -> Int {
  1000 * (fallen.total - expected(scale, fallen))
}

spec fn expected(scale: Scale, fallen: ExactDepth) -> Int { scale.normal.units * fallen.weight }

pub fn Scale.judge(self, fallen: ExactDepth) -> Category {
  spec over = surplus(self, fallen)
  spec whole = expected(self, fallen)

  claim match result {
    :no_rain => fallen.total == 0
    :large_deficient => fallen.total > 0 and -over >= @thresholds.large_deficient.units * whole
    :deficient =>
      @thresholds.deficient.units * whole <= -over < @thresholds.large_deficient.units * whole
    :normal =>
      -over < @thresholds.deficient.units * whole and over < @thresholds.excess.units * whole
    :excess => @thresholds.excess.units * whole <= over < @thresholds.large_excess.units * whole
    :large_excess => over >= @thresholds.large_excess.units * whole
  }

  // A day that's wetter than normal is never called dry, nor the other way round.
  claim if fallen.total >= whole { Int(result) >= Int(Category.normal) }
  claim if fallen.total <= whole { Int(result) <= Int(Category.normal) }

  // Each category takes the totals from its own least up to the next one's.
  claim every other: Category {
    (Int(result) >= Int(other)) == (fallen.total >= @least_total(other, fallen.weight))
  }

  Category.all.last_where(it => fallen.total >= @least_total(it, fallen.weight)) else never
}

// The smallest total that puts a depth with this weight in `category`, or in a wetter one.
fn Scale.least_total(self, category: Category, weight: Int) -> Int {
  proved require 0 < weight <= rain.max_weight
  claim never panics

  at_normal = @normal.units * weight
  match category {
    :no_rain => 0
    :large_deficient => 1
    :deficient => at_normal * (1000 - @thresholds.large_deficient.units) / 1000 + 1
    :normal => at_normal * (1000 - @thresholds.deficient.units) / 1000 + 1
    :excess => (at_normal * (1000 + @thresholds.excess.units)).ceil_div(1000)
    :large_excess => (at_normal * (1000 + @thresholds.large_excess.units)).ceil_div(1000)
  }
}

// The total at which more rain would change this depth's category, unless it's in the wettest.
pub fn Scale.next_threshold(self, fallen: ExactDepth) -> Int? {
  claim if result is some(total) { total > fallen.total }

  wetter = try Category.all.get(Int(@judge(fallen)) + 1)
  @least_total(wetter, fallen.weight)
}

// The departure from normal, rounded to be shown.
pub fn Scale.departure(self, fallen: ExactDepth) -> Percent {
  claim 2 * (result.units * expected(self, fallen) - surplus(self, fallen)).abs()
    <= expected(self, fallen)

  at_normal = @normal.units * fallen.weight
  gap = fallen.total - at_normal
  size = (2000 * gap.abs() + at_normal) / (2 * at_normal)
  Percent.units(if gap < 0 { -size } else { size })
}

// What a reader would say, from holding the figure that's shown against her thresholds.
spec fn read_from_departure(scale: Scale, shown: Percent) -> Category {
  Thresholds { large_deficient, deficient, excess, large_excess } = scale.thresholds
  if shown <= -100 { return :no_rain }
  if shown.units <= -large_deficient.units { return :large_deficient }
  if shown.units <= -deficient.units { return :deficient }
  if shown < excess { return :normal }
  if shown < large_excess { :excess } else { :large_excess }
}

spec fn read_from_depth(scale: Scale, shown: Mm) -> Category {
  (depth, normal) = (1000 * shown.units, scale.normal.units)
  Thresholds { large_deficient, deficient, excess, large_excess } = scale.thresholds
  if depth == 0 { return :no_rain }
  if depth <= normal * (1000 - large_deficient.units) { return :large_deficient }
  if depth <= normal * (1000 - deficient.units) { return :deficient }
  if depth < normal * (1000 + excess.units) { return :normal }
  if depth < normal * (1000 + large_excess.units) { :excess } else { :large_excess }
}

// Gives the category that a reader would wrongly work out from the rounded depth or the rounded
// departure, if either would mislead her.
pub fn Scale.lookalike(self, fallen: ExactDepth) -> Category? {
  spec actual = @judge(fallen)
  spec from_depth = read_from_depth(self, fallen.rounded())
  spec from_departure = read_from_departure(self, @departure(fallen))

  claim (result is none) == (from_depth == actual and from_departure == actual)
  claim if result is some(other) {
    other != actual and (other == from_depth or other == from_departure)
  }

  by_depth = @judge(ExactDepth { total: fallen.rounded().units, weight: 1 })
  [by_depth, @judge_departure(@departure(fallen))].first_where(other => other != @judge(fallen))
}

fn Scale.judge_departure(self, shown: Percent) -> Category {
  require shown >= -100
  claim result == read_from_departure(self, shown)

  @judge(ExactDepth { total: @normal.units * (1000 + shown.units), weight: 1000 })
}

pub proof fn more_rain_is_never_drier(scale: Scale, less: ExactDepth, more: ExactDepth) {
  require less.weight == more.weight and less.total <= more.total
  claim Int(scale.judge(less)) <= Int(scale.judge(more))
}

pub proof fn holds_until_next_threshold(scale: Scale, start: ExactDepth, later: ExactDepth) {
  claim if later.weight == start.weight and later.total >= start.total {
    (scale.judge(later) == scale.judge(start))
      == (if scale.next_threshold(start) is some(total) { later.total < total })
  }
}
