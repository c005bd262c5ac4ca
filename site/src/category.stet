// Names a day's rain, or several days', by how far it is from normal.
import ./calendar
import ./rain { Average, Mm, Percent }

// These are in order, from the driest to the wettest.
pub table Category | label: Str {
  no_rain          | "No rain"
  large_deficient  | "Large deficient"
  deficient        | "Deficient"
  normal           | "Normal"
  excess           | "Excess"
  large_excess     | "Large excess"
}

pub type Normal = Mm where 0 < it <= rain.most

// One day's normal, or the sum of several days'.
pub type Expected = Mm where 0 < it <= calendar.most_days * rain.most

pub type Shortfall = Percent where 0 < it < 100
pub type Surplus = Percent where 0 < it <= 1000

// How far from normal each category begins, on every day. A day that's exactly on a threshold is in
// the category that begins there, which is the one further from normal.
pub data Thresholds {
  large_deficient: Shortfall,
  deficient: Shortfall,
  excess: Surplus,
  large_excess: Surplus,
} where deficient < large_deficient and excess < large_excess

// What some rain is judged against: the monitor's own normal for it, and her thresholds.
pub data Scale { normal: Expected, thresholds: Thresholds }

pub type DayScale = Scale where it.normal <= rain.most

// These thresholds follow the India Meteorological Department's.
pub fn usual_scale(normal: Normal) -> DayScale {
  thresholds = Thresholds { large_deficient: 60, deficient: 20, excess: 20, large_excess: 60 }
  Scale { normal, thresholds }
}

// The departure from normal is exactly `surplus / expected` tenths of a percent.
spec fn surplus(scale: Scale, average: Average) -> Int {
  1000 * (average.total - expected(scale, average))
}

spec fn expected(scale: Scale, average: Average) -> Int { scale.normal.units * average.weight }

pub fn Scale.judge(self, average: Average) -> Category {
  spec over = surplus(self, average)
  spec whole = expected(self, average)

  claim match result {
    :no_rain => average.total == 0
    :large_deficient => average.total > 0 and -over >= @thresholds.large_deficient.units * whole
    :deficient =>
      @thresholds.deficient.units * whole <= -over < @thresholds.large_deficient.units * whole
    :normal =>
      -over < @thresholds.deficient.units * whole and over < @thresholds.excess.units * whole
    :excess => @thresholds.excess.units * whole <= over < @thresholds.large_excess.units * whole
    :large_excess => over >= @thresholds.large_excess.units * whole
  }

  // A day that's wetter than normal is never called dry, nor the other way round.
  claim if average.total >= whole { Int(result) >= Int(Category.normal) }
  claim if average.total <= whole { Int(result) <= Int(Category.normal) }

  // Each category takes the totals from its own least up to the next one's.
  claim every other: Category {
    (Int(result) >= Int(other)) == (average.total >= @least_total(other, average.weight))
  }

  Category.all.last_where(it => average.total >= @least_total(it, average.weight)) else never
}

// The smallest total that puts an average with this weight in `category`, or in a wetter one.
fn Scale.least_total(self, category: Category, weight: Int) -> Int {
  proved require 0 < weight <= rain.max_weight
  claim never panics

  at_normal = @normal.units * weight
  match category {
    :no_rain => 0
    :large_deficient => 1
    :deficient => at_normal * (1000 - @thresholds.large_deficient.units) / 1000 + 1
    :normal => at_normal * (1000 - @thresholds.deficient.units) / 1000 + 1
    :excess => (at_normal * (1000 + @thresholds.excess.units)).ceil_div(1000)
    :large_excess => (at_normal * (1000 + @thresholds.large_excess.units)).ceil_div(1000)
  }
}

// The total at which more rain would change this average's category, unless it's in the wettest.
pub fn Scale.next_threshold(self, average: Average) -> Int? {
  claim if result is some(total) { total > average.total }

  wetter = try Category.all.get(Int(@judge(average)) + 1)
  @least_total(wetter, average.weight)
}

// The departure from normal, rounded to be shown.
pub fn Scale.departure(self, average: Average) -> Percent {
  claim 2 * (result.units * expected(self, average) - surplus(self, average)).abs()
    <= expected(self, average)

  at_normal = @normal.units * average.weight
  gap = average.total - at_normal
  size = (2000 * gap.abs() + at_normal) / (2 * at_normal)
  Percent.units(if gap < 0 { -size } else { size })
}

// What a reader would say, from holding the figure that's shown against her thresholds.
spec fn read_from_departure(scale: Scale, shown: Percent) -> Category {
  Thresholds { large_deficient, deficient, excess, large_excess } = scale.thresholds
  if shown <= -100 { return :no_rain }
  if shown.units <= -large_deficient.units { return :large_deficient }
  if shown.units <= -deficient.units { return :deficient }
  if shown < excess { return :normal }
  if shown < large_excess { :excess } else { :large_excess }
}

spec fn read_from_depth(scale: Scale, shown: Mm) -> Category {
  (depth, normal) = (1000 * shown.units, scale.normal.units)
  Thresholds { large_deficient, deficient, excess, large_excess } = scale.thresholds
  if depth == 0 { return :no_rain }
  if depth <= normal * (1000 - large_deficient.units) { return :large_deficient }
  if depth <= normal * (1000 - deficient.units) { return :deficient }
  if depth < normal * (1000 + excess.units) { return :normal }
  if depth < normal * (1000 + large_excess.units) { :excess } else { :large_excess }
}

// Gives the category that a reader would wrongly work out from the rounded average or the rounded
// departure, if either would mislead her.
pub fn Scale.lookalike(self, average: Average) -> Category? {
  spec actual = @judge(average)
  spec from_depth = read_from_depth(self, average.rounded())
  spec from_departure = read_from_departure(self, @departure(average))

  claim (result is none) == (from_depth == actual and from_departure == actual)
  claim if result is some(other) {
    other != actual and (other == from_depth or other == from_departure)
  }

  by_depth = @judge(Average { total: average.rounded().units, weight: 1 })
  [by_depth, @judge_departure(@departure(average))].first_where(other => other != @judge(average))
}

fn Scale.judge_departure(self, shown: Percent) -> Category {
  require shown >= -100
  claim result == read_from_departure(self, shown)

  @judge(Average { total: @normal.units * (1000 + shown.units), weight: 1000 })
}

pub proof fn more_rain_is_never_drier(scale: Scale, less: Average, more: Average) {
  require less.weight == more.weight and less.total <= more.total
  claim Int(scale.judge(less)) <= Int(scale.judge(more))
}

pub proof fn holds_until_next_threshold(scale: Scale, start: Average, later: Average) {
  claim if later.weight == start.weight and later.total >= start.total {
    (scale.judge(later) == scale.judge(start))
      == (if scale.next_threshold(start) is some(total) { later.total < total })
  }
}
