// Puts the results into words.
import ./calendar
import ./category { Category, Scale }
import ./gauge_totals { GaugeTotal }
import ./outlook { Band }
import ./rain { ExactDepth, Percent, Rain }
import ./tipping as tippings { Tipping, Turn }
import ./totals { Total }

pub fn signed(percent: Percent) -> Text {
  if percent > 0 { "+{percent}%" } else if percent < 0 { "−{-percent}%" } else { "0.0%" }
}

// A threshold is usually a whole number, which reads better without its ".0".
pub fn threshold(percent: Percent) -> Text { signed(percent).replace(".0%", "%") }

// `depth` is what the entry counts as.
pub fn reading(entry: Str, depth: Rain) -> Text {
  if rain.is_trace(entry) { "trace" } else { "{depth} mm" }
}

// The average at which a category begins, written out in full.
pub fn limit(scale: Scale, category: Category) -> Text {
  match category {
    :no_rain | :normal => ""
    :large_deficient => "{depth_at(scale, -scale.thresholds.large_deficient)} mm or less"
    :deficient => "{depth_at(scale, -scale.thresholds.deficient)} mm or less"
    :excess => "{depth_at(scale, scale.thresholds.excess)} mm or more"
    :large_excess => "{depth_at(scale, scale.thresholds.large_excess)} mm or more"
  }
}

type ExactMm = Decimal(4)

fn depth_at(scale: Scale, departure: Percent) -> Text {
  var text = "{ExactMm.units(scale.normal.units * (1000 + departure.units))}"
  while text.ends_with("0") and not text.ends_with(".0") { text.truncate(text.size - 1) }
  text
}

// Explains a category that the rounded figures seem to contradict.
pub fn close_call(scale: Scale, fallen: ExactDepth, noun: Str = "average") -> Text? {
  claim (result is none) == (scale.lookalike(fallen) is none)

  other = try scale.lookalike(fallen)
  actual = scale.judge(fallen)
  "A close call. The rounded figures suggest {other.label}, but the unrounded {noun} is {actual.label}."
}

// For a category that's shown beside rounded figures, where there's no room to explain a close
// call.
pub fn verdict(scale: Scale, fallen: ExactDepth) -> Text {
  label = scale.judge(fallen).label
  if scale.lookalike(fallen) is none { label } else { "{label} before rounding" }
}

// As in "−30.7% from a normal of 46.0 mm".
pub fn against(scale: Scale, fallen: ExactDepth) -> Text {
  "{signed(scale.departure(fallen))} from a normal of {scale.normal} mm"
}

pub const week_title = "Last 7 days"

pub fn season_title(season: Total) -> Text { "Season from {calendar.in_words(season.period.from)}" }

pub fn days_counted(total: Total) -> Text { days_of(total.counted, total) }

pub fn days_heard(gauge: GaugeTotal, season: Total) -> Text { days_of(gauge.counted, season) }

fn days_of(counted: Int, total: Total) -> Text {
  "{counted} of {total.entries.size.with_noun("day", "days")}"
}

pub fn tipping(points: Tipping) -> Text {
  match points {
    :decides_alone => "Its reading alone would set the category."
    :any_reading => "Any reading would change the category."
    :nearest(none, none) => "No reading up to {rain.most} mm would change the category."
    :nearest(some(fall), none) => turn(fall, "falls")
    :nearest(none, some(rise)) => turn(rise, "rises")
    :nearest(some(fall), some(rise)) => "{turn(fall, "falls")} {turn(rise, "rises")}"
  }
}

// Silent gauges may do together what none of them could alone.
pub fn proviso(silent_count: Size) -> Text? {
  if silent_count > 1 { "Each answer supposes that the others stay silent." } else { none }
}

fn turn(point: Turn, verb: Str) -> Text {
  "At {point.reading} mm, the district {verb} to {point.category.label}."
}

pub fn range(band: Band) -> Text {
  if band.from == band.to { return "{band.from} mm" }
  if band.to == rain.most { return "{band.from} mm or more" }
  "{band.from} to {band.to} mm"
}

expect signed(2.6) == "+2.6%" and signed(-100) == "−100.0%" and signed(0) == "0.0%"
expect threshold(-20) == "−20%" and threshold(19.5) == "+19.5%"
