// Puts the results into words.
import ./category { Category, Scale }
import ./rain { Average, Percent }

pub fn signed(percent: Percent) -> Text {
  if percent > 0 { "+{percent}%" } else if percent < 0 { "−{-percent}%" } else { "0.0%" }
}

// A threshold is usually a whole number, which reads better without its ".0".
pub fn threshold(percent: Percent) -> Text { signed(percent).replace(".0%", "%") }

// Explains a category that the rounded figures seem to contradict.
pub fn close_call(scale: Scale, average: Average) -> Text? {
  other = try scale.lookalike(average)
  actual = scale.judge(average)
  "A close call. The rounded figures suggest {other.label}, but the unrounded average is {actual.label}."
}

expect signed(2.6) == "+2.6%" and signed(-100) == "−100.0%" and signed(0) == "0.0%"
expect threshold(-20) == "−20%" and threshold(19.5) == "+19.5%"
