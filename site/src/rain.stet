// Depths of rain, as they're typed and as they're worked out.
import ./district

pub type Mm = Decimal(1)
pub type Percent = Decimal(1)

// The wettest day on record anywhere had 1,825 mm, so more than this is a slip of the hand.
pub const most = 2000

// A weight counts plots or gauges, so it's never more than the plots on the map.
pub const max_weight = district.width * district.height

pub type Rain = Mm where 0 <= it <= most

// A trace is rain that was too slight to measure.
pub fn is_trace(entry: Str) -> Bool { entry.trim().lower_ascii() is "trace" | "tr" | "t" }

// Reads what was typed for a gauge. Anything but a depth of rain or a trace is no reading at all.
pub fn read(entry: Str) -> Rain? {
  claim if entry.trim().is_empty() { result is none }
  claim if is_trace(entry) { result == 0 }
  claim if result is some(depth) { is_trace(entry) or Mm.read(entry.trim()) == depth }

  if is_trace(entry) { return 0 }

  // This leaves out signs and exponents, which no gauge's reading has.
  if not entry.trim().bytes.all(byte => byte.is_digit() or byte == '.') { return none }
  Rain.of(try Mm.read(entry.trim()))
}

// A day's average, or several days' rain added up. It's exactly `total / weight` tenths of a
// millimeter, and is only rounded to be shown.
pub data ExactDepth { total: Int, weight: Int } where total >= 0 and 0 < weight <= max_weight

// One day's readings can't average more than the most that one of them can be.
pub fn ExactDepth.is_possible(self) -> Bool { @total <= most * 10 * @weight }

pub fn ExactDepth.rounded(self) -> Mm {
  claim 2 * (result.units * @weight - @total).abs() <= @weight

  Mm.units((2 * @total + @weight) / (2 * @weight))
}

// This is for placing marks on a drawing.
pub fn ExactDepth.to_float(self) -> F64 { F64(@total) / F64(@weight) / 10.0 }

// Any reading that the page names can be typed in as it's written.
pub proof fn reads_back(depth: Rain) { claim read("{depth}") == depth }

test "a reading may be half typed, or have spaces round it" {
  expect read("12.5") == 12.5 and read(" 7 ") == 7.0
  expect read("12.") == 12.0 and read(".5") == 0.5 and read("12.50") == 12.5
  expect read("0") == 0.0 and read("2000") == 2000.0
}

test "any depth reads back as it's written" (depth: Rain) { expect read("{depth}") == depth }

type Spaces = Int where 0 <= it <= 3

test "a trace is 0 mm, in any case and spacing" (is_upper: [Bool; 5], left: Spaces, right: Spaces) {
  var word = ""
  for i in 0..each(1, 2, 5) {
    word.add((if is_upper[i] { "TRACE" } else { "trace" })[i..i + 1])
  }

  expect read(" ".repeat(left) + word + " ".repeat(right)) == 0.0
}

test "what isn't a reading is never taken for zero" {
  entry = each("", " ", ".", "-", "NA", "-999", "-0", "1e2", "12.55", "1,200", "2000.1", "1.2.3")
  expect read(entry) is none
}

test "no other word is a trace" {
  expect read(each("nil", "tra", "trac", "traces", "tt", "t r", "T.", "0t", "t 5")) is none
}

test "an average is shown to the nearest tenth, and a half goes up" {
  expect ExactDepth { total: 249, weight: 2 }.rounded() == 12.5
  expect ExactDepth { total: 1244, weight: 10 }.rounded() == 12.4
}
