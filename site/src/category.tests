const scale = usual_scale(10)

// An average of this many thousandths of a millimeter.
fn depth(thousandths: Size) -> ExactDepth { ExactDepth { total: thousandths, weight: 100 } }

test "a day that's on a threshold is in the category further from normal" {
  expect scale.judge(depth(4_000)) == :large_deficient and scale.judge(depth(4_001)) == :deficient
  expect scale.judge(depth(8_000)) == :deficient and scale.judge(depth(8_001)) == :normal
  expect scale.judge(depth(11_999)) == :normal and scale.judge(depth(12_000)) == :excess
  expect scale.judge(depth(15_999)) == :excess and scale.judge(depth(16_000)) == :large_excess
}

test "the least drizzle isn't called no rain" {
  expect scale.judge(depth(0)) == :no_rain and scale.judge(depth(1)) == :large_deficient
}

test "the monitor's own thresholds decide" {
  thresholds = Thresholds { large_deficient: 50, deficient: 10, excess: 25.5, large_excess: 100 }
  own = Scale { normal: 10, thresholds }
  expect own.judge(depth(9_000)) == :deficient and own.judge(depth(5_000)) == :large_deficient
  expect own.judge(depth(12_549)) == :normal and own.judge(depth(19_999)) == :excess
}

test "a departure is rounded alike above and below normal" {
  expect scale.departure(depth(11_005)) == 10.1 and scale.departure(depth(8_995)) == -10.1
  expect scale.departure(depth(0)) == -100.0 and scale.departure(depth(9_999)) == 0.0
}

test "a rounded figure that would mislead is noticed" {
  expect scale.lookalike(depth(11_960)) == :excess
  expect scale.lookalike(depth(20)) == :no_rain
  expect scale.lookalike(depth(11_940)) is none and scale.lookalike(depth(12_000)) is none

  // Excess begins at 12.12 mm here, so only the departure, at +20.0%, is misleading.
  expect usual_scale(10.1).lookalike(depth(12_119)) == :excess
}
