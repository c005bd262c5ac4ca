// The normal and the thresholds while they're being typed, before they make a Scale.
import ./category { DayScale, Normal, Scale, Shortfall, Surplus, Thresholds }
import ./rain { Percent }

pub data Draft {
  normal: Text,
  large_deficient: Text,
  deficient: Text,
  excess: Text,
  large_excess: Text,
}

pub table Problem | message: Str {
  normal          | "Normal rain has to be from 0.1 to 2000 mm, with one decimal at most."
  shortfall       | "A threshold below normal has to be from 0.1 to 99.9%, with no sign and one decimal at most."
  surplus         | "A threshold above normal has to be from 0.1 to 1000%, with no sign and one decimal at most."
  dry_order       | "Large deficient has to be further below normal than Deficient."
  wet_order       | "Large excess has to be further above normal than Excess."
}

pub fn Draft.of(scale: Scale) -> Draft {
  Draft {
    normal: "{scale.normal}",
    large_deficient: plain(scale.thresholds.large_deficient),
    deficient: plain(scale.thresholds.deficient),
    excess: plain(scale.thresholds.excess),
    large_excess: plain(scale.thresholds.large_excess),
  }
}

// Keeps the fields that have been changed since `basis`, and takes the rest from `latest`.
pub fn Draft.carried_over(self, basis: Draft, latest: Draft) -> Draft {
  Draft {
    normal: newer(@normal, basis.normal, latest.normal),
    large_deficient: newer(@large_deficient, basis.large_deficient, latest.large_deficient),
    deficient: newer(@deficient, basis.deficient, latest.deficient),
    excess: newer(@excess, basis.excess, latest.excess),
    large_excess: newer(@large_excess, basis.large_excess, latest.large_excess),
  }
}

fn newer(typed: Str, basis: Str, latest: Str) -> Text {
  if typed == basis { latest } else { typed }
}

spec fn are_in_order(nearer: Str, further: Str, most: Percent) -> Bool {
  Percent.read(nearer.trim()) is some(near)
    and Percent.read(further.trim()) is some(far)
    and 0.1 <= near < far <= most
}

pub fn Draft.to_scale(self) -> DayScale {
  // Each figure is the one that she typed in its own field.
  claim if succeeds {
    rain.read(@normal) == result.normal
      and Percent.read(@large_deficient.trim()) == result.thresholds.large_deficient
      and Percent.read(@deficient.trim()) == result.thresholds.deficient
      and Percent.read(@excess.trim()) == result.thresholds.excess
      and Percent.read(@large_excess.trim()) == result.thresholds.large_excess
  }

  // Figures that are in range and in order are never refused.
  claim succeeds
    == ((rain.read(@normal) is some(depth) and depth > 0)
      and are_in_order(@deficient, @large_deficient, 99.9)
      and are_in_order(@excess, @large_excess, 1000))

  normal = Normal.of(rain.read(@normal) else fail Problem.normal) else fail Problem.normal
  large_deficient = shortfall(@large_deficient) else fail Problem.shortfall
  deficient = shortfall(@deficient) else fail Problem.shortfall
  excess = surplus(@excess) else fail Problem.surplus
  large_excess = surplus(@large_excess) else fail Problem.surplus
  if large_deficient <= deficient { fail Problem.dry_order }
  if large_excess <= excess { fail Problem.wet_order }
  Scale { normal, thresholds: Thresholds { large_deficient, deficient, excess, large_excess } }
}

fn plain(percent: Percent) -> Text { "{percent}".replace(".0", "") }
fn shortfall(text: Str) -> Shortfall? { Shortfall.of(try Percent.read(text.trim())) }
fn surplus(text: Str) -> Surplus? { Surplus.of(try Percent.read(text.trim())) }

test "a draft that isn't touched gives its scale back" (scale: DayScale) {
  expect Draft.of(scale).to_scale() == scale
}

test "each field follows the sheet unless it's been changed" (was: Scale, now: Scale) {
  (basis, latest) = (Draft.of(was), Draft.of(now))
  typed = Draft {
    normal: "a",
    large_deficient: "b",
    deficient: "c",
    excess: "d",
    large_excess: "e",
  }

  expect basis.carried_over(basis, latest) == latest and typed.carried_over(basis, latest) == typed
}

test "each mistake has its own message" {
  usual = Draft.of(category.usual_scale(18))
  expect Draft { ..usual, normal: each("0", "trace") }.to_scale() fails Problem.normal
  expect Draft { ..usual, deficient: "-20" }.to_scale() fails Problem.shortfall
  expect Draft { ..usual, large_deficient: "100" }.to_scale() fails Problem.shortfall
  expect Draft { ..usual, excess: "" }.to_scale() fails Problem.surplus
  expect Draft { ..usual, deficient: "60" }.to_scale() fails Problem.dry_order
  expect Draft { ..usual, large_excess: "20" }.to_scale() fails Problem.wet_order
}
