// Several days' rain against their normals, for the district or for one gauge.
import ./calendar
import ./category { Normal, Scale, Thresholds }
import ./rain { ExactDepth, Mm }

// What one day that counts adds.
pub data Part { fallen: ExactDepth, normal: Normal } where fallen.is_possible()

// `fallen` is the sum of the parts' rain, and the scale's normal is the sum of their normals.
pub data Sum { fallen: ExactDepth, scale: Scale }
  where fallen.total <= calendar.most_days * rain.most * 10 * fallen.weight

// Gives how many days count, and their sum if any does. A day that's left out has no part. The
// parts all have the same weight, so their fractions add up exactly.
pub fn add_up(days: [Part?], weight: Int, thresholds: Thresholds) -> (Int, Sum?) {
  proved require days.size <= calendar.most_days and 0 < weight <= rain.max_weight
  proved require every day in days {
    if day is some(part) { part.fallen.weight == weight }
  }

  claim result.0 == days.count(day => day is not none) and (result.1 is none) == (result.0 == 0)
  claim if result.1 is some(sum) {
    sum.fallen.weight == weight
      and sum.fallen.total == days.sum(day => day?.fallen.total else 0)
      and sum.scale.normal.units == days.sum(day => day?.normal.units else 0)
      and sum.scale.thresholds == thresholds
  }

  var counted = 0, total = 0, normal = 0
  for day in days {
    invariant total <= counted * rain.most * 10 * weight

    part = day else continue
    counted += 1
    total += part.fallen.total
    normal += part.normal.units
  }

  if counted == 0 { return (0, none) }
  scale = Scale { normal: Mm.units(normal), thresholds }
  (counted, Sum { fallen: ExactDepth { total, weight }, scale })
}
