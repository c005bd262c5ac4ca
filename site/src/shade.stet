// The classes of rainfall by which the drawings are colored. style.css has their colors.
import ./rain { Rain }

pub table Shade | from: Rain | label: Str {
  dry           | 0          | "0"
  drizzle       | 0.1        | "0.1"
  light         | 5          | "5"
  steady        | 15         | "15"
  wet           | 30         | "30"
  heavy         | 50         | "50"
  flood         | 100        | "100+"
}

pub fn shade_of(depth: Rain) -> Shade { Shade.all.last_where(it => it.from <= depth) else never }

expect shade_of(0) == :dry and shade_of(0.1) == :drizzle and shade_of(49.9) == :wet
expect shade_of(50) == :heavy and shade_of(2000) == :flood
