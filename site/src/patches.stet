// Gives each plot of land to the nearest gauge, which is Thiessen's method.
//
// A gauge is known here by its position in a list of sites, where a silent one is none. The land is
// cut into strips, each one plot high, and a gauge's patch is all of its strips. The map is drawn
// from the same strips that are counted.
import ./district { Column, Row, Span, Spot }

pub data Strip { owner: Size, span: Span }

// The square of the distance from a gauge to a plot.
fn distance(site: Spot, x: Column, y: Row) -> Int {
  (x - site.x) * (x - site.x) + (y - site.y) * (y - site.y)
}

pub fn has_any(sites: [Spot?]) -> Bool { sites.any(site => site is not none) }

// The gauge is reporting, and no reporting gauge is nearer to the plot.
spec fn is_nearest(sites: [Spot?], owner: Int, x: Int, y: Int) -> Bool {
  0 <= owner < sites.size and sites[owner] is some(own) and every site in sites {
    if site is some(rival) {
      squared(x - own.x, y - own.y) <= squared(x - rival.x, y - rival.y)
    }
  }
}

spec fn squared(across: Int, down: Int) -> Int { across * across + down * down }

// Each plot of the row's land is in exactly one strip, which is the nearest gauge's, and no plot
// outside it is in any.
pub spec fn is_divided(sites: [Spot?], y: Int, land: Span, strips: [Strip]) -> Bool {
  (every x: Int {
    strips.count(strip => strip.span.has(x)) == if land.has(x) { 1 } else { 0 }
  })
    and every strip in strips {
      every x in strip.span.from..strip.span.to { is_nearest(sites, strip.owner, x, y) }
    }
}

fn nearest(sites: [Spot?], x: Column, y: Row) -> Size {
  proved require has_any(sites)
  claim is_nearest(sites, result, x, y)

  var best: (Size, Int)? = none
  for index, site in sites {
    invariant match best {
      none => not has_any(sites[..index])
      some((owner, least)) => is_nearest(sites[..index], owner, x, y)
        and sites[owner] is some(own)
        and least == distance(own, x, y)
    }

    spot = site else continue
    away = distance(spot, x, y)
    if best is some((_, least)) and least <= away { continue }
    best = (index, away)
  }

  (best else never).0
}

// Going east from `from`, finds the first plot that `rival` is nearer to, or else gives `to`.
fn overtaken_at(own: Spot, rival: Spot, y: Row, from: Column, to: Column) -> Column {
  proved require from < to and distance(own, from, y) <= distance(rival, from, y)
  claim from < result <= to
  claim every x in from..result {
    squared(x - own.x, y - own.y) <= squared(x - rival.x, y - rival.y)
  }

  // The difference of the two squared distances changes by the same amount at each step.
  lead = distance(rival, from, y) - distance(own, from, y)
  loss_per_step = 2 * (rival.x - own.x)
  if loss_per_step <= 0 { to } else { min(to, from + lead / loss_per_step + 1) }
}

// The strip that begins at `from`.
fn strip_from(sites: [Spot?], y: Row, from: Column, to: Column) -> Strip {
  proved require has_any(sites) and from < to
  claim result.span.from == from and result.span.to <= to
  claim every x in from..result.span.to { is_nearest(sites, result.owner, x, y) }

  owner = nearest(sites, from, y)
  own = sites[owner] else never
  var end = to
  for site in sites {
    if site is some(rival) { end = overtaken_at(own, rival, y, from, end) }
  }

  Strip { owner, span: Span { from, to: end } }
}

fn divide_row(sites: [Spot?], y: Row, land: Span) -> List<Strip> {
  proved require has_any(sites)
  claim is_divided(sites, y, land, result)
  claim result.sum(strip => strip.span.size()) == land.size()

  var strips = List<Strip>(), from = land.from
  while from < land.to {
    strip = strip_from(sites, y, from, land.to)
    from = strip.span.to
    strips.push(strip)
  }

  strips
}

// The land, shared out. `rows` has the strips of each row from north to south, and `areas` has the
// number of plots in each gauge's patch.
pub data Patches { rows: List<List<Strip>>, areas: List<Int> }

spec fn plots_of(owner: Int, strips: [Strip]) -> Int {
  strips.sum(strip => if strip.owner == owner { strip.span.size() } else { 0 })
}

pub fn divide(sites: [Spot?], land: [Span]) -> Patches {
  proved require has_any(sites) and land.size <= district.height
  claim never panics
  claim terminates
  claim result.rows.size == land.size and result.areas.size == sites.size
  claim every y in 0..land.size { is_divided(sites, y, land[y], result.rows[y]) }
  claim every i in 0..sites.size { result.areas[i] == result.rows.sum(row => plots_of(i, row)) }

  // No land is lost or counted twice, and a silent gauge has none.
  claim result.areas.sum() == land.sum(span => span.size())
  claim every i in 0..sites.size { result.areas[i] >= 0 }
  claim every i in 0..sites.size {
    if sites[i] is none { result.areas[i] == 0 }
  }

  var rows = List<List<Strip>>(), areas = List.filled(sites.size, 0)
  for y, span in land {
    strips = divide_row(sites, y, span)
    add_areas(edit areas, strips)
    rows.push(strips)
  }

  Patches { rows, areas }
}

fn add_areas(edit areas: List<Int>, strips: [Strip]) {
  proved require every strip in strips { strip.owner < areas.size }
  claim areas.size == old areas.size
  claim every i in 0..areas.size { areas[i] == (old areas)[i] + plots_of(i, strips) }
  claim areas.sum() == old areas.sum() + strips.sum(strip => strip.span.size())

  for strip in strips { areas[strip.owner] += strip.span.size() }
}
