// The monitor's sheet for one day: her gauges, what she has entered for each, and her scale.
import unicode
import ./category { DayScale }
import ./district { Spot }
import ./rain { Rain }
import ./survey { Station }

pub const max_gauges = 24

// Two gauges on one spot couldn't both have a patch, so they're kept a kilometer apart.
const min_gap = district.plots_per_km

pub type Name = Text where 1 <= it.char_count() <= 20

// `entry` is kept as it was typed, so that a mistake stays in sight until it's mended. A gauge that
// is switched off keeps its entry, but is silent. `is_example` marks an entry that an example put
// there, and a blank is never marked.
pub data Gauge {
  key id: Int,
  name: Name,
  spot: Spot,
  entry: Text = "",
  is_on: Bool = true,
  is_example: Bool = false,
} where not (is_example and entry.is_blank())

pub fn Gauge.rain(self) -> Rain? {
  claim if @entry.trim().is_empty() or not @is_on { result is none }
  claim if @is_on { result == rain.read(@entry) }

  if @is_on { rain.read(@entry) } else { none }
}

pub fn Gauge.has_bad_entry(self) -> Bool { not @entry.is_blank() and rain.read(@entry) is none }

pub fn Gauge.has_own_entry(self) -> Bool { not @entry.is_blank() and not @is_example }

// Whether the gauge reports, and what it reports is an example's.
pub fn Gauge.reports_example(self) -> Bool { @is_example and @rain() is not none }

pub type Sheet { pub readonly gauges: List<Gauge>, pub scale: DayScale }
  where 1 <= gauges.size <= max_gauges
  claim every gauge in @gauges { district.contains(gauge.spot) }
  claim every i, a in @gauges {
    every j, b in @gauges { i == j or (a.id != b.id and are_apart(a.spot, b.spot)) }
  }
  // A pasted name can only mean one gauge.
  claim every i, a in @gauges {
    every j, b in @gauges { i == j or not is_same_name(a.name, b.name) }
  }
  // Only its own switch turns a gauge on or off.
  claim every method except [switch] {
    every was in old @gauges {
      every now in @gauges { now.id != was.id or now.is_on == was.is_on }
    }
  }
  // An entry is only hers if she entered it.
  claim every method except [enter] {
    every now in @gauges {
      not now.has_own_entry() or any was in old @gauges {
        was.id == now.id and was.entry == now.entry and was.has_own_entry()
      }
    }
  }

// These are a Sheet's rules, for gauges that are kept without a scale.
pub spec fn are_sound(gauges: [Gauge]) -> Bool {
  1 <= gauges.size <= max_gauges and every i, a in gauges {
    district.contains(a.spot) and every j, b in gauges { i == j or not clash(a, b) }
  }
}

// Whatever is read back is checked here, since it may have been edited by hand.
pub fn passes(gauges: [Gauge]) -> Bool {
  claim result == are_sound(gauges)

  if not (1 <= gauges.size <= max_gauges) { return false }
  for i, gauge in gauges {
    if not district.contains(gauge.spot) { return false }
    if gauges[..i].any(other => clash(other, gauge)) { return false }
  }

  true
}

pub fn Sheet.of(gauges: [Gauge], scale: DayScale) -> Sheet {
  proved require are_sound(gauges)

  Sheet { gauges, scale }
}

fn clash(a: Gauge, b: Gauge) -> Bool {
  a.id == b.id or not are_apart(a.spot, b.spot) or is_same_name(a.name, b.name)
}

fn are_apart(a: Spot, b: Spot) -> Bool { a.squared_distance(b) >= min_gap * min_gap }

pub table Refusal | message: Str {
  outside         | "A gauge has to be in the district."
  crowded         | "Gauges have to be a kilometer apart."
  full            | "The sheet has no room for another gauge."
  last_gauge      | "The district needs at least one gauge."
  bad_name        | "A name needs 1 to 20 characters."
  name_taken      | "Another gauge has that name."
}

pub fn Sheet.new(name: Name, spot: Spot, scale: DayScale) -> Sheet {
  if not district.contains(spot) { fail Refusal.outside }
  Sheet { gauges: [Gauge { id: 1, name, spot }], scale }
}

pub fn Sheet.stations(self) -> List<Station> {
  claim result.size == @gauges.size
  claim every i, gauge in @gauges {
    result[i] == Station { spot: gauge.spot, rain: gauge.rain() }
  }

  stations_of(@gauges)
}

pub fn stations_of(gauges: [Gauge]) -> List<Station> {
  claim result.size == gauges.size
  claim every i, gauge in gauges {
    result[i] == Station { spot: gauge.spot, rain: gauge.rain() }
  }

  gauges.map(gauge => Station { spot: gauge.spot, rain: gauge.rain() })
}

pub fn Sheet.index_of(self, id: Int) -> Size? {
  claim if result is some(index) { index < @gauges.size }
  claim every i, gauge in @gauges { (result == i) == (gauge.id == id) }

  @gauges.find_where(gauge => gauge.id == id)
}

spec fn Sheet.has(self, id: Int) -> Bool { @gauges.any(gauge => gauge.id == id) }

// What she types or pastes is hers, even if it's the figure that was there.
pub fn Sheet.enter(edit self, id: Int, entry: Str) {
  claim @scale == old @scale and @gauges.size == old @gauges.size
  claim every i, was in old @gauges {
    @gauges[i] == if was.id == id { Gauge { ..was, entry, is_example: false } } else { was }
  }

  index = @index_of(id) else return
  @gauges[index] = Gauge { ..@gauges[index], entry, is_example: false }
}

pub fn Sheet.enter_example(edit self, id: Int, entry: Str) {
  claim @scale == old @scale and @gauges.size == old @gauges.size
  claim every i, was in old @gauges {
    @gauges[i]
      == if was.id == id { Gauge { ..was, entry, is_example: not entry.is_blank() } } else { was }
  }

  index = @index_of(id) else return
  @gauges[index] = Gauge { ..@gauges[index], entry, is_example: not entry.is_blank() }
}

pub fn Sheet.has_own_readings(self) -> Bool { @gauges.any(gauge => gauge.has_own_entry()) }

// How many of the readings that count are an example's.
pub fn Sheet.example_count(self) -> Int { @gauges.count(gauge => gauge.reports_example()) }

// This goes for gauges that are switched off too.
pub fn Sheet.remove_examples(edit self) {
  claim @scale == old @scale and @gauges.size == old @gauges.size
  claim every i, was in old @gauges {
    @gauges[i] == if was.is_example { Gauge { ..was, entry: "", is_example: false } } else { was }
  }

  for edit gauge in @gauges {
    if gauge.is_example { gauge = Gauge { ..gauge, entry: "", is_example: false } }
  }
}

pub fn Sheet.switch(edit self, id: Int, is_on: Bool) {
  claim @scale == old @scale and @gauges.size == old @gauges.size
  claim every i, was in old @gauges {
    @gauges[i] == if was.id == id { Gauge { ..was, is_on } } else { was }
  }

  index = @index_of(id) else return
  @gauges[index].is_on = is_on
}

// Afterward, nothing has been heard from any gauge.
pub fn Sheet.clear_readings(edit self) {
  claim @scale == old @scale and @gauges.size == old @gauges.size
  claim every i, was in old @gauges { @gauges[i] == Gauge { ..was, entry: "", is_example: false } }

  for edit gauge in @gauges { gauge = Gauge { ..gauge, entry: "", is_example: false } }
}

// Returns the new gauge's id. It's silent until it has an entry.
pub fn Sheet.add(edit self, name: Name, spot: Spot) -> Int {
  claim @gauges
    == if succeeds { old @gauges + [Gauge { id: result, name, spot }] } else { old @gauges }
  claim @scale == old @scale
  claim succeeds
    == (old @gauges.size < max_gauges and district.contains(spot) and every other in old @gauges {
      are_apart(other.spot, spot) and not is_same_name(other.name, name)
    })

  if @gauges.size == max_gauges { fail Refusal.full }
  if not district.contains(spot) { fail Refusal.outside }
  if @gauges.any(other => not are_apart(other.spot, spot)) { fail Refusal.crowded }
  if @gauges.any(other => is_same_name(other.name, name)) { fail Refusal.name_taken }
  var id = 1
  while @gauges.any(other => other.id == id) { id += 1 }
  @gauges.push(Gauge { id, name, spot })
  id
}

pub fn Sheet.move(edit self, id: Int, spot: Spot) {
  claim if fails { identical(self, old self) }
  claim @scale == old @scale and @gauges.size == old @gauges.size
  claim every i, was in old @gauges {
    @gauges[i] == if succeeds and was.id == id { Gauge { ..was, spot } } else { was }
  }

  claim if old @has(id) {
    succeeds
      == (district.contains(spot)
        and every other in old @gauges { other.id == id or are_apart(other.spot, spot) })
  }

  index = @index_of(id) else return
  if not district.contains(spot) { fail Refusal.outside }
  if @gauges.any(other => other.id != id and not are_apart(other.spot, spot)) {
    fail Refusal.crowded
  }

  @gauges[index].spot = spot
}

pub fn Sheet.rename(edit self, id: Int, typed: Str) {
  spec wanted = unicode.trim(typed)
  claim @scale == old @scale and @gauges.size == old @gauges.size
  claim every i, was in old @gauges {
    @gauges[i] == Gauge { ..was, name: @gauges[i].name }
      and @gauges[i].name == if succeeds and was.id == id { wanted } else { was.name }
  }

  claim if old @has(id) {
    succeeds
      == (Name.of(wanted) is not none
        and every other in old @gauges { other.id == id or not is_same_name(other.name, wanted) })
  }

  index = @index_of(id) else return
  name = Name.of(unicode.trim(typed)) else fail Refusal.bad_name
  if @gauges.any(other => other.id != id and is_same_name(other.name, name)) {
    fail Refusal.name_taken
  }

  @gauges[index].name = name
}

pub fn is_same_name(a: Str, b: Str) -> Bool {
  claim never panics
  claim terminates

  unicode.name_key(a) == unicode.name_key(b)
}

pub fn Sheet.remove(edit self, id: Int) {
  claim @scale == old @scale
  claim @gauges == if fails { old @gauges } else { (old @gauges).filter(gauge => gauge.id != id) }
  claim fails == (old @gauges.size == 1 and old @has(id))

  index = @index_of(id) else return
  if @gauges.size == 1 { fail Refusal.last_gauge }
  _ = @gauges.remove(index)
}
