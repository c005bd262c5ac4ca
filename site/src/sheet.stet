// The monitor's sheet for one day: her gauges, what she has entered for each, and her scale.
import json { Json }
import ./category { Scale }
import ./district { Spot }
import ./rain { Rain }
import ./survey { Station }

pub const max_gauges = 24

pub type Name = Text where 1 <= it.char_count() <= 20

// `entry` is kept as it was typed, so that a mistake stays in sight until it's mended. A gauge that
// is switched off keeps its entry, but is silent.
pub data Gauge { key id: Int, name: Name, spot: Spot, entry: Text = "", is_on: Bool = true }

pub fn Gauge.rain(self) -> Rain? {
  claim if @entry.trim().is_empty() or not @is_on { result is none }
  claim if @is_on { result == rain.read(@entry) }

  if @is_on { rain.read(@entry) } else { none }
}

pub fn Gauge.has_bad_entry(self) -> Bool { not @entry.is_blank() and rain.read(@entry) is none }

pub type Sheet { pub readonly gauges: List<Gauge>, pub scale: Scale }
  where 1 <= gauges.size <= max_gauges

pub Sheet is Json

pub fn Sheet.new(take gauges: List<Gauge>, scale: Scale) -> Sheet { Sheet { gauges, scale } }

pub fn Sheet.stations(self) -> List<Station> {
  claim result.size == @gauges.size
  claim every i, gauge in @gauges {
    result[i] == Station { spot: gauge.spot, rain: gauge.rain() }
  }

  @gauges.map(gauge => Station { spot: gauge.spot, rain: gauge.rain() })
}

pub fn Sheet.index_of(self, id: Int) -> Size? { @gauges.find_where(gauge => gauge.id == id) }

// Entering something switches the gauge back on.
pub fn Sheet.enter(edit self, id: Int, entry: Str) {
  index = @index_of(id) else return
  @gauges[index].entry = entry
  @gauges[index].is_on = true
}

pub fn Sheet.switch(edit self, id: Int, is_on: Bool) {
  index = @index_of(id) else return
  @gauges[index].is_on = is_on
}

// Starts a new day, on which nothing has been heard from any gauge.
pub fn Sheet.clear_readings(edit self) {
  claim every gauge in @gauges { gauge.entry.is_empty() }

  for edit gauge in @gauges {
    gauge.entry = ""
    gauge.is_on = true
  }
}
