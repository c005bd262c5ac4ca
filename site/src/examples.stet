// The gauges that the page starts with, and some days of readings for them.
import ./category { Normal }
import ./district { Spot }
import ./sheet { Gauge, Name, Sheet }

// Eight of the twelve are in or near the town.
pub const network: List<(Name, Spot)> = [
  ("Collectorate", Spot { x: 640, y: 760 }),
  ("Old Fort", Spot { x: 580, y: 660 }),
  ("Mandi", Spot { x: 704, y: 654 }),
  ("Rail Yard", Spot { x: 772, y: 744 }),
  ("Barrage", Spot { x: 730, y: 852 }),
  ("College", Spot { x: 622, y: 890 }),
  ("Sugar Mill", Spot { x: 524, y: 844 }),
  ("Airstrip", Spot { x: 496, y: 734 }),
  ("Ghat Top", Spot { x: 214, y: 330 }),
  ("Teak Depot", Spot { x: 470, y: 170 }),
  ("Dry Tank", Spot { x: 750, y: 384 }),
  ("Salt Road", Spot { x: 236, y: 700 }),
]

pub const starting_normal: Normal = 18

// `entries` has one for each gauge above, in order.
pub table Example | label: Str               | entries: Str {
  town_storm      | "A storm over the town"  | "64.2,48.5,41.0,37.6,33.4,29.8,26.0,31.5,,6.4,0,9.2"
  wet_hills       | "Wet hills, a dry town"  | "1.2,3.4,0.6,0,0,0.4,2.0,4.8,104.6,52.3,,31.0"
  lines_down      | "The lines are down"     | "22.4,,19.0,17.2,,20.6,24.1,26.3,,,8.8,15.5"
  close_call      | "A close call"           | "64.2,48.5,41.0,37.6,33.4,29.8,26.0,31.5,28.2,6.4,0,9.2"
  dry_spell       | "A break in the monsoon" | "0,0,0,0.4,0,0,0,0,6.2,1.1,0,"
}

pub fn first_sheet() -> Sheet {
  var first = starting_gauges() catch _ { panic("the example breaks a rule") }
  fill_in(edit first, :town_storm)
  first
}

fn starting_gauges() -> Sheet {
  var blank = Sheet(network[0].0, network[0].1, category.usual_scale(starting_normal))
  for (name, spot) in network[1..] { _ = blank.add(name, spot) }
  blank
}

// A gauge that she has moved or added gets the entry of the starting gauge that's nearest to it.
pub fn Example.entry_at(self, spot: Spot) -> Text {
  nearest =
    List.filled_by(network.size, i => i).min_by(i => network[i].1.squared_distance(spot)) else never
  @entries.split(',').list()[nearest]
}

// The monitor's own gauges, switches and thresholds are kept.
pub fn fill_in(edit target: Sheet, example: Example) {
  claim target.scale == old target.scale and target.gauges.size == old target.gauges.size
  claim every i, was in old target.gauges {
    entry = example.entry_at(was.spot)
    target.gauges[i] == Gauge { ..was, entry, is_example: not entry.is_blank() }
  }

  for gauge in copy target.gauges { target.enter_example(gauge.id, example.entry_at(gauge.spot)) }
}

test "a change to any one entry makes the readings her own" {
  var changed = first_sheet()
  fill_in(edit changed, each(Example.all))
  expect not changed.has_own_readings()
  changed.enter(each(1..=12), each("77", "oops"))
  expect changed.has_own_readings()
  changed.clear_readings()
  expect not changed.has_own_readings()
}
