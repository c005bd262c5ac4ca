// The gauges that the page starts with, and a day of readings for them.
import ./category
import ./district { Spot }
import ./sheet { Name, Sheet }

// Eight of the twelve are in or near the town.
const network: List<(Name, Spot)> = [
  ("Collectorate", Spot { x: 640, y: 760 }),
  ("Old Fort", Spot { x: 580, y: 660 }),
  ("Mandi", Spot { x: 704, y: 654 }),
  ("Rail Yard", Spot { x: 772, y: 744 }),
  ("Barrage", Spot { x: 730, y: 852 }),
  ("College", Spot { x: 622, y: 890 }),
  ("Sugar Mill", Spot { x: 524, y: 844 }),
  ("Airstrip", Spot { x: 496, y: 734 }),
  ("Ghat Top", Spot { x: 214, y: 330 }),
  ("Teak Depot", Spot { x: 470, y: 170 }),
  ("Dry Tank", Spot { x: 750, y: 384 }),
  ("Salt Road", Spot { x: 236, y: 700 }),
]

pub fn first_sheet() -> Sheet {
  build("64.2,48.5,41.0,37.6,33.4,29.8,26.0,31.5,,6.4,0,9.2") catch _ {
    panic("the example breaks a rule")
  }
}

fn build(entries: Str) -> Sheet {
  var example = Sheet(network[0].0, network[0].1, category.usual_scale(18))
  for (name, spot) in network[1..] { _ = example.add(name, spot) }
  for i, entry in entries.split(',').list() { example.enter(example.gauges[i].id, entry) }
  example
}
