// The gauges that the page starts with, and a day of readings for them.
import ./category
import ./district { Spot }
import ./sheet { Gauge, Name, Sheet }

fn gauge(id: Int, name: Name, x: district.Column, y: district.Row, entry: Str) -> Gauge {
  Gauge { id, name, spot: Spot { x, y }, entry }
}

// Eight of the twelve are in or near the town, and that's where the storm broke.
pub fn first_sheet() -> Sheet {
  gauges: List<Gauge> = [
    gauge(1, "Collectorate", 640, 760, "64.2"),
    gauge(2, "Old Fort", 580, 660, "48.5"),
    gauge(3, "Mandi", 704, 654, "41.0"),
    gauge(4, "Rail Yard", 772, 744, "37.6"),
    gauge(5, "Barrage", 730, 852, "33.4"),
    gauge(6, "College", 622, 890, "29.8"),
    gauge(7, "Sugar Mill", 524, 844, "26.0"),
    gauge(8, "Airstrip", 496, 734, "31.5"),
    gauge(9, "Ghat Top", 214, 330, ""),
    gauge(10, "Teak Depot", 470, 170, "6.4"),
    gauge(11, "Dry Tank", 750, 384, "0"),
    gauge(12, "Salt Road", 236, 700, "9.2"),
  ]
  Sheet(gauges, category.usual_scale(18))
}
