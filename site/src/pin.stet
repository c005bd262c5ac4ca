// A gauge on the map, with its reading and its name.
import ./desk
import ./district
import ./sheet { Gauge }

pub view Pin(gauge: Gauge) {
  <button
    class="pin plain"
    class.silent={gauge.rain() is none}
    aria-label="{gauge.name} on the map"
    aria-pressed={desk.selected == gauge.id}
    style.left="{100.0 * F64(gauge.spot.x) / F64(district.width)}%"
    style.top="{100.0 * F64(gauge.spot.y) / F64(district.height)}%"
    on.click={desk.select(gauge.id)}
  >
    <b>
      if gauge.rain() is some(depth) { "{depth}" } else { "?" }
    </b>
    <span>{gauge.name}</span>
  </button>
}
