// The bar under the map, where the selected gauge can be renamed or removed.
import icons { Icon }
import ./desk
import ./district
import ./logbook
import ./sheet { Gauge }
import ./shown_day

pub view Inspector() {
  <div class="inspector" tabindex="-1">
    if desk.selected is some(id) and desk.sheet.index_of(id) is some(index) {
      <Details
        key={(shown_day.date, id)}
        gauge={desk.gauges[index]}
        plots={desk.survey?.patches.areas.get(index) else 0}
      />
    } else {
      <p>
        "Drag a gauge to move it. With a finger, tap it first. Select one to rename or remove it."
      </p>
    }
  </div>
}

view Details(gauge: Gauge, plots: Int) {
  <input
    aria-label="Gauge's name"
    maxlength="20"
    value={Text(gauge.name)}
    on.change={desk.rename(gauge.id, value)}
  />
  <p>
    if gauge.rain() is none {
      "is silent, and has no patch"
    } else {
      "speaks for {district.square_km(plots).to_fixed(1)} km²"
    }
  </p>
  <button
    class="ghost icon"
    aria-label="Remove {gauge.name}"
    data-tip="Remove this gauge"
    disabled={desk.gauges.size == 1}
    on.click={desk.remove(gauge.id)}
  >
    <Icon name={icons.trash_2}/>
  </button>
}
