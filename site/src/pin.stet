// A gauge on the map, which can be dragged, or moved with the arrow keys.
//
// A press or a move selects it. The focus doesn't, since Tab passes the other pins on its way to
// the selected gauge's name.
import page
import ./calendar { Date }
import ./desk
import ./district { Spot }
import ./logbook
import ./rain
import ./sheet { Gauge }

// A press that strays less than this many pixels is a click, and leaves the gauge where it is.
const slack = 4.0

// An arrow key moves a gauge by half a kilometer, or with Shift by one plot.
const stride = district.plots_per_km / 2

// Where the gauge and the pointer were when the press began, and on which day.
data Grip { pointer: Int, date: Date, spot: Spot, x: F64, y: F64, has_moved: Bool = false }

pub view Pin(gauge: Gauge, is_zoomed: Bool) {
  var grip: Grip? = none

  fn grab(event: PointerEvent) {
    // The map would otherwise take this for the start of a pan.
    event.stop_propagation()
    if event.button != 0 or @grip is not none { return }

    // Taking the focus saves a name that's being typed, before this gauge is selected.
    Window.focus("pin-{gauge.id}")
    @grip = Grip {
      pointer: event.id,
      date: logbook.date,
      spot: gauge.spot,
      x: event.client_x,
      y: event.client_y,
    }
  }

  fn follow(event: PointerEvent) {
    start = @grip else return
    if event.id != start.pointer or start.date != logbook.date { return }
    (dx, dy) = (event.client_x - start.x, event.client_y - start.y)
    if not start.has_moved and dx.hypot(dy) < slack { return }
    @grip = Grip { ..start, has_moved: true }
    if spot_after(start.spot, dx, dy) is some(spot) { desk.drag(gauge.id, spot) }
  }

  fn release(event: PointerEvent) {
    if @grip?.pointer != event.id { return }
    @grip = none
    desk.drop(gauge.id)
  }

  fn cancel() {
    if @grip.take() is not none { desk.cancel_drag(gauge.id) }
  }

  fn press(event: KeyEvent) {
    if event.key == "Escape" { cancel() }
    (east, south) = direction(event.key) else return
    event.prevent_default()
    event.stop_propagation()
    if @grip is not none { return }
    step = if event.shift { 1 } else { stride }
    desk.select(gauge.id)
    desk.nudge(
      gauge.id,
      district.pull_inside(gauge.spot.x + east * step, gauge.spot.y + south * step),
    )
  }

  <button
    id="pin-{gauge.id}"
    class="pin plain"
    class.silent={gauge.rain() is none}
    class.crowded={not is_zoomed and is_crowded(gauge)}
    aria-label="{gauge.name} on the map"
    aria-pressed={desk.selected == gauge.id}
    style.left="{100.0 * F64(gauge.spot.x) / F64(district.width)}%"
    style.top="{100.0 * F64(gauge.spot.y) / F64(district.height)}%"
    on.click={desk.select(gauge.id)}
    on.blur={logbook.end_burst()}
    on.pointerdown={grab(event)}
    on.pointermove={follow(event)}
    on.pointerup={release(event)}
    on.pointercancel={cancel()}
    on.keydown={press(event)}
  >
    <b>
      if gauge.rain() is some(depth) {
        if rain.is_trace(gauge.entry) { "trace" } else { "{depth}" }
      } else {
        "?"
      }
    </b>
    <span>{gauge.name}</span>
  </button>
}

fn is_crowded(gauge: Gauge) -> Bool {
  reach = 8 * district.plots_per_km
  desk.gauges.any(
    other => other.id != gauge.id and other.spot.squared_distance(gauge.spot) < reach * reach
  )
}

// The map is measured as it's drawn, so this holds at any zoom.
fn spot_after(start: Spot, dx: F64, dy: F64) -> Spot? {
  plots_per_pixel = F64(district.width) / (try page.rect("#map")).width
  district.pull_inside(
    start.x + try (dx * plots_per_pixel).round().to_int(),
    start.y + try (dy * plots_per_pixel).round().to_int(),
  )
}

table direction(key: Str) -> (Int, Int)? {
  "ArrowLeft"  => (-1, 0)
  "ArrowRight" => (1, 0)
  "ArrowUp"    => (0, -1)
  "ArrowDown"  => (0, 1)
  else         => none
}
