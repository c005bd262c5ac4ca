// A gauge on the map, which can be dragged, or moved with the arrow keys.
//
// A press or a move selects it. The focus doesn't, since Tab passes the other pins on its way to
// the selected gauge's name.
//
// A finger may only be scrolling or zooming, so it can't drag a pin until it has tapped it.
import page
import widgets/toasts
import ./desk
import ./district { Spot }
import ./logbook
import ./rain
import ./sheet { Gauge }
import ./shown_day
import ./steps

// A press that strays less than this many pixels is a click, and leaves the gauge where it is.
const slack = 4.0

// An arrow key moves a gauge by half a kilometer, or with Shift by one plot.
const stride = district.plots_per_km / 2

// Where the gauge and the pointer were when the press began.
data Grip { pointer: Int, spot: Spot, x: F64, y: F64, has_moved: Bool = false }

pub view Pin(gauge: Gauge, is_zoomed: Bool) {
  var grip: Grip? = none

  // Whether a finger has pressed the pin, and hasn't dragged it.
  var is_tapping = false

  // Whether a finger may drag it.
  var is_ready = false

  // A touch elsewhere may be a pinch's second finger.
  task watch_elsewhere {
    run while @is_ready

    await Window.wait_for_press_outside("#pin-{gauge.id}")
    cancel()
  }

  // Undo may show another day, whose gauge she hasn't taken hold of.
  task watch_day {
    restart on shown_day.date

    cancel()
  }

  fn grab(event: PointerEvent) {
    @is_tapping = is_finger(event) and @grip is none
    if is_finger(event) and not @is_ready { return }

    // The map would otherwise take this for the start of a pan.
    event.stop_propagation()
    if @grip is not none {
      if is_finger(event) { cancel() }
      return
    }

    if event.button != 0 { return }

    // Taking the focus saves a name that's being typed, before this gauge is selected.
    Window.focus("pin-{gauge.id}")
    @grip = Grip { pointer: event.id, spot: gauge.spot, x: event.client_x, y: event.client_y }
  }

  fn follow(event: PointerEvent) {
    start = @grip else return
    if event.id != start.pointer { return }
    (dx, dy) = (event.client_x - start.x, event.client_y - start.y)
    if not start.has_moved and dx.hypot(dy) < slack { return }
    @grip = Grip { ..start, has_moved: true }
    @is_tapping = false
    if spot_after(start.spot, dx, dy) is some(spot) { desk.drag(gauge.id, spot) }
  }

  fn release(event: PointerEvent) {
    if @grip?.pointer != event.id { return }
    if @grip.take()?.has_moved == true { @is_ready = false }
    if desk.drop(gauge.id) and is_finger(event) {
      toasts.show("Moved {gauge.name}. Undo puts it back.")
    }
  }

  // The browser only sends a click if the finger stayed still, and was alone. A key's has no count.
  fn click(event: PointerEvent) {
    if @is_tapping and event.click_count > 0 {
      Window.focus("pin-{gauge.id}")
      @is_ready = true
    }

    desk.select(gauge.id)
  }

  fn cancel() {
    @is_ready = false
    if @grip.take() is not none { desk.cancel_drag(gauge.id) }
  }

  fn press(event: KeyEvent) {
    if event.key == "Escape" { cancel() }
    (east, south) = direction(event.key) else return
    event.prevent_default()
    event.stop_propagation()
    if @grip is not none { return }
    step = if event.shift { 1 } else { stride }
    desk.select(gauge.id)
    desk.nudge(
      gauge.id,
      district.pull_inside(gauge.spot.x + east * step, gauge.spot.y + south * step),
    )
  }

  <button
    id="pin-{gauge.id}"
    class="pin plain"
    class.ready={@is_ready}
    class.silent={gauge.rain() is none}
    class.crowded={not is_zoomed and is_crowded(gauge)}
    aria-label="{gauge.name} on the map"
    aria-pressed={desk.selected == gauge.id}
    style.left="{100.0 * F64(gauge.spot.x) / F64(district.width)}%"
    style.top="{100.0 * F64(gauge.spot.y) / F64(district.height)}%"
    on.click={click(event)}
    on.blur={steps.end_burst()}
    on.pointerdown={grab(event)}
    on.pointermove={follow(event)}
    on.pointerup={release(event)}
    on.pointercancel={cancel()}
    on.keydown={press(event)}
  >
    <b>
      if gauge.rain() is some(depth) {
        if rain.is_trace(gauge.entry) { "trace" } else { "{depth}" }
      } else {
        "?"
      }
    </b>
    <span>{gauge.name}</span>
  </button>
}

// A pen scrolls the page as a finger does.
fn is_finger(event: PointerEvent) -> Bool { event.touch or event.pen }

fn is_crowded(gauge: Gauge) -> Bool {
  reach = 8 * district.plots_per_km
  desk.gauges.any(
    other => other.id != gauge.id and other.spot.squared_distance(gauge.spot) < reach * reach
  )
}

// The map is measured as it's drawn, so this holds at any zoom.
fn spot_after(start: Spot, dx: F64, dy: F64) -> Spot? {
  plots_per_pixel = F64(district.width) / (try page.rect("#map")).width
  district.pull_inside(
    start.x + try (dx * plots_per_pixel).round().to_int(),
    start.y + try (dy * plots_per_pixel).round().to_int(),
  )
}

table direction(key: Str) -> (Int, Int)? {
  "ArrowLeft"  => (-1, 0)
  "ArrowRight" => (1, 0)
  "ArrowUp"    => (0, -1)
  "ArrowDown"  => (0, 1)
  else         => none
}
