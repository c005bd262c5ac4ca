// A gauge on the map, which can be dragged, or moved with the arrow keys.
//
// A press or a move selects it. The focus doesn't, since Tab passes the other pins on its way to
// the selected gauge's name.
//
// The handlers here turn the browser's events into inputs, and hold.stet says what each one does.
import page
import widgets/toasts
import ./desk
import ./district { Spot }
import ./logbook
import ./hold as holds { Grip, Hold, Input }
import ./rain
import ./sheet { Gauge }
import ./shown_day
import ./steps

// A press that strays less than this many pixels is a click, and leaves the gauge where it is.
const slack = 4.0

// An arrow key moves a gauge by half a kilometer, or with Shift by one plot.
const stride = district.plots_per_km / 2

pub view Pin(gauge: Gauge, is_zoomed: Bool) {
  var hold = Hold.idle

  live has_ring = @hold.has_ring()

  // Only this changes the hold. A gauge is drawn away from its place only while there's a grip.
  fn handle(input: Input) {
    had_grip = @hold.grip() is not none
    @hold = @hold.after(input)
    has_grip = @hold.grip() is not none
    if had_grip and not has_grip { desk.cancel_drag(gauge.id) }

    // Taking the focus saves a name that's being typed, before this gauge is selected.
    if has_grip and not had_grip { Window.focus("pin-{gauge.id}") }
  }

  // A touch elsewhere may be a pinch's second finger.
  task watch_elsewhere {
    run while @has_ring

    await Window.wait_for_press_outside("#pin-{gauge.id}")
    handle(:interruption)
  }

  // Undo may show another day, whose gauge she hasn't taken hold of.
  task watch_day {
    restart on shown_day.date

    handle(:interruption)
  }

  // The map takes any press that reaches it for the start of a pan or a pinch.
  fn grab(event: PointerEvent) {
    if is_finger(event) {
      if @has_ring { event.stop_propagation() }
      handle(:finger_down(grip_of(event, gauge)))
    } else {
      event.stop_propagation()
      handle(:mouse_down(grip_of(event, gauge)))
    }
  }

  fn follow(event: PointerEvent) {
    start = @hold.grip() else return
    if event.id != start.pointer { return }
    (dx, dy) = (event.client_x - start.x, event.client_y - start.y)
    if not start.has_moved and dx.hypot(dy) < slack { return }
    if spot_after(start.spot, dx, dy) is some(spot) { desk.drag(gauge.id, spot) }
    handle(:drag)
  }

  fn release(event: PointerEvent) {
    if @hold.grip()?.pointer != event.id { return }
    if desk.drop(gauge.id) and is_finger(event) {
      toasts.show("Moved {gauge.name}. Undo puts it back.")
    }

    handle(:lift)
  }

  // The browser only sends a click if the finger stayed still, and was alone. A key's has no count.
  fn click(event: PointerEvent) {
    if event.click_count > 0 {
      handle(:click)
      if @has_ring { Window.focus("pin-{gauge.id}") }
    }

    desk.select(gauge.id)
  }

  fn press(event: KeyEvent) {
    if event.key == "Escape" { handle(:interruption) }
    (east, south) = direction(event.key) else return
    event.prevent_default()
    event.stop_propagation()
    if @hold.grip() is not none { return }
    step = if event.shift { 1 } else { stride }
    desk.select(gauge.id)
    desk.nudge(
      gauge.id,
      district.pull_inside(gauge.spot.x + east * step, gauge.spot.y + south * step),
    )
  }

  <button
    id="pin-{gauge.id}"
    class="pin plain"
    class.ready={@has_ring}
    class.silent={gauge.rain() is none}
    class.crowded={not is_zoomed and is_crowded(gauge)}
    aria-label="{gauge.name} on the map"
    aria-pressed={desk.selected == gauge.id}
    style.left="{100.0 * F64(gauge.spot.x) / F64(district.width)}%"
    style.top="{100.0 * F64(gauge.spot.y) / F64(district.height)}%"
    on.click={click(event)}
    on.blur={steps.end_burst()}
    on.pointerdown={grab(event)}
    on.pointermove={follow(event)}
    on.pointerup={release(event)}
    on.pointercancel={handle(:interruption)}
    on.keydown={press(event)}
  >
    <b>
      if gauge.rain() is some(depth) {
        if rain.is_trace(gauge.entry) { "trace" } else { "{depth}" }
      } else {
        "?"
      }
    </b>
    <span>{gauge.name}</span>
  </button>
}

fn grip_of(event: PointerEvent, gauge: Gauge) -> Grip? {
  if event.button != 0 { return none }
  Grip { pointer: event.id, spot: gauge.spot, x: event.client_x, y: event.client_y }
}

// A pen scrolls the page as a finger does.
fn is_finger(event: PointerEvent) -> Bool { event.touch or event.pen }

fn is_crowded(gauge: Gauge) -> Bool {
  reach = 8 * district.plots_per_km
  desk.gauges.any(
    other => other.id != gauge.id and other.spot.squared_distance(gauge.spot) < reach * reach
  )
}

// The map is measured as it's drawn, so this holds at any zoom.
fn spot_after(start: Spot, dx: F64, dy: F64) -> Spot? {
  plots_per_pixel = F64(district.width) / (try page.rect("#map")).width
  district.pull_inside(
    start.x + try (dx * plots_per_pixel).round().to_int(),
    start.y + try (dy * plots_per_pixel).round().to_int(),
  )
}

table direction(key: Str) -> (Int, Int)? {
  "ArrowLeft"  => (-1, 0)
  "ArrowRight" => (1, 0)
  "ArrowUp"    => (0, -1)
  "ArrowDown"  => (0, 1)
  else         => none
}
