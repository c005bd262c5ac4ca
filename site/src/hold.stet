// How a pin is being handled, and what each input does to that.
//
// A mouse can take hold of any pin. A finger may only be scrolling or zooming, so it has to tap the
// pin first, which gives it a ring.
import ./district { Spot }

// Where the gauge and the pointer were when the press began.
pub data Grip { pointer: Int, spot: Spot, x: F64, y: F64, has_moved: Bool = false }

pub type Hold =
  | idle
  // A finger has landed on the pin, which has no ring. If a click follows, that was a tap.
  | touched
  | ringed
  // The pin keeps its ring while a finger holds it.
  | by_finger(Grip)
  | by_mouse(grip: Grip, has_ring: Bool)

// A press has no grip unless it's with the main button. A `drag` is more than a shake.
pub type Input = finger_down(Grip?) | mouse_down(Grip?) | drag | lift | click | interruption

pub fn Hold.after(self, input: Input) -> Hold {
  match (self, input) {
    // A finger taps, and can then drag.
    (:idle, :finger_down(_)) => :touched
    (:touched, :click) => :ringed
    (:ringed, :finger_down(some(grip))) => :by_finger(grip)
    (:by_finger(grip), :drag) => :by_finger(Grip { ..grip, has_moved: true })

    // A mouse needs no ring.
    (:idle | :touched | :ringed, :mouse_down(some(grip))) => :by_mouse(grip, @has_ring())
    (:touched, :mouse_down(none)) => :idle
    (:by_mouse(grip, has_ring), :drag) => :by_mouse(Grip { ..grip, has_moved: true }, has_ring)

    // A ring lasts for one drag.
    (:by_finger(grip) | :by_mouse(grip, true), :lift) if not grip.has_moved => :ringed
    (:by_finger(_) | :by_mouse(_, _), :lift) => :idle

    // A second finger on a ringed pin ends it all.
    (:by_finger(_) | :by_mouse(_, true), :finger_down(_)) => :idle

    // So does an interruption, though a finger that's only resting on the pin may still tap it.
    (:by_finger(grip), :interruption) if not grip.has_moved => :touched
    (:ringed | :by_finger(_) | :by_mouse(_, _), :interruption) => :idle
    else => self
  }
}

pub fn Hold.has_ring(self) -> Bool { self is :ringed | :by_finger(_) | :by_mouse(_, true) }

pub fn Hold.grip(self) -> Grip? {
  match self {
    :by_finger(grip) | :by_mouse(grip, _) => grip
    :idle | :touched | :ringed => none
  }
}

test "a finger holds a pin only if it has tapped it, and nothing has come between" {
  grip = Grip { pointer: 1, spot: Spot { x: 0, y: 0 }, x: 0.0, y: 0.0 }
  tap: List<Input> = [:finger_down(grip), :lift, :click]
  cases: List<(List<Input>, Bool)> = [
    ([], false),
    (tap, true),
    (tap + tap, true),
    ([:finger_down(grip), :interruption], false),
    ([:mouse_down(grip), :lift, :click], false),
    (tap + [Input.interruption], false),
    (tap + [Input.finger_down(grip), :drag, :lift, :click], false),
    (tap + [Input.mouse_down(grip), :drag, :lift, :click], false),
  ]
  (inputs, is_held) = each(cases)
  var hold = Hold.idle
  for input in inputs { hold = hold.after(input) }
  expect (hold.after(:finger_down(grip)) is :by_finger(_)) == is_held
}
