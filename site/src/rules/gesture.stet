// When a slider's value counts. A browser moves a slider as soon as a finger lands on it, even one
// that goes on to scroll. So a finger's value is held back until it lifts or goes sideways.
import ./vector { Vector }

// A browser decides whether a finger is scrolling before it has gone this many pixels.
const deciding_distance = 20.0

// A `held` value shows on the slider, but hasn't been set. The mouse only has one if it was pressed
// while a finger was down. `before` is the setting to go back to if a slide is interrupted.
pub type Gesture =
  | idle
  | mouse(held: Int?)
  | undecided(landed: Vector, held: Int?)
  | sliding(before: Int)
  | scrolling(held: Int?)

// What the browser tells a slider. A gesture has `ended` when its touch is over, or a key is
// pressed.
pub type Cue =
  | mouse_down
  | finger_down(at: Vector)
  | touch_started
  | input(Int)
  | moved(to: Vector)
  | lifted
  | taken_over
  | ended

pub fn Gesture.held(self) -> Int? {
  match self {
    :mouse(held) | :undecided(_, held) | :scrolling(held) => held
    :idle | :sliding(_) => none
  }
}

// Every change of state. It returns the next gesture, and the value that's to be set, if any.
// `setting` is the slider's value as it was last set.
pub fn Gesture.after(self, cue: Cue, setting: Int) -> (Gesture, Int?) {
  match (self, cue) {
    (_, :mouse_down) => (:mouse(@held()), none)
    (_, :finger_down(at)) => (:undecided(at, @held()), none)

    // A finger that lands while another is scrolling starts a touch, but is never said to be down.
    (:idle | :mouse(_), :touch_started) => (:scrolling(@held()), none)

    // A new value is set at once, unless it comes from a finger that may be scrolling.
    (:undecided(landed, _), :input(value)) => (:undecided(landed, value), none)
    (:scrolling(_), :input(value)) => (:scrolling(value), none)
    (_, :input(value)) => (self, value)

    // The finger turns out to have meant its value, by a slide or a tap.
    (:undecided(landed, held), :moved(to)) if is_sideways(to - landed) => (:sliding(setting), held)
    (:undecided(_, held), :lifted) => (:idle, held)

    // The browser has taken the touch for itself, which undoes a slide.
    (:sliding(before), :taken_over) => (:scrolling(none), before)
    (_, :taken_over) => (:scrolling(none), none)

    (_, :lifted | :ended) => (:idle, none)
    (_, :touch_started | :moved(_)) => (self, none)
  }
}

fn is_sideways(moved: Vector) -> Bool { moved.x.abs() >= max(deciding_distance, moved.y.abs()) }
