// Tells when a press is the second half of a double click or tap.

// A browser counts a finger's taps only after it has lifted, which is too late for the chart. The
// reach is in pixels, and is less than the gap between two dots on a phone.
const longest_pause_ms = 350.0
const farthest_drift = 16.0

type Lift { x: F64, y: F64, time_ms: F64 }

// `is_second_half` is about the latest press, and is settled by the time that it lifts.
pub type DoublePress { last_lift: Lift? = none, pub readonly is_second_half: Bool = false }

pub fn DoublePress.new() -> DoublePress { DoublePress {} }

pub fn DoublePress.note_press(edit self, event: PointerEvent) {
  @is_second_half = (event.touch or event.pen)
    and @last_lift is some(lift)
    and event.time_stamp - lift.time_ms <= longest_pause_ms
    and (event.client_x - lift.x).hypot(event.client_y - lift.y) <= farthest_drift
}

// A mouse's clicks are counted by the browser, at the speed that its owner has chosen.
pub fn DoublePress.note_count(edit self, event: PointerEvent) {
  if event.click_count > 1 { @is_second_half = true }
}

pub fn DoublePress.note_lift(edit self, event: PointerEvent) {
  @last_lift = Lift { x: event.client_x, y: event.client_y, time_ms: event.time_stamp }
}
