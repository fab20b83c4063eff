// Tells when a press is the second half of a double click or tap. That lands on whatever the first
// half left there, such as the chart behind a dialog, so the whole page reports its presses here.
import ./pinch

// A browser counts a finger's taps only after it has lifted, which is too late for the chart. The
// reach is in pixels, and is less than the gap between two dots on a phone.
const longest_pause_ms = 350.0
const farthest_drift = 16.0

type Lift { x: F64, y: F64, time_ms: F64 }

var last_lift: Lift? = none

// This is about the latest press, and is settled by the time that it lifts.
pub var is_second_half = false

pub fn note_press(event: PointerEvent) {
  @is_second_half = (event.touch or event.pen)
    and @last_lift is some(lift)
    and event.time_stamp - lift.time_ms <= longest_pause_ms
    and (event.client_x - lift.x).hypot(event.client_y - lift.y) <= farthest_drift
}

// A mouse's clicks are counted by the browser, at the speed that its owner has chosen.
pub fn note_count(event: PointerEvent) {
  if event.click_count > 1 { @is_second_half = true }
}

// The end of a pinch isn't a tap, so a tap that follows it is a first one.
pub fn note_lift(event: PointerEvent) {
  if pinch.is_under_way { return }
  @last_lift = Lift { x: event.client_x, y: event.client_y, time_ms: event.time_stamp }
}

// A button that's pressed by a key gets a click with no count.
pub fn is_second_click(event: PointerEvent) -> Bool { event.click_count > 0 and @is_second_half }
