// Tells when two fingers have been on the chart together. From then until they've all lifted,
// nothing is a move.
import browser
import page

import ./controls

// These have touched the chart, and haven't lifted yet.
var fingers = Set<Int>()

pub var is_under_way = false

pub fn note_finger(id: Int) {
  @fingers.add(id)
  if @fingers.size < 2 { return }
  @is_under_way = true
  controls.cancel()
}

// The chart hears nothing of a finger that slides onto it from elsewhere, and may not hear one that
// lifts behind a dialog. The window does, after the page's own handlers have had their turn.
pub fn watch_window() {
  window.on_pointermove(event => {
    if event.pointer_type == "touch" and is_on_chart(event.client_x, event.client_y) {
      note_finger(event.pointer_id)
    }
  })

  window.on_pointerup(event => note_lift(event.pointer_id))
  window.on_pointercancel(event => note_lift(event.pointer_id))

  // A primary finger is the only one down, so a lift that went unreported can't deaden the chart.
  window.on_pointerdown(
    event => if event.pointer_type == "touch" and event.is_primary {
      for id in copy @fingers { note_lift(id) }
    },
    capture: true,
  )
}

fn is_on_chart(x: F64, y: F64) -> Bool {
  page.rect("#chart") is some(box)
    and box.x <= x < box.x + box.width
    and box.y <= y < box.y + box.height
}

fn note_lift(id: Int) {
  _ = @fingers.swap_remove(id)
  if @fingers.is_empty() { @is_under_way = false }
}
