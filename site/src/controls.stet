// Turns the pointer and the keys into moves on the chart.
import ./art/parchment { point_under }
import ./game
import ./rules/chart { Point }

const middle = Point { tax: 6, festivals: 6 }

// A press that has `strayed` from its first point is no longer a click, even if it comes back.
type Press { pointer: Int, start: Point, has_strayed: Bool = false }

// The point under the pointer, or where the arrow keys have gone.
pub var aim: Point? = none
var press: Press? = none

pub fn press_pointer(event: PointerEvent) {
  if event.button != 0 or @press is not none { return }
  @aim = point_under(event.x, event.y, event.width)
  start = @aim else return
  @press = Press { pointer: event.id, start }
}

pub fn move_pointer(event: PointerEvent) {
  if @press is some(press) and press.pointer != event.id { return }
  point = point_under(event.x, event.y, event.width)
  @aim = point
  if edit @press is some(press) and point != press.start { press.has_strayed = true }
}

pub fn lift_pointer(event: PointerEvent) {
  if @press?.pointer != event.id { return }
  move_pointer(event)
  finished = @press.take() else return
  if not finished.has_strayed { game.float(finished.start) }
}

pub fn leave() {
  if @press is none { @aim = none }
}

pub fn cancel() {
  @press = none
  @aim = none
}

pub fn press_key(event: KeyEvent) {
  if event.ctrl or event.meta or event.alt { return }
  if event.key == "Escape" { return cancel() }
  if @press is not none { return }
  match event.key {
    "ArrowLeft" => move_aim(-1, 0)
    "ArrowRight" => move_aim(1, 0)
    "ArrowUp" => move_aim(0, 1)
    "ArrowDown" => move_aim(0, -1)
    "Enter" | " " => if @aim is some(point) {
      if not event.repeat { game.float(point) }
    } else {
      move_aim(0, 0)
    }
    else => return
  }

  event.prevent_default()
}

// The first key only shows the sights, at the latest trial or else in the middle.
fn move_aim(right: i8, up: i8) {
  @aim = @aim?.moved(right, up) else game.reign.latest_trial?.decree else middle
}
