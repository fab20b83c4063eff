// Turns the pointer and the keys into moves on the chart.
//
// Each event of a press is heard in up to three places, in this order, which is also this file's.
// 1. The chart follows the press from down to up. Only `lift_on_chart` makes a move of it.
// 2. The page tells whether it's the second half of a double press, since the first half may have
//    been on a dialog or a button.
// 3. The window keeps track of the fingers that the chart doesn't hear from.
//
// The order matters twice. A pinch ends only at 3, so the lift of its last finger is still part of
// it at 2. And the window jumps the queue to forget lost fingers, before a new one is counted at 1.
import browser
import page

import ./art/chart_layout { lay_out, point_meant }
import ./art/parchment { spot_at }
import ./ceremony
import ./double_press { DoublePress }
import ./game
import ./rules/chart { Point, middle }
import ./rules/realm { Courtier }
import ./rules/sketch { Sketch }

// What a click on the chart does.
pub table Tool | title: Str {
  trial        | "Try"
  map          | "Map"
  decree       | "Decree"
}

// `held` is the courtier whom the press would drag.
type Press { pointer: Int, start: Point, held: Courtier? }

// A press is a click until it strays from its first point and that point's pieces. Then it's a
// drag, even if it comes back. Two fingers on the chart are a pinch until all have lifted, and a
// pinch has no press that could become a move.
type Gesture = idle | click(Press) | drag(Press) | pinch

pub var tool = Tool.trial

// The courtier whose circle the Map tool places.
pub var chosen = Courtier.jester

// The point that the pointer means, or where the arrow keys have gone.
pub var aim: Point? = none

var gesture = Gesture.idle
var double_press = DoublePress()

// These have touched the chart, and haven't lifted yet.
var fingers = Set<Int>()

live dragged = if @gesture is :drag(press) { press.held } else { none }

live is_mapping = @tool == :map and not game.reign.is_over()

pub live placing = @dragged else if @is_mapping { some(@chosen) } else { none }

// A drag changes only what's shown until it ends, so one that's interrupted leaves no trace.
pub live shown_sketch = with_drag(game.sketch)

// After the verdict the chart has the true circles, in place of the player's.
pub live drawn_sketch = ceremony.truth else @shown_sketch

fn with_drag(take sketch: Sketch) -> Sketch {
  if @dragged is some(courtier) { sketch.place(courtier, @aim) }
  sketch
}

pub fn use_tool(choice: Tool) {
  drop_press()
  @tool = choice
}

pub fn choose(courtier: Courtier) {
  use_tool(:map)
  @chosen = courtier
}

pub fn reset() {
  cancel()
  @tool = :trial
  @chosen = :jester
}

pub fn cancel() {
  drop_press()
  @aim = none
}

// Nothing comes of a press that's dropped, though its pointer is still down.
fn drop_press() {
  if @gesture is :click(_) | :drag(_) { @gesture = :idle }
}

fn apply_tool(point: Point) {
  match @tool {
    :trial => game.float(point)
    :map => game.place(@chosen, point)
    :decree => game.toggle_decree(point)
  }
}

// 1. The chart

// A token can be dragged with any tool. The Map tool drags the chosen circle from anywhere else.
pub fn press_on_chart(event: PointerEvent) {
  if event.touch { add_finger(event.id) }
  if event.button != 0 or @gesture != :idle { return }
  @aim = point_under(event)
  start = @aim else return
  if game.reign.is_over() { return }
  held = game.sketch.token_at(start) else @placing
  @gesture = :click(Press { pointer: event.id, start, held })
}

pub fn move_on_chart(event: PointerEvent) {
  match @gesture {
    :idle => @aim = point_under(event)
    :click(press) if press.pointer == event.id and has_strayed(press, event) =>
      begin_drag(press, event)
    :drag(press) if press.pointer == event.id => @aim = point_nearest(event)
    else => {}
  }
}

fn has_strayed(press: Press, event: PointerEvent) -> Bool {
  point_under(event) != press.start and point_nearest(event) != press.start
}

// With Map, to drag a courtier is also to choose them.
fn begin_drag(press: Press, event: PointerEvent) {
  if @tool == :map and press.held is some(courtier) { @chosen = courtier }
  @gesture = :drag(press)
  @aim = point_nearest(event)
}

pub fn lift_on_chart(event: PointerEvent) {
  (:click(press) | :drag(press)) = copy @gesture else return
  if press.pointer != event.id { return }

  // The pointer may have moved since it was last heard from.
  move_on_chart(event)
  match replace(edit @gesture, :idle) {
    :click(_) if not @double_press.is_second_half => finish_click(press.start)
    :drag(_) if press.held is some(courtier) => game.place(courtier, @aim)
    else => {}
  }

  // The pieces may have moved, and the sights have to show what the next click would mean.
  @aim = point_under(event)
}

// With Map, a click on a token chooses its courtier, unless the chosen one has yet to be put down.
fn finish_click(point: Point) {
  is_choosing = @tool == :map and game.sketch.ideals.has(@chosen)
  if is_choosing and game.sketch.token_at(point) is some(courtier) {
    @chosen = courtier
  } else {
    apply_tool(point)
  }
}

pub fn leave_chart() {
  if @gesture == :idle { @aim = none }
}

fn point_under(event: PointerEvent) -> Point? {
  point_meant(lay_out(@drawn_sketch, game.reign.trials), spot_at(event.x, event.y, event.width))
}

fn point_nearest(event: PointerEvent) -> Point? {
  spot_at(event.x, event.y, event.width).nearest_point()
}

// 2. The page

pub fn press_on_page(event: PointerEvent) { @double_press.note_press(event) }

pub fn count_clicks_on_page(event: PointerEvent) { @double_press.note_count(event) }

// The end of a pinch isn't a tap, so a tap that follows it is a first one.
pub fn lift_on_page(event: PointerEvent) {
  if @gesture != :pinch { @double_press.note_lift(event) }
}

// This is for buttons. One that's pressed by a key gets a click with no count.
pub fn is_second_click(event: PointerEvent) -> Bool {
  event.click_count > 0 and @double_press.is_second_half
}

// 3. The window

// The chart hears nothing of a finger that slides onto it from elsewhere, and may not hear one that
// lifts behind a dialog.
pub fn watch_window() {
  window.on_pointermove(event => {
    if event.pointer_type == "touch" and is_on_chart(event.client_x, event.client_y) {
      add_finger(event.pointer_id)
    }
  })

  window.on_pointerup(event => remove_finger(event.pointer_id))
  window.on_pointercancel(event => remove_finger(event.pointer_id))

  // A primary finger is the only one down, so a lift that went unreported can't deaden the chart.
  window.on_pointerdown(
    event => if event.pointer_type == "touch" and event.is_primary {
      for id in copy @fingers { remove_finger(id) }
    },
    capture: true,
  )
}

fn is_on_chart(x: F64, y: F64) -> Bool {
  page.rect("#chart") is some(box)
    and box.x <= x < box.x + box.width
    and box.y <= y < box.y + box.height
}

fn add_finger(id: Int) {
  @fingers.add(id)
  if @fingers.size < 2 { return }
  @gesture = :pinch
  @aim = none
}

fn remove_finger(id: Int) {
  _ = @fingers.swap_remove(id)
  if @fingers.is_empty() and @gesture == :pinch { @gesture = :idle }
}

// The chart's keys

pub fn press_key(event: KeyEvent) {
  if event.ctrl or event.meta or event.alt { return }
  if event.key == "Escape" { return cancel() }
  if @gesture != :idle { return }
  match event.key {
    "ArrowLeft" => move_aim(-1, 0)
    "ArrowRight" => move_aim(1, 0)
    "ArrowUp" => move_aim(0, 1)
    "ArrowDown" => move_aim(0, -1)
    "Enter" | " " => if not event.repeat { apply_tool_or_show_sights() }
    "Delete" | "Backspace" if @tool == :map => game.place(@chosen, none)
    else => return
  }

  event.prevent_default()
}

fn apply_tool_or_show_sights() {
  if @aim is some(point) { apply_tool(point) } else { move_aim(0, 0) }
}

// The first key only shows the sights, at the latest trial or else in the middle.
fn move_aim(right: i8, up: i8) {
  @aim = @aim?.moved(right, up) else game.reign.latest_trial?.decree else middle
}
