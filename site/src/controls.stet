// Turns the pointer and the keys into moves on the chart.
import ./art/chart_layout { lay_out, point_meant }
import ./art/parchment { spot_at }
import ./ceremony
import ./double_press
import ./game
import ./pinch
import ./rules/chart { Point, middle }
import ./rules/realm { Courtier }
import ./rules/sketch { Sketch }

// What a click on the chart does.
pub table Tool | title: Str {
  trial        | "Try"
  map          | "Map"
  decree       | "Decree"
}

// A press that has strayed from its first point and that point's marks is a drag, even if it comes
// back. Until then it stays on that point.
type Gesture = click | drag
type Press { pointer: Int, start: Point, held: Courtier?, gesture: Gesture = :click }

pub var tool = Tool.trial

// The courtier whose circle the Map tool places.
pub var chosen = Courtier.jester

// The point that the pointer means, or where the arrow keys have gone.
pub var aim: Point? = none
var press: Press? = none

live dragged = if @press is some(press) and press.gesture == :drag { press.held } else { none }

live is_mapping = @tool == :map and not game.reign.is_over()

pub live placing = @dragged else if @is_mapping { some(@chosen) } else { none }

// A drag changes only what's shown until it ends, so one that's interrupted leaves no trace.
pub live shown_sketch = with_drag(game.sketch)

// After the verdict the chart has the true circles, in place of the player's.
pub live drawn_sketch = ceremony.truth else @shown_sketch

fn with_drag(take sketch: Sketch) -> Sketch {
  if @dragged is some(courtier) { sketch.place(courtier, @aim) }
  sketch
}

pub fn use_tool(choice: Tool) {
  @press = none
  @tool = choice
}

pub fn reset() {
  cancel()
  @tool = :trial
  @chosen = :jester
}

pub fn choose(courtier: Courtier) {
  use_tool(:map)
  @chosen = courtier
}

fn point_under(event: PointerEvent) -> Point? {
  point_meant(lay_out(@drawn_sketch, game.reign.trials), spot_at(event.x, event.y, event.width))
}

// A token can be dragged with any tool. The Map tool drags the chosen circle from anywhere else.
pub fn press_pointer(event: PointerEvent) {
  if event.touch { pinch.note_finger(event.id) }
  if event.button != 0 or @press is not none or pinch.is_under_way { return }
  @aim = point_under(event)
  start = @aim else return
  if game.reign.is_over() { return }
  @press = Press { pointer: event.id, start, held: game.sketch.token_at(start) else @placing }
}

pub fn move_pointer(event: PointerEvent) {
  if pinch.is_under_way or (@press is some(press) and press.pointer != event.id) { return }
  point = point_under(event)
  nearest = spot_at(event.x, event.y, event.width).nearest_point()
  if edit @press is some(press) {
    if point != press.start and nearest != press.start { press.gesture = :drag }
    @aim = if press.gesture == :drag { nearest } else { some(press.start) }
  } else {
    @aim = point
  }

  if @tool == :map and @dragged is some(courtier) { @chosen = courtier }
}

pub fn lift_pointer(event: PointerEvent) {
  if @press?.pointer != event.id { return }
  move_pointer(event)
  finished = @press.take() else return
  if finished.gesture == :click {
    if not double_press.is_second_half { click_by_pointer(finished.start) }
  } else if finished.held is some(courtier) {
    game.place(courtier, @aim)
  }

  // The marks may have moved, and the sights have to show what the next click would mean.
  @aim = point_under(event)
}

// With Map, a click on a token chooses its courtier, unless the chosen one has yet to be put down.
fn click_by_pointer(point: Point) {
  is_choosing = @tool == :map and game.sketch.ideals.has(@chosen)
  if is_choosing and game.sketch.token_at(point) is some(courtier) {
    @chosen = courtier
  } else {
    click(point)
  }
}

fn click(point: Point) {
  match @tool {
    :trial => game.float(point)
    :map => game.place(@chosen, point)
    :decree => game.toggle_decree(point)
  }
}

pub fn leave() {
  if @press is none { @aim = none }
}

pub fn cancel() {
  @press = none
  @aim = none
}

pub fn press_key(event: KeyEvent) {
  if event.ctrl or event.meta or event.alt { return }
  if event.key == "Escape" { return cancel() }
  if @press is not none or pinch.is_under_way { return }
  match event.key {
    "ArrowLeft" => move_aim(-1, 0)
    "ArrowRight" => move_aim(1, 0)
    "ArrowUp" => move_aim(0, 1)
    "ArrowDown" => move_aim(0, -1)
    "Enter" | " " => if not event.repeat { click_at_aim() }
    "Delete" | "Backspace" if @tool == :map => game.place(@chosen, none)
    else => return
  }

  event.prevent_default()
}

fn click_at_aim() {
  if @aim is some(point) { click(point) } else { move_aim(0, 0) }
}

// The first key only shows the sights, at the latest trial or else in the middle.
fn move_aim(right: i8, up: i8) {
  @aim = @aim?.moved(right, up) else game.reign.latest_trial?.decree else middle
}
