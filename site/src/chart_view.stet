// The chart's canvas, and the line under it that says what's aimed at.
import browser

import ./art/chart_picture { ChartScene, draw_chart }
import ./art/pen { Frame, frame_of }
import ./ceremony
import ./controls
import ./game
import ./rules/chart { Point }
import ./rules/realm { Courtier }

live scene = ChartScene {
  moods: game.courtiers.map(ceremony.mood_of),
  trials: game.reign.trials,
  latest: ceremony.under_throne?.decree,
  sketch: controls.drawn_sketch,
  guesses: guesses(),
  doubts: game.play.untried_doubts(),
  remedy: ceremony.remedy,
  placing: controls.placing,
  aim: controls.aim,
}

// Dashes show where a circle is about to go, or at the end where the player thought that it was.
fn guesses() -> Map<Courtier, Point> {
  if ceremony.truth is not none { return game.sketch.ideals }
  var ideals = Map<Courtier, Point>()
  if (controls.placing, controls.aim) is (some(courtier), some(aim)) { ideals[courtier] = aim }
  ideals
}

// All that the chart shows about a point, in words.
fn read_out(point: Point) -> Text {
  var words = "{point.describe()}."
  if game.reign.trial_at(point) is some(trial) { words += " Height {trial.height}." }
  if @scene.doubts.has(point) { words += " Marked as in doubt." }
  titles = @scene.sketch.courtiers_at(point).map(courtier => courtier.title)
  source = if ceremony.truth is none { "On your map" } else { "It pleases" }
  if not titles.is_empty() { words += " {source}: {titles.join(", ")}." }
  words
}

fn keep_painted(canvas: HTMLCanvasElement) {
  pen = canvas.get_context("2d") else return
  var painted: (Frame, ChartScene)? = none
  loop {
    wanted = (frame_of(canvas), @scene)
    if painted != wanted { draw_chart(pen, wanted.0, wanted.1) }
    painted = wanted
    _ = await Window.next_frame()
  }
}

pub view Chart() {
  <section class="chart" aria-label="The chart" on.mount={controls.watch_window()}>
    <canvas
      id="chart"
      tabindex="0"
      role="application"
      aria-label="Chart of taxes and festivals. Aim with the arrow keys, and press Enter."
      on.mount={await keep_painted(element)}
      on.pointerdown={controls.press_on_chart(event)}
      on.pointermove={controls.move_on_chart(event)}
      on.pointerup={controls.lift_on_chart(event)}
      on.pointerleave={controls.leave_chart()}
      on.pointercancel={controls.cancel()}
      on.blur={controls.cancel()}
      on.keydown={controls.press_key(event)}
    ></canvas>
    <p id="readout" aria-live="polite">
      if controls.aim is some(point) {
        {read_out(point)}
      } else if ceremony.truth is not none {
        "The solid circles are the truth, and any dashed ones are your guesses."
        if not ceremony.remedy.is_empty() { " The stars would have pleased everyone." }
      }
    </p>
  </section>
}
