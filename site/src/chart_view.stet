// The chart's canvas, and the line under it that says what's aimed at.
import browser

import ./art/chart_picture { ChartScene, draw_chart }
import ./art/pen { Frame, frame_of }
import ./ceremony
import ./controls
import ./game
import ./rules/chart { Point }

live scene = ChartScene {
  seats: game.reign.realm.seats,
  trials: game.reign.trials,
  latest: ceremony.latest,
  sketch: controls.shown_sketch,
  placing: controls.placing,
  aim: controls.aim,
}

// All that the chart shows about a point, in words.
fn read_out(point: Point) -> Text {
  var words = "{point.describe()}."
  if game.reign.trial_at(point) is some(trial) { words += " Height {trial.height}." }
  titles = @scene.sketch.courtiers_at(point).map(courtier => courtier.title)
  if not titles.is_empty() { words += " On your map: {titles.join(", ")}." }
  words
}

fn keep_painted(canvas: HTMLCanvasElement) {
  pen = canvas.get_context("2d") else return
  var painted: (Frame, ChartScene)? = none
  loop {
    wanted = (frame_of(canvas), @scene)
    if painted != wanted { draw_chart(pen, wanted.0, wanted.1) }
    painted = wanted
    _ = await Window.next_frame()
  }
}

pub view Chart() {
  <section class="chart" aria-label="The chart">
    <canvas
      id="chart"
      tabindex="0"
      role="application"
      aria-label="Chart of taxes and festivals. Aim with the arrow keys, and press Enter."
      on.mount={await keep_painted(element)}
      on.pointerdown={controls.press_pointer(event)}
      on.pointermove={controls.move_pointer(event)}
      on.pointerup={controls.lift_pointer(event)}
      on.pointerleave={controls.leave()}
      on.pointercancel={controls.cancel()}
      on.blur={controls.leave()}
      on.keydown={controls.press_key(event)}
    ></canvas>
    <p id="readout" aria-live="polite">
      if controls.aim is some(point) { {read_out(point)} }
    </p>
  </section>
}
