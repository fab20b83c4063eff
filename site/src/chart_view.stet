// The chart's canvas, and the line under it that says what's aimed at.
import browser

import ./art/chart_picture { ChartScene, draw_chart }
import ./art/pen { Frame, frame_of }
import ./controls
import ./game

live scene = ChartScene {
  trials: game.reign.trials,
  latest: game.reign.latest_trial?.decree,
  aim: controls.aim,
}

fn keep_painted(canvas: HTMLCanvasElement) {
  pen = canvas.get_context("2d") else return
  var painted: (Frame, ChartScene)? = none
  loop {
    wanted = (frame_of(canvas), @scene)
    if painted != wanted { draw_chart(pen, wanted.0, wanted.1) }
    painted = wanted
    _ = await Window.next_frame()
  }
}

pub view Chart() {
  <section class="chart" aria-label="The chart">
    <canvas
      id="chart"
      tabindex="0"
      role="application"
      aria-label="Chart of taxes and festivals. Aim with the arrow keys, and press Enter."
      on.mount={await keep_painted(element)}
      on.pointerdown={controls.press_pointer(event)}
      on.pointermove={controls.move_pointer(event)}
      on.pointerup={controls.lift_pointer(event)}
      on.pointerleave={controls.leave()}
      on.pointercancel={controls.cancel()}
      on.blur={controls.leave()}
      on.keydown={controls.press_key(event)}
    ></canvas>
    <p id="readout" aria-live="polite">
      if controls.aim is some(point) { {point.describe()} }
    </p>
  </section>
}
