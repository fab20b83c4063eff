// The throne room's canvas, and the herald's news under it.
import browser

import ./art/hall_motion { Motion }
import ./art/hall_picture { HallScene, draw_hall }
import ./art/pen { Frame, frame_of }
import ./ceremony
import ./game

// A hidden tab gets no frames, so a long gap counts as a short one.
const longest_frame_ms = 50.0

live scene = HallScene { moods: game.courtiers.map(ceremony.mood_of), height: ceremony.height }

fn animate(canvas: HTMLCanvasElement) {
  pen = canvas.get_context("2d") else return
  var motion = Motion { notches: F64(@scene.height) }
  var painted: (Frame, HallScene, Motion)? = none
  var decrees_heard = game.decrees_heard
  var last_frame = await Window.next_frame()
  loop {
    wanted = (frame_of(canvas), @scene, motion)
    if painted != wanted { draw_hall(pen, wanted.0, wanted.1, wanted.2) }
    painted = wanted

    now = await Window.next_frame()
    if decrees_heard != game.decrees_heard { motion.bump() }
    if Window.matches_media("(prefers-reduced-motion: reduce)") {
      motion.settle(@scene.height)
    } else {
      motion.advance(min(now - last_frame, longest_frame_ms) / 1000.0, @scene.height)
    }

    decrees_heard = game.decrees_heard
    last_frame = now
  }
}

pub view Hall() {
  <section class="hall" aria-label="The throne room">
    <canvas
      id="hall"
      role="img"
      aria-label="The throne stands at notch {@scene.height} of {@scene.moods.size}."
      on.mount={await animate(element)}
    ></canvas>
    <p id="news" role="status">{game.news}</p>
  </section>
}
