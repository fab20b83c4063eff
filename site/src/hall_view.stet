// The throne room's canvas, and the herald's news under it.
import browser

import ./art/hall_motion { Motion, at_rest }
import ./art/hall_picture { HallScene, draw_hall }
import ./art/pen { Frame, frame_of }
import ./ceremony
import ./game

// A hidden tab gets no frames, so a long gap counts as a short one.
const longest_frame_ms = 50.0

live scene = HallScene {
  moods: game.courtiers.map(ceremony.mood_of),
  height: ceremony.height,
  is_won: ceremony.verdict?.is_won,
}

live is_deposed = @scene.is_won == false

fn animate(canvas: HTMLCanvasElement) {
  pen = canvas.get_context("2d") else return
  var motion = at_rest(@scene.height, @is_deposed)
  var painted: (Frame, HallScene, Motion)? = none
  var decrees_heard = game.decrees_heard
  var last_frame = await Window.next_frame()
  loop {
    wanted = (frame_of(canvas), @scene, motion)
    if painted != wanted { draw_hall(pen, wanted.0, wanted.1, wanted.2) }
    painted = wanted

    now = await Window.next_frame()
    if decrees_heard != game.decrees_heard { motion.bump() }
    if Window.matches_media("(prefers-reduced-motion: reduce)") {
      motion = at_rest(@scene.height, @is_deposed)
    } else {
      motion.advance(min(now - last_frame, longest_frame_ms) / 1000.0, @scene.height, @is_deposed)
    }

    decrees_heard = game.decrees_heard
    last_frame = now
  }
}

pub view Hall() {
  <section class="hall" aria-label="The throne room">
    <canvas
      id="hall"
      role="img"
      aria-label="The throne stands at notch {@scene.height} of {@scene.moods.size}."
      on.mount={await animate(element)}
    ></canvas>
    <p id="news" role="status">{game.news}</p>
  </section>
}
