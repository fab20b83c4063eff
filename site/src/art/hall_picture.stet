// Everything that's drawn in the throne room.
import browser
import math { pi, tau }

import ../rules/realm { Courtier }
import ./hall_layout { Layout }
import ./hall_motion { Motion }
import ./pen {
  Frame, Pen, begin_picture, box, disc, ink, placed, ring, shape, stroke, write_number,
}
import ./portraits { Mood, color_of, draw_portrait }
import ./scenery { draw_walls, draw_water }
import ./throne { Temper, dark_gold, draw_crown, draw_monarch, draw_pillar, draw_throne, gold }

const gauge_x = -70.0

// There's a mood for each seat at court, and `is_won` is none until the verdict.
pub data HallScene { moods: List<Mood>, height: Int, is_won: Bool? }

pub fn draw_hall(pen: Pen, frame: Frame, scene: HallScene, motion: Motion) {
  layout = Layout(frame, scene.moods.size)
  begin_picture(pen, frame, layout.scale)
  pen.translate(layout.width / 2.0, 0)
  draw_walls(pen, layout, motion.clock)
  for seat, mood in scene.moods {
    (x, y) = layout.balcony(seat)
    placed(pen, x, y, () => draw_balcony(pen, Courtier.all[seat], mood, motion.clock + F64(seat)))
  }

  draw_gauge(pen, layout, scene.height)
  footplate = layout.footplate_y(motion.notches)
  placed(pen, 0.0, footplate, () => {
    draw_pillar(pen, layout.height - footplate)
    shape(pen, "M-42 -63 l-15 7 l15 7 z", gold)
    draw_throne(pen)
  })

  draw_occupant(pen, layout, scene, motion)
  draw_water(pen, layout, layout.waterline, motion.clock)
  if scene.is_won == true { draw_confetti(pen, layout, motion.clock) }
}

table temper_at(is_won: Bool?, height: Int) -> Temper {
  some(true)  | _ => :delighted
  some(false) | _ => :glum
  none        | 0 => :glum
  none        | 1 => :calm
  none        | _ => :delighted
}

// A deposed monarch turns a somersault into the moat, and the crown drops onto the seat. The throne
// itself stays on its notch.
fn draw_occupant(pen: Pen, layout: Layout, scene: HallScene, motion: Motion) {
  fall = motion.fall
  lap_y = layout.footplate_y(motion.notches) - 55.0
  afloat_y = layout.waterline + 8.0 + 2.5 * (motion.clock * 2.4).sin()
  y = lap_y + (afloat_y - lap_y) * fall * fall - 90.0 * (pi * fall).sin()
  placed(pen, 96.0 * fall, y, angle: tau * fall, () => {
    pen.translate(0, 55)
    draw_monarch(pen, temper_at(scene.is_won, scene.height), (motion.clock * 3.0).sin())
  })

  placed(pen, 0.0, lap_y - 46.0 + 66.0 * fall * fall, angle: -0.2 * fall, () => draw_crown(pen))
}

fn draw_confetti(pen: Pen, layout: Layout, clock: F64) {
  for i in 0..60 {
    x = (F64(i * i * 31 % 97) / 97.0 - 0.5) * layout.width + 10.0 * (clock * 2.0 + F64(i)).sin()
    y = (F64(i * 173) + clock * F64(45 + i % 7 * 9)) % layout.waterline
    color = if i % 2 == 0 { gold } else { color_of(Courtier.all[i / 2 % Courtier.all.size]) }
    placed(pen, x, y, angle: clock * 3.0 + F64(i), () => box(pen, -4.0, -2.0, 8.0, 4.0, color))
  }
}

fn draw_balcony(pen: Pen, courtier: Courtier, mood: Mood, clock: F64) {
  shape(pen, "M-26 34 V-24 a26 26 0 0 1 52 0 V34 z", "#1c1730")
  (x, y) = match mood {
    :masked | :waiting => (0.0, (clock * 1.3).sin())
    :pleased => (0.0, -5.0 * (clock * 6.0).sin().abs())
    :angry => ((clock * 14.0).sin(), 0.0)
  }

  placed(pen, x, y, () => draw_portrait(pen, courtier, mood))
  shape(pen, "M-29 30 h58 v7 h-3 v12 l-12 9 h-28 l-12 -9 v-12 h-3 z", "#6c6389")
  shape(pen, "M-10 38 h20 v28 l-10 -6 l-10 6 z", color_of(courtier))
  box(pen, -29.0, 30.0, 58.0, 7.0, "#948bb3")
  disc(pen, 0.0, 48.0, 3.5, gold)
}

fn draw_gauge(pen: Pen, layout: Layout, height: Int) {
  claim before write_number(_, number, _, y, _, _) { identical(y, layout.gauge_y(F64(number))) }
  claim write_number(number: height) called

  stroke(pen, "M{gauge_x} {layout.gauge_y(F64(layout.seats))} V{layout.height}", dark_gold, 3.0)
  radius = min(13.0, layout.notch / 2.0)
  for notch in 0..=layout.seats {
    if notch == height { continue }
    y = layout.gauge_y(F64(notch))
    disc(pen, gauge_x, y, radius - 1.0, "#241f3d")
    ring(pen, gauge_x, y, radius - 1.0, dark_gold, 1.5)
    write_number(pen, notch, gauge_x, y, radius * 1.2, "#d9cfa8")
  }

  y = layout.gauge_y(F64(height))
  disc(pen, gauge_x - 3.0, y, 22.0, "#f6c44530")
  disc(pen, gauge_x - 3.0, y, 16.0, gold)
  write_number(pen, height, gauge_x - 3.0, y, 23.0, ink)
}
