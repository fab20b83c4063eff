// Everything that's drawn in the throne room.
import browser

import ./hall_layout { Layout }
import ./hall_motion { Motion }
import ./pen { Frame, Pen, begin_picture, disc, placed, ring, shape, stroke, write_number }
import ./scenery { draw_walls, draw_water }
import ./throne {
  Temper, dark_gold, draw_crown, draw_monarch, draw_pillar, draw_throne, gold, outline,
}

const gauge_x = -70.0

pub data HallScene { seats: Int, height: Int }

pub fn draw_hall(pen: Pen, frame: Frame, scene: HallScene, motion: Motion) {
  layout = Layout(frame, scene.seats)
  begin_picture(pen, frame, layout.scale)
  pen.translate(layout.width / 2.0, 0)
  draw_walls(pen, layout, motion.clock)
  draw_gauge(pen, layout, scene.height)
  footplate = layout.footplate_y(motion.notches)
  placed(pen, 0.0, footplate, () => {
    draw_pillar(pen, layout.height - footplate)
    shape(pen, "M-42 -63 l-15 7 l15 7 z", gold)
    draw_throne(pen)
    draw_monarch(pen, temper_at(scene.height), (motion.clock * 3.0).sin())
  })

  placed(pen, 0.0, footplate - 101.0, () => draw_crown(pen))
  draw_water(pen, layout, layout.waterline, motion.clock)
}

table temper_at(height: Int) -> Temper {
  0    => :glum
  1    => :calm
  else => :delighted
}

fn draw_gauge(pen: Pen, layout: Layout, height: Int) {
  stroke(pen, "M{gauge_x} {layout.gauge_y(F64(layout.seats))} V{layout.height}", dark_gold, 3.0)
  radius = min(13.0, layout.notch / 2.0)
  for notch in 0..=layout.seats {
    if notch == height { continue }
    y = layout.gauge_y(F64(notch))
    disc(pen, gauge_x, y, radius - 1.0, "#241f3d")
    ring(pen, gauge_x, y, radius - 1.0, dark_gold, 1.5)
    write_number(pen, notch, gauge_x, y, radius * 1.2, "#d9cfa8")
  }

  y = layout.gauge_y(F64(height))
  disc(pen, gauge_x - 3.0, y, 22.0, "#f6c44530")
  disc(pen, gauge_x - 3.0, y, 16.0, gold)
  write_number(pen, height, gauge_x - 3.0, y, 23.0, outline)
}
