// The walls of the throne room, and the moat that has got into it.
import browser

import ./hall_layout { Layout }
import ./pen { Pen, box, disc, placed, shape, stroke }

pub fn draw_walls(pen: Pen, layout: Layout, clock: F64) {
  left = -layout.width / 2.0
  dusk = pen.create_linear_gradient(0, 0, 0, layout.height)
  dusk.add_color_stop(0, "#2a2350")
  dusk.add_color_stop(1, "#3f3462")
  pen.fill_style = dusk
  pen.fill_rect(left, 0, layout.width, layout.height)
  draw_masonry(pen, layout)
  draw_window(pen, layout.waterline - 70.0, clock)
}

fn draw_masonry(pen: Pen, layout: Layout) {
  (rows, columns) =
    ((layout.height / 30.0).to_int_clamped(0, 99), (layout.width / 120.0).to_int_clamped(0, 99) + 1)
  for row in 0..=rows {
    for column in -columns..=columns {
      x = F64(column * 60 + row % 2 * 30)
      is_pale = (row * 7 + column * 3).floor_mod(5) == 0
      box(pen, x - 29.0, F64(row * 30), 58.0, 28.0, if is_pale { "#ffffff12" } else { "#ffffff07" })
    }
  }
}

fn draw_window(pen: Pen, sill: F64, clock: F64) {
  arch = "M-52 {sill} V110 Q-52 48 0 20 Q52 48 52 110 V{sill} z"
  shape(pen, arch, "#141b3d")
  for i in 0..18 {
    y = 75.0 + F64(i * 37 % 100) / 100.0 * (sill - 90.0)
    disc(pen, F64(i * i * 29 % 83 - 42), y, 1.0 + 0.4 * (clock * 1.5 + F64(i)).sin(), "#dfe6ff")
  }

  disc(pen, 10.0, 70.0, 16.0, "#f4e9cf")
  disc(pen, 3.0, 65.0, 14.0, "#141b3d")
  stroke(pen, arch, "#5b4f85", 6.0)
}

// The water is drawn over whatever stands in it. `surface` is the y of its top.
pub fn draw_water(pen: Pen, layout: Layout, surface: F64, clock: F64) {
  draw_wave(pen, layout, surface - 3.0, clock * 1.1, "#3aa5b455")
  draw_crocodile(pen, layout, surface, clock)
  draw_wave(pen, layout, surface + 2.0, 2.0 - clock * 1.5, "#17707fa0")
  draw_wave(pen, layout, surface + 44.0, clock * 0.7, "#0d435688")
}

fn draw_wave(pen: Pen, layout: Layout, y: F64, phase: F64, color: Str) {
  edge = layout.width / 2.0 + 10.0
  pen.begin_path()
  pen.move_to(-edge, layout.height)
  var x = -edge
  while x <= edge {
    pen.line_to(x, y + 3.0 * (x / 22.0 + phase).sin())
    x += 8.0
  }

  pen.line_to(edge, layout.height)
  pen.fill_style = color
  pen.fill()
}

fn draw_crocodile(pen: Pen, layout: Layout, surface: F64, clock: F64) {
  lap = clock * 0.16 + 2.3
  placed(
    pen,
    lap.sin() * (layout.width / 2.0 + 75.0) * 0.62,
    surface + 3.0 + (clock * 2.0).sin(),
    () => {
      // It narrows as it turns round, as if it were swimming toward the viewer.
      pen.scale((lap.cos() * 5.0).clamp(-1.0, 1.0), 1)
      shape(
        pen,
        "M-62 8 Q-34 -8 -6 -6 Q2 -20 12 -8 L36 -6 Q44 -14 47 -3 V8 Q0 22 -62 8 z",
        "#5d9c48",
      )
      shape(pen, "M-46 1 l4 -9 l6 6 l5 -10 l6 7 l6 -9 l6 8 z", "#447a36")
      stroke(pen, "M14 3 l4 4 l4 -4 l4 4 l4 -4 l4 4 l4 -4 l4 4", "#fff8ea", 1.6)
      disc(pen, 3.0, -9.0, 3.4, "#fbe36b")
      disc(pen, 4.0, -9.0, 1.5, "#1b2414")
    },
  )
}
