// The marks that stand on the chart's points. Each is drawn round the origin.
import browser
import math { pi, tau }

import ../rules/realm { Courtier }
import ../rules/sketch { Fit }
import ./outline { Outline, is_on_polygon }
import ./parchment { Spot, paper }
import ./pen { Pen, disc, ink, placed, ring, shape, stroke, write, write_number }
import ./portraits { Mood, color_of, draw_portrait, vizier_color }

pub const crimson = "#9c2230"

const token_radius = 26.0
const shield_border = 4.0

// A box, and then two curves that taper to a tip.
const shield = Outline {
  start: Spot { x: -18.0, y: -17.0 },
  sides: [
    :line(Spot { x: 18.0, y: -17.0 }),
    :line(Spot { x: 18.0, y: 1.0 }),
    :curve(Spot { x: 18.0, y: 14.0 }, Spot { x: 0.0, y: 21.0 }),
    :curve(Spot { x: -18.0, y: 14.0 }, Spot { x: -18.0, y: 1.0 }),
  ],
}

const shield_path = shield.path()
const shield_corners = shield.corners()

// A point has a slice of color for each circle that it's in, which settles a close call at an edge.
pub fn draw_slices(pen: Pen, courtiers: [Courtier], radius: F64) {
  for i, courtier in courtiers {
    slice = tau / F64(courtiers.size)
    pen.begin_path()
    pen.move_to(0, 0)
    pen.arc(0, 0, radius, slice * F64(i) - pi / 2.0, slice * F64(i + 1) - pi / 2.0)
    pen.fill_style = color_of(courtier)
    pen.fill()
  }
}

// A trial's coin has its height on it, and a look that says whether the map explains that.
pub fn draw_coin(pen: Pen, height: Int, fit: Fit) {
  match fit {
    :too_few => {
      disc(pen, 0.0, 0.0, 15.5, "#f6c445")
      ring(pen, 0.0, 0.0, 15.5, "#8f6410", 1.5)
      write_number(pen, height, 0.0, 0.0, 22.0, ink)
    }
    :exact if height == 0 => {
      disc(pen, 0.0, 0.0, 14.0, "#b4d2d6")
      write_number(pen, height, 0.0, 0.0, 18.0, "#22505a")
    }
    :exact => {
      disc(pen, 0.0, 0.0, 15.5, "#29233f")
      write_number(pen, height, 0.0, 0.0, 22.0, "#ffffff")
    }
    :too_many => {
      diamond = "M0 -23 L23 0 L0 23 L-23 0 z"
      shape(pen, diamond, "#d1202f")
      stroke(pen, diamond, paper, 1.5)
      write_number(pen, height, 0.0, 0.0, 22.0, "#ffffff")
    }
  }
}

// The token at a circle's center, by which it's dragged.
pub fn draw_token(pen: Pen, courtier: Courtier, mood: Mood) {
  disc(pen, 0.0, 2.0, 27.0, "#33261c40")
  disc(pen, 0.0, 0.0, token_radius, color_of(courtier))
  disc(pen, 0.0, 0.0, 22.5, "#fff8ea")
  pen.save()
  pen.clip()
  placed(pen, 0.0, 6.0, scale: 0.68, () => draw_portrait(pen, courtier, mood))
  pen.restore()
}

pub fn is_on_token(x: F64, y: F64) -> Bool { x.hypot(y) <= token_radius }

// A final decree is a shield with its numeral on it.
pub fn draw_shield(pen: Pen, numeral: Str) {
  shape(pen, shield_path, "#ffffff")
  stroke(pen, shield_path, crimson, shield_border)
  write(pen, numeral, 0.0, 1.0, 21.0, crimson, style: "bold")
}

// Half of the border lies outside the outline.
pub fn is_on_shield(x: F64, y: F64) -> Bool {
  is_on_polygon(shield_corners, Spot { x, y }, shield_border / 2.0)
}

// The Vizier's mark is square, so that it can't be taken for a coin or a ring.
pub fn draw_doubt(pen: Pen) {
  tile = "M-13 -13 h26 v26 h-26 z"
  shape(pen, tile, vizier_color)
  stroke(pen, tile, ink, 2.5)
  stroke(pen, "M-5 -4 C-5 -10 5 -10 5 -4 C5 -1 0 -1 0 2", ink, 3.5)
  disc(pen, 0.0, 7.5, 2.2, ink)
}

pub fn draw_star(pen: Pen) {
  star = "M0 -22 l6.5 13.5 l14.5 2 l-10.5 10.5 l2.5 14.5 l-13 -7 l-13 7 l2.5 -14.5 l-10.5 -10.5 l14.5 -2 z"
  shape(pen, star, "#ffe14d")
  stroke(pen, star, ink, 2.5)
}

pub fn draw_sights(pen: Pen) {
  stroke(pen, "M-25 -14 v-11 h11 M14 -25 h11 v11 M25 14 v11 h-11 M-14 25 h-11 v-11", crimson, 3.0)
}
