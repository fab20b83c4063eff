// The throne, its pillar and its occupant. The origin is the middle of the footplate.
import browser

import ./pen { Pen, box, disc, ink, placed, shape, stroke }

pub const gold = "#f6c445"
pub const dark_gold = "#b9831c"
pub const skin = "#f3c9a2"

pub type Temper = glum | calm | delighted

pub fn draw_pillar(pen: Pen, length: F64) {
  box(pen, -13.0, 0.0, 26.0, length, "#8d84a8")
  box(pen, 4.0, 0.0, 9.0, length, "#6c6389")
  var y = 22.0
  while y < length {
    shape(pen, "M13 {y} l9 12 h-9 z M-13 {y} l-9 12 h9 z", dark_gold)
    y += 18.0
  }
}

pub fn draw_throne(pen: Pen) {
  shape(pen, "M-36 -30 V-104 Q-34 -128 0 -142 Q34 -128 36 -104 V-30 z", gold)
  shape(pen, "M-28 -30 V-102 Q-26 -121 0 -132 Q26 -121 28 -102 V-30 z", "#7c1c33")
  for (x, y) in [(-36.0, -110.0), (0.0, -145.0), (36.0, -110.0)] { disc(pen, x, y, 5.5, gold) }
  shape(pen, "M-38 -34 h76 v34 h-9 v-20 h-58 v20 h-9 z", dark_gold)
  shape(pen, "M-44 -58 h12 v30 h-12 z M32 -58 h12 v30 h-12 z", gold)
  shape(pen, "M-46 0 h92 v6 l-26 12 h-40 l-26 -12 z", dark_gold)
  box(pen, -48.0, -1.0, 96.0, 6.0, gold)
}

// `swing` is how far the feet are kicked, from -1 to 1.
pub fn draw_monarch(pen: Pen, temper: Temper, swing: F64) {
  for side in [-1.0, 1.0] {
    (x, y) = (side * 10.0 + swing * 2.0, -7.0 - side * swing * 2.5)
    stroke(pen, "M{side * 10.0} -28 L{x} {y}", "#f4e9cf", 7.0)
    stroke(pen, "M{x} {y + 1.0} h{side * 6.0}", "#4a2a1c", 7.0)
  }

  shape(pen, "M-27 -24 Q-30 -66 -14 -78 H14 Q30 -66 27 -24 Q0 -17 -27 -24 z", "#d23c4e")
  stroke(pen, "M0 -72 V-24 M-23 -24 Q0 -19 23 -24", "#fff8ea", 7.0)
  hand_y = if temper == :delighted { -92.0 + swing * 3.0 } else { -60.0 }
  for side in [-1.0, 1.0] {
    stroke(pen, "M{side * 18.0} -68 Q{side * 30.0} -60 {side * 37.0} {hand_y}", "#d23c4e", 10.0)
    disc(pen, side * 38.0, hand_y - 2.0, 5.0, skin)
  }

  stroke(pen, "M-17 -74 Q0 -62 17 -74", "#fff8ea", 10.0)
  stroke(pen, "M-12 -72 v2 M12 -72 v2 M0 -56 v2 M0 -44 v2 M0 -32 v2", ink, 2.0)
  placed(pen, 0.0, -90.0, () => draw_royal_face(pen, temper))
}

fn draw_royal_face(pen: Pen, temper: Temper) {
  for side in [-1.0, 1.0] { disc(pen, side * 15.0, 0.0, 6.5, "#d9d4e4") }
  disc(pen, 0.0, 0.0, 16.0, skin)
  for side in [-1.0, 1.0] {
    disc(pen, side * 10.0, 5.0, 3.2, "#ee9f8c")
    disc(pen, side * 6.0, -1.5, 1.8, ink)
  }

  match temper {
    :glum => stroke(pen, "M-5 10 Q0 5 5 10 M-10 -5 l6 -2.5 M10 -5 l-6 -2.5", ink, 1.6)
    :calm => stroke(pen, "M-5 7 Q0 11 5 7", ink, 1.6)
    :delighted => shape(pen, "M-6.5 5 h13 a6.5 7 0 0 1 -13 0 z", "#7c1c33")
  }
}

// The origin is the middle of the crown's rim.
pub fn draw_crown(pen: Pen) {
  shape(pen, "M-15 0 l-4 -21 l11 9 l8 -14 l8 14 l11 -9 l-4 21 z", gold)
  box(pen, -15.0, -3.0, 30.0, 4.0, dark_gold)
  disc(pen, 0.0, -9.0, 2.8, "#2f8fd0")
}
