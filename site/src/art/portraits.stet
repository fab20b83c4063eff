// The courtiers and the Vizier, from the chest up. The origin is the middle of the face.
import browser

import ../rules/realm { Courtier }
import ./pen { Frame, Pen, begin_picture, disc, ink, placed, ring, shape, stroke }
import ./throne { gold }

// A courtier keeps a mask on for as long as their opinion is secret.
pub type Mood = masked | waiting | pleased | angry

pub const vizier_color = "#c9ee4f"

pub table color_of(courtier: Courtier) -> Literal {
  :jester     => "#e8722a"
  :duchess    => "#dc4d9b"
  :bishop     => "#8a5be0"
  :treasurer  => "#3a9e4d"
  :astrologer => "#2f83dc"
  :general    => "#16a5a5"
}

table skin_of(courtier: Courtier) -> Str {
  :jester or :bishop      => "#f3c9a2"
  :duchess or :astrologer => "#b97d52"
  :treasurer              => "#e2ab7c"
  :general                => "#96613d"
}

pub fn paint_courtier(canvas: HTMLCanvasElement, courtier: Courtier, mood: Mood) {
  paint_miniature(canvas, 44.0, pen => draw_portrait(pen, courtier, mood))
}

pub fn paint_vizier(canvas: HTMLCanvasElement) {
  paint_miniature(canvas, 40.0, pen => draw_vizier(pen))
}

// Fills a small canvas on the desk. The face is `headroom` below its top, to leave room for a hat.
fn paint_miniature(canvas: HTMLCanvasElement, headroom: F64, draw: fn(Pen)) {
  pen = canvas.get_context("2d") else return
  begin_picture(pen, Frame { width: 72.0, height: 72.0, pixel_ratio: 2.0 }, 1.0)
  placed(pen, 36.0, headroom, () => draw(pen))
}

pub fn draw_portrait(pen: Pen, courtier: Courtier, mood: Mood) {
  color = color_of(courtier)
  shape(pen, "M-22 38 Q-24 14 -8 12 H8 Q24 14 22 38 z", color)
  stroke(pen, "M-11 14 Q0 22 11 14", "#fff8ea", 6.0)
  if courtier == :duchess {
    for side in [-1.0, 1.0] { disc(pen, side * 13.0, 3.0, 7.0, "#3b2418") }
  }

  disc(pen, 0.0, 0.0, 14.0, skin_of(courtier))
  if courtier == :astrologer {
    shape(pen, "M-13 4 Q0 9 13 4 Q12 22 0 32 Q-12 22 -13 4 z", "#e9e6f2")
  }

  draw_hat(pen, courtier, color)
  draw_expression(pen, mood)
}

// He has no opinion to hide, and so no mask.
fn draw_vizier(pen: Pen) {
  shape(pen, "M-24 38 Q-26 14 -8 12 H8 Q26 14 24 38 z", vizier_color)
  disc(pen, 0.0, 0.0, 14.0, "#cf9668")
  shape(pen, "M-13 3 Q0 10 13 3 Q11 19 0 29 Q-11 19 -13 3 z", "#4a4458")
  stroke(pen, "M-11 6 Q-5 10 0 5 Q5 10 11 6", "#e9e6f2", 2.5)
  shape(pen, "M-14 -6 Q-28 -20 -13 -28 Q0 -34 13 -28 Q28 -20 14 -6 Q0 -13 -14 -6 z", "#fff8ea")
  stroke(pen, "M-18 -14 Q-2 -16 11 -28 M18 -14 Q2 -16 -11 -28", "#d3c4a0", 1.5)
  shape(pen, "M0 -20 Q-6 -32 5 -39 Q7 -28 0 -20 z", vizier_color)
  disc(pen, 0.0, -18.0, 4.0, gold)
  stroke(pen, "M-5.5 -1 v1 M5.5 -1 v1 M-9 -4.5 h6", ink, 2.0)
  ring(pen, 5.5, -0.5, 4.5, gold, 1.5)
}

fn draw_hat(pen: Pen, courtier: Courtier, color: Str) {
  match courtier {
    :jester => {
      shape(
        pen,
        "M-14 -7 Q-17 -19 -25 -15 Q-20 -32 -6 -20 Q-5 -31 0 -35 Q5 -31 6 -20 Q20 -32 25 -15 Q17 -19 14 -7 z",
        color,
      )
      shape(pen, "M-6 -8 V-20 Q-5 -31 0 -35 Q5 -31 6 -20 V-8 z", "#ffdf8a")
      for (x, y) in [(-25.0, -13.0), (0.0, -36.0), (25.0, -13.0)] { disc(pen, x, y, 3.2, gold) }
    }
    :duchess => {
      shape(pen, "M7 -41 Q28 -28 25 6 Q18 -14 7 -41 z", "#ffe3f2b0")
      shape(pen, "M-13 -8 L7 -42 L13 -7 z", color)
      stroke(pen, "M-13 -8 Q0 -12 13 -7", gold, 3.0)
    }
    :bishop => {
      shape(pen, "M-13 -7 Q-20 -26 0 -42 Q20 -26 13 -7 z", color)
      stroke(pen, "M0 -33 V-15 M-6 -26 H6 M-12 -8 H12", gold, 3.0)
    }
    :treasurer => {
      shape(pen, "M8 -19 Q10 -36 25 -37 Q22 -22 8 -19 z", "#fff8ea")
      shape(pen, "M-13 -7 Q-27 -14 -15 -22 Q0 -28 15 -21 Q25 -13 13 -7 z", color)
      stroke(pen, "M-13 -8 H13 M-14 21 Q0 34 14 21", gold, 2.5)
      disc(pen, 0.0, 29.0, 4.5, gold)
    }
    :astrologer => {
      shape(pen, "M-13 -8 Q-6 -32 -11 -42 Q8 -36 13 -8 z", color)
      stroke(pen, "M-20 -7 Q0 -12 20 -7", color, 5.0)
      shape(pen, "M1 -27 l2 5 l5 2 l-5 2 l-2 5 l-2 -5 l-5 -2 l5 -2 z", gold)
    }
    :general => {
      shape(pen, "M-3 -22 Q-8 -42 19 -38 Q24 -30 22 -22 Q12 -32 4 -22 z", color)
      shape(pen, "M-16 6 V-8 a16 16 0 0 1 32 0 V6 l-5 -13 h-22 z", "#b8bfd0")
      stroke(pen, "M-22 19 h8 M14 19 h8", gold, 5.0)
    }
  }
}

fn draw_expression(pen: Pen, mood: Mood) {
  match mood {
    :masked => {
      shape(pen, "M-16 -6 Q0 -3 16 -6 Q15 6 5 4 L0 2 L-5 4 Q-15 6 -16 -6 z", "#1c1730")
      for side in [-1.0, 1.0] { disc(pen, side * 6.0, -0.5, 2.0, "#fff8ea") }
      stroke(pen, "M-3 9 H3", ink, 1.5)
    }
    :waiting => stroke(pen, "M-5 -1 v1.5 M5 -1 v1.5 M-3 8 H3", ink, 2.2)
    :pleased => {
      stroke(pen, "M-8 0 q3 -4 6 0 M2 0 q3 -4 6 0", ink, 1.8)
      shape(pen, "M-6 4 h12 a6 6.5 0 0 1 -12 0 z", "#7c1c33")
    }
    :angry => {
      disc(pen, 0.0, 2.0, 12.0, "#e0303050")
      stroke(pen, "M-9 -5 l7 3 M9 -5 l-7 3 M-5 1 v1 M5 1 v1 M-5 10 Q0 4 5 10", ink, 2.0)
    }
  }
}
