// The empty chart, and where its points lie.
import browser
import math { pi }

import ../rules/chart { Point, Step, last_step }
import ./pen { Pen, box, placed, stroke, write }

// The chart is drawn in a square of this many units, whatever its size on the page.
pub const side = 740.0
pub const step = 50.0
const left = 104.0
const bottom = 640.0

// The ruled field reaches this far past the outermost points.
const margin = 27.0
const field_size = step * F64(last_step) + 2.0 * margin
const label_gap = 47.0
const left_motto_x = 162.0
const right_motto_x = 646.0

pub const paper = "#f4e9cf"
const faded_ink = "#6f5a41"
const motto_ink = "#85704e"

pub fn x_of(point: Point) -> F64 { left + step * F64(point.tax) }

pub fn y_of(point: Point) -> F64 { bottom - step * F64(point.festivals) }

// Any place on the canvas, in the drawing's units.
pub data Spot { x: F64, y: F64 }

// The spot at a pixel of a canvas that's `width` wide.
pub fn spot_at(x: F64, y: F64, width: F64) -> Spot {
  Spot { x: x * side / width, y: y * side / width }
}

// It's none outside the field.
pub fn Spot.nearest_point(self) -> Point? {
  tax = try ((@x - left) / step).round().to_int()
  festivals = try ((bottom - @y) / step).round().to_int()
  Point { tax: try Step.of(tax), festivals: try Step.of(festivals) }
}

pub fn clip_to_field(pen: Pen) {
  pen.begin_path()
  pen.rect(left - margin, bottom + margin - field_size, field_size, field_size)
  pen.clip()
}

// The labels of the row and the column that are aimed at stand out.
pub fn draw_parchment(pen: Pen, aim: Point?) {
  aged = pen.create_radial_gradient(400, 340, 250, 400, 340, 580)
  aged.add_color_stop(0, "#eddfbd")
  aged.add_color_stop(1, "#d9c292")
  pen.fill_style = aged
  pen.fill_rect(0, 0, side, side)
  draw_field(pen)
  draw_mottoes(pen, aged)
  for i in 0..=last_step { draw_labels(pen, Point { tax: i, festivals: i }, aim) }
  draw_axis_title(pen, "TAXES, IN PERCENT", 404.0, 719.0, 0.0)
  draw_axis_title(pen, "FESTIVAL DAYS", 22.0, 340.0, -pi / 2.0)
}

fn draw_axis_title(pen: Pen, title: Str, x: F64, y: F64, angle: F64) {
  placed(pen, x, y, angle: angle, () => {
    pen.letter_spacing = "4px"
    write(pen, title, 0.0, 0.0, 18.0, faded_ink, style: "bold")
  })
}

fn draw_field(pen: Pen) {
  (x, y) = (left - margin, bottom + margin - field_size)
  box(pen, x, y, field_size, field_size, paper)
  for i in 0..=last_step {
    at = margin + step * F64(i)
    stroke(pen, "M{x + at} {y} v{field_size} M{x} {y + at} h{field_size}", "#e0d0a9", 1.0)
  }

  stroke(pen, "M{x} {y} h{field_size} v{field_size} h-{field_size} z", faded_ink, 2.0)
}

// A coin can lie anywhere in the field, so the mottoes keep to its edges. The top margin is too
// narrow for them, so there they break the frame, on a strip of the `backing`.
fn draw_mottoes(pen: Pen, backing: CanvasGradient) {
  pen.fill_style = backing
  for x in [left_motto_x, right_motto_x] { pen.fill_rect(x - 72.0, 0, 144, 17) }
  write(pen, "Merry bankruptcy", left_motto_x, 9.0, 16.0, motto_ink, style: "italic")
  write(pen, "Bread and circuses", right_motto_x, 9.0, 16.0, motto_ink, style: "italic")
  write(pen, "The quiet life", left_motto_x, 719.0, 16.0, motto_ink, style: "italic")
  write(pen, "Here be pitchforks", right_motto_x, 719.0, 16.0, motto_ink, style: "italic")
}

fn draw_labels(pen: Pen, point: Point, aim: Point?) {
  // A tax is written under its column, and a number of days beside its row.
  claim before draw_label(_, number, x, y, _) {
    (number == 5 * point.tax and identical((x, y), (x_of(point), bottom + label_gap)))
      or (number == point.festivals and identical((x, y), (left - label_gap, y_of(point))))
  }

  claim draw_label.calls.size == 2

  draw_label(pen, point.tax_percent(), x_of(point), bottom + label_gap, aim?.tax == point.tax)
  draw_label(pen, point.festivals, left - label_gap, y_of(point), aim?.festivals == point.festivals)
}

fn draw_label(pen: Pen, number: Int, x: F64, y: F64, is_aimed_at: Bool) {
  if is_aimed_at {
    write(pen, "{number}", x, y, 26.0, "#9c2230", style: "bold")
  } else {
    write(pen, "{number}", x, y, 21.0, faded_ink)
  }
}
