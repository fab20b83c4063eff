// Small strokes that every picture uses.
import browser
import math { tau }

pub type Pen = CanvasRenderingContext2D

pub const ink = "#33261c"

const serif = `"Iowan Old Style", "Palatino Linotype", Palatino, Georgia, "Liberation Serif", serif`

// The size of a canvas on the page, and how many of the screen's pixels go to one of the page's.
pub data Frame { width: F64, height: F64, pixel_ratio: F64 }

pub fn frame_of(canvas: HTMLCanvasElement) -> Frame {
  Frame {
    width: F64(canvas.client_width),
    height: F64(canvas.client_height),
    pixel_ratio: window.device_pixel_ratio,
  }
}

// Wipes the canvas and keeps it sharp. One unit of the drawing is then `scale` of the page's
// pixels.
pub fn begin_picture(pen: Pen, frame: Frame, scale: F64) {
  width = (frame.width * frame.pixel_ratio).round().to_int_clamped(1, 8192)
  height = (frame.height * frame.pixel_ratio).round().to_int_clamped(1, 8192)
  if pen.canvas.width != width { pen.canvas.width = width }
  if pen.canvas.height != height { pen.canvas.height = height }
  pen.reset_transform()
  pen.clear_rect(0, 0, width, height)
  pen.scale(scale * frame.pixel_ratio, scale * frame.pixel_ratio)
  pen.line_cap = :round
  pen.line_join = :round
}

// Draws with the origin moved to a point, and then puts the pen back as it was.
pub fn placed(pen: Pen, x: F64, y: F64, draw: fn(), scale: F64 = 1.0, angle: F64 = 0.0) {
  pen.save()
  pen.translate(x, y)
  pen.rotate(angle)
  pen.scale(scale, scale)
  draw()
  pen.restore()
}

pub fn box(pen: Pen, x: F64, y: F64, width: F64, height: F64, color: Str) {
  pen.fill_style = color
  pen.fill_rect(x, y, width, height)
}

pub fn disc(pen: Pen, x: F64, y: F64, radius: F64, color: Str) {
  pen.begin_path()
  pen.arc(x, y, radius, 0, tau)
  pen.fill_style = color
  pen.fill()
}

pub fn ring(pen: Pen, x: F64, y: F64, radius: F64, color: Str, width: F64) {
  pen.begin_path()
  pen.arc(x, y, radius, 0, tau)
  pen.stroke_style = color
  pen.line_width = width
  pen.stroke()
}

// `path` is written as in SVG, here and in `stroke`.
pub fn shape(pen: Pen, path: Str, color: Str) {
  pen.fill_style = color
  pen.fill(Path2D(path), :nonzero)
}

pub fn stroke(pen: Pen, path: Str, color: Str, width: F64) {
  pen.stroke_style = color
  pen.line_width = width
  pen.stroke(Path2D(path))
}

// The text is centered on the point.
pub fn write(pen: Pen, text: Str, x: F64, y: F64, size: F64, color: Str, style: Str = "") {
  pen.font = "{style} {size}px {serif}"
  pen.text_align = :center
  pen.text_baseline = :middle
  pen.fill_style = color
  pen.fill_text(text, x, y)
}

// Some serif faces have numerals that dip below the line, and these have to be read at a glance.
pub fn write_number(pen: Pen, number: Int, x: F64, y: F64, size: F64, color: Str) {
  pen.font = "bold {size}px system-ui, sans-serif"
  pen.text_align = :center
  pen.text_baseline = :alphabetic
  pen.fill_style = color
  pen.fill_text("{number}", x, y + size * 0.36)
}
