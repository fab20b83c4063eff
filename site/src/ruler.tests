// Finds spots on the chart's canvas, and reads its paint. A spot is a tax and a number of days, in
// steps, and may lie between the dots.
import test_tabs { BrowserTab, TestColor, css, wait }

import ./rules/chart as grid { Point, all_points }

// These are in the drawing's units. They're written apart from art/parchment's, so that the tests
// would notice a slip there.
const side = 740.0
const left = 104.0
const bottom = 640.0
const step = 50.0

pub fn chart() -> Text { css("#chart") }

// How many of the page's pixels go to one of the drawing's units.
pub fn scale_of(tab: BrowserTab) -> F64 { tab.bounding_box(chart()).width / side }

fn pixel_at(spot: (F64, F64), scale: F64) -> (F64, F64) {
  ((left + step * spot.0) * scale, (bottom - step * spot.1) * scale)
}

// Where a spot is on the canvas.
pub fn pixel(tab: BrowserTab, tax: F64, festivals: F64) -> (F64, F64) {
  pixel_at((tax, festivals), scale_of(tab))
}

// The spot that's so many of the drawing's units from another.
pub fn nudged(spot: (F64, F64), right: F64, down: F64) -> (F64, F64) {
  (spot.0 + right / step, spot.1 - down / step)
}

pub fn spot_of(dot: Point) -> (F64, F64) { (F64(dot.tax), F64(dot.festivals)) }

pub fn hex(color: TestColor) -> Text { "#{color.r.hex(2)}{color.g.hex(2)}{color.b.hex(2)}" }

// This neither waits for a frame nor measures the chart, so it can read hundreds of spots.
pub fn paint_at(tab: BrowserTab, spot: (F64, F64), scale: F64) -> TestColor {
  (x, y) = pixel_at(spot, scale)
  tab.color_at(chart(), x, y)
}

pub fn color_on_chart(tab: BrowserTab, tax: F64, festivals: F64) -> Text {
  wait(50ms)
  hex(paint_at(tab, (tax, festivals), scale_of(tab)))
}

// The dots that have the Vizier's mark, in its middle or stepped aside, by tax and then by days.
pub fn painted_doubts(tab: BrowserTab) -> List<Point> {
  wait(50ms)
  scale = scale_of(tab)
  all_points.sorted_by(dot => (dot.tax, dot.festivals)).filter(dot => {
    [(-7.5, 6.0), (9.5, 19.0)].any(((right, down)) => {
      hex(paint_at(tab, nudged(spot_of(dot), right, down), scale)) == "#c9ee4f"
    })
  })
}
