// Steps that the page tests share.
import json
import test_tabs { BrowserTab, TestColor, css, open_blank_tab, open_tab, wait }

import ./rules/chart as grid { Point, all_points }
import ./rules/saved { Saved }

// In this court the Jester is at (4, 6) with radius 4, the Duchess at (7, 10) with radius 3.5, and
// the Bishop at (11, 10) with radius 3. Points are in steps, so a tax of 4 is 20%.
pub fn open_first_barony() -> BrowserTab { open_tab("/") }

pub fn open_saved(saved: Saved) -> BrowserTab {
  tab = open_blank_tab()
  tab.store(:local, "reign", json.encode(saved))
  tab.visit("/")
  tab
}

pub fn chart() -> Text { css("#chart") }

pub fn text_of(tab: BrowserTab, selector: Str) -> Text { tab.texts(css(selector)).join(" | ") }

// Where a point is on the canvas.
pub fn pixel(tab: BrowserTab, tax: F64, festivals: F64) -> (F64, F64) {
  scale = tab.bounding_box(chart()).width / 740.0
  ((104.0 + 50.0 * tax) * scale, (640.0 - 50.0 * festivals) * scale)
}

// Moves the pointer to any spot on the chart, on a dot or between them.
pub fn point_to(tab: BrowserTab, spot: (F64, F64)) {
  (x, y) = pixel(tab, spot.0, spot.1)
  tab.point_at(chart(), x, y)
}

// Presses at the first spot, slides through the rest, and lets go.
pub fn press_along(tab: BrowserTab, spots: [(F64, F64)]) {
  point_to(tab, spots[0])
  tab.pointer_down()
  for spot in spots[1..] { point_to(tab, spot) }
  tab.pointer_up()
}

pub fn aim_at(tab: BrowserTab, tax: Int, festivals: Int) {
  point_to(tab, (F64(tax), F64(festivals)))
}

pub fn pick(tab: BrowserTab, tax: Int, festivals: Int) {
  aim_at(tab, tax, festivals)
  tab.pointer_down()
  tab.pointer_up()
}

pub fn color_on_chart(tab: BrowserTab, tax: F64, festivals: F64) -> Text {
  wait(50ms)
  (x, y) = pixel(tab, tax, festivals)
  hex(tab.color_at(chart(), x, y))
}

// Unlike color_on_chart, this doesn't wait for a frame, so it can read hundreds of spots.
pub fn paint_at(tab: BrowserTab, spot: (F64, F64), scale: F64) -> Text {
  hex(tab.color_at(chart(), (104.0 + 50.0 * spot.0) * scale, (640.0 - 50.0 * spot.1) * scale))
}

// The dots that have the Vizier's mark, in its middle or stepped aside, by tax and then by days.
pub fn marked_dots(tab: BrowserTab) -> List<Point> {
  wait(50ms)
  scale = tab.bounding_box(chart()).width / 740.0
  all_points.sorted_by(dot => (dot.tax, dot.festivals)).filter(dot => {
    (x, y) = (104.0 + 50.0 * F64(dot.tax), 640.0 - 50.0 * F64(dot.festivals))
    [(-7.5, 6.0), (9.5, 19.0)].any(((right, down)) => {
      hex(tab.color_at(chart(), (x + right) * scale, (y + down) * scale)) == "#c9ee4f"
    })
  })
}

pub fn hex(color: TestColor) -> Text { "#{color.r.hex(2)}{color.g.hex(2)}{color.b.hex(2)}" }

pub fn drag(tab: BrowserTab, from: (Int, Int), to: (Int, Int)) {
  aim_at(tab, from.0, from.1)
  tab.pointer_down()
  aim_at(tab, to.0, to.1)
  tab.pointer_up()
}

pub fn place(tab: BrowserTab, title: Str, tax: Int, festivals: Int) {
  tab.click(css("button.seat", showing: title))
  pick(tab, tax, festivals)
}

pub fn map_first_barony(tab: BrowserTab) {
  place(tab, "Jester", 4, 6)
  place(tab, "Duchess", 7, 10)
  place(tab, "Bishop", 11, 10)
}

pub fn draft(tab: BrowserTab, decrees: [(Int, Int)]) {
  tab.click("Decree")
  for (tax, festivals) in decrees { pick(tab, tax, festivals) }
}

// A long wait is quicker with few frames to draw.
pub fn sit_through_reading(tab: BrowserTab) {
  tab.set_frame_rate(4)
  wait(7s)
  tab.set_frame_rate(60)
}

// Proclaims three decrees in a row, and skips the reading. Keys are quicker than the pointer.
pub fn proclaim_blindly(tab: BrowserTab) {
  tab.click("Decree")
  tab.focus(chart())
  for key in ["right", "enter", "right", "enter", "right", "enter"] { tab.press(key) }
  tab.click("Proclaim all three")
  tab.click("Proclaim")
  tab.reload()
}

// Where the roster says that everyone hid, once the reign is over.
pub fn revealed_ideals(tab: BrowserTab) -> List<Point> {
  tab.texts(css(".whereabouts")).map(words => {
    all_points.first_where(dot => words == "Hid at {dot.describe_briefly()}")
      else panic("nobody is revealed by {words}")
  })
}
