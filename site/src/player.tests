// Steps that the page tests share.
import json
import test_tabs { BrowserTab, css, open_blank_tab, open_tab, wait }

import ./ruler { chart, pixel }
import ./rules/chart as grid { Point, all_points }
import ./rules/realm { Realm }
import ./rules/saved { Saved }

// In this court the Jester is at (4, 6) with radius 4, the Duchess at (7, 10) with radius 3.5, and
// the Bishop at (11, 10) with radius 3. Points are in steps, so a tax of 4 is 20%.
pub fn open_first_barony() -> BrowserTab { open_tab("/") }

pub fn open_on_phone() -> BrowserTab {
  tab = open_first_barony()
  tab.resize(390, 800)
  tab.set_frame_rate(4)
  tab
}

pub fn open_saved(saved: Saved) -> BrowserTab {
  tab = open_blank_tab()
  save_elsewhere(tab, saved)
  tab.visit("/")
  tab
}

// Saves as another tab would. A tab that's frozen, or in the back/forward cache, doesn't hear it.
pub fn save_elsewhere(tab: BrowserTab, saved: Saved, is_heard: Bool = true) {
  tab.store(:local, "reign", json.encode(saved), is_heard: is_heard)
}

pub fn saved_in(tab: BrowserTab) -> Saved {
  json.decode<Saved>(tab.stored(:local, "reign") else panic("nothing is saved"))
}

pub fn begin_new(tab: BrowserTab, realm: Realm) {
  tab.click("New reign")
  tab.click(css(".realm", showing: realm.title))
}

pub fn ask_for_todays(tab: BrowserTab) {
  tab.click("New reign")
  tab.click("Today’s kingdom")
}

pub fn text_of(tab: BrowserTab, selector: Str) -> Text { tab.texts(css(selector)).join(" | ") }

// Moves the pointer to any spot on the chart, on a dot or between them.
pub fn point_to(tab: BrowserTab, spot: (F64, F64)) {
  (x, y) = pixel(tab, spot.0, spot.1)
  tab.point_at(chart(), x, y)
}

// Presses at the first spot, slides through the rest, and lets go.
pub fn press_along(tab: BrowserTab, spots: [(F64, F64)]) {
  point_to(tab, spots[0])
  tab.pointer_down()
  for spot in spots[1..] { point_to(tab, spot) }
  tab.pointer_up()
}

pub fn aim_at(tab: BrowserTab, tax: Int, festivals: Int) {
  point_to(tab, (F64(tax), F64(festivals)))
}

pub fn pick(tab: BrowserTab, tax: Int, festivals: Int) {
  aim_at(tab, tax, festivals)
  tab.pointer_down()
  tab.pointer_up()
}

pub fn drag(tab: BrowserTab, from: (Int, Int), to: (Int, Int)) {
  aim_at(tab, from.0, from.1)
  tab.pointer_down()
  aim_at(tab, to.0, to.1)
  tab.pointer_up()
}

pub fn put_down(tab: BrowserTab, finger: Int, spot: (F64, F64)) {
  (x, y) = pixel(tab, spot.0, spot.1)
  tab.finger_down(chart(), x, y, finger: finger)
}

pub fn slide(tab: BrowserTab, finger: Int, spot: (F64, F64)) {
  (x, y) = pixel(tab, spot.0, spot.1)
  tab.finger_move(chart(), x, y, finger: finger)
}

pub fn tap_chart(tab: BrowserTab, spot: (F64, F64)) {
  put_down(tab, 1, spot)
  tab.finger_up()
}

pub fn choose(tab: BrowserTab, title: Str) { tab.click(css("button.seat", showing: title)) }

pub fn place(tab: BrowserTab, title: Str, tax: Int, festivals: Int) {
  choose(tab, title)
  pick(tab, tax, festivals)
}

pub fn map_first_barony(tab: BrowserTab) {
  place(tab, "Jester", 4, 6)
  place(tab, "Duchess", 7, 10)
  place(tab, "Bishop", 11, 10)
}

pub fn draft(tab: BrowserTab, decrees: [(Int, Int)]) {
  tab.click("Decree")
  for (tax, festivals) in decrees { pick(tab, tax, festivals) }
}

// This is for a draft that leaves someone out by the player's map, so that the page asks first.
pub fn proclaim_anyway(tab: BrowserTab) {
  tab.click("Proclaim all three")
  tab.click("Proclaim")
}

// A long wait is quicker with few frames to draw.
pub fn sit_through_reading(tab: BrowserTab) {
  tab.set_frame_rate(4)
  wait(7s)
  tab.set_frame_rate(60)
}

// Proclaims three decrees in a row, and skips the reading. Keys are quicker than the pointer.
pub fn proclaim_blindly(tab: BrowserTab) {
  tab.click("Decree")
  tab.focus(chart())
  for key in ["right", "enter", "right", "enter", "right", "enter"] { tab.press(key) }
  proclaim_anyway(tab)
  tab.reload()
}

// Where the roster says that everyone hid, once the reign is over.
pub fn revealed_ideals(tab: BrowserTab) -> List<Point> {
  tab.texts(css(".whereabouts")).map(words => {
    all_points.first_where(dot => words == "Hid at {dot.describe_briefly()}")
      else panic("nobody is revealed by {words}")
  })
}
