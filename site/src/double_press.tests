// The second half of a double click or tap lands on whatever the first half left there.
import test_tabs { BrowserTab, css, wait }

import ./player { chart, draft, open_first_barony, pixel, place, text_of }

with test_tabs

// A spot in the window, given as pixels from the target's corner or else as its middle.
fn spot_in(tab: BrowserTab, target: Str, offset: (F64, F64)? = none) -> (F64, F64) {
  tab.hover(target)
  box = tab.bounding_box(target)
  (x, y) = offset else (box.width / 2.0, box.height / 2.0)
  (box.x + x, box.y + y)
}

// This touches whatever is at that spot in the window, and then pauses as between two quick taps.
fn tap_at(tab: BrowserTab, spot: (F64, F64)) {
  top = css(if tab.count(css("dialog")) > 0 { "dialog" } else { "html" })
  box = tab.bounding_box(top)
  tab.finger_down(top, spot.0 - box.x, spot.1 - box.y)
  tab.finger_up()
  wait(100ms)
}

fn open_on_phone() -> BrowserTab {
  tab = open_first_barony()
  tab.resize(390, 800)
  tab
}

test "a double tap on a realm doesn't spend a trial on the chart behind it" {
  tab = open_on_phone()
  tab.click("New reign")
  spot = spot_in(tab, css(".realm", showing: "Duchy"))
  for _ in 0..2 { tap_at(tab, spot) }
  expect text_of(tab, "#trials-left") == "44 trials left"
}

test "a double tap drafts a decree, and doesn't strike it out again" {
  tab = open_on_phone()
  tab.click("Decree")
  spot = spot_in(tab, chart(), offset: pixel(tab, 3.0, 3.0))
  for _ in 0..2 { tap_at(tab, spot) }
  expect text_of(tab, ".draft span").starts_with("15% tax, 3 festival days |")
}

test "a double click that closes the rules doesn't move the circle that's being placed" {
  tab = open_first_barony()
  place(tab, "Jester", 3, 3)
  tab.click("How to rule")
  tab.double_click("To the throne")
  expect text_of(tab, ".whereabouts").starts_with("15% tax, 3 days |")
}

test "a double click strikes out one decree, and not the one that moves up into its place" {
  tab = open_first_barony()
  draft(tab, [(0, 0), (1, 0), (2, 0)])
  tab.double_click("Strike out decree I")
  expect text_of(tab, ".draft span")
    == "5% tax, 0 festival days | 10% tax, 0 festival days | Not yet chosen"
}
