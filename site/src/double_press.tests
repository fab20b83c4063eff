// The second half of a double click or tap lands on whatever the first half left there.
import test_tabs { BrowserTab, css, wait }

import ./player {
  aim_at, draft, open_first_barony, open_on_phone, pick, place, save_elsewhere, saved_in, text_of,
}
import ./ruler { chart, pixel }
import ./rules/samples { at }
import ./rules/saved { Saved }

with test_tabs

// A spot in the window, given as pixels from the target's corner or else as its middle.
fn spot_in(tab: BrowserTab, target: Str, offset: (F64, F64)? = none) -> (F64, F64) {
  tab.hover(target)
  box = tab.bounding_box(target)
  (x, y) = offset else (box.width / 2.0, box.height / 2.0)
  (box.x + x, box.y + y)
}

// The open dialog or else the page, with the spot's place in it.
fn on_top_at(tab: BrowserTab, spot: (F64, F64)) -> (Text, F64, F64) {
  top = css(if tab.count(css("dialog")) > 0 { "dialog" } else { "html" })
  box = tab.bounding_box(top)
  (top, spot.0 - box.x, spot.1 - box.y)
}

// This touches whatever is at that spot in the window, and then pauses as between two quick taps.
fn tap_at(tab: BrowserTab, spot: (F64, F64)) {
  (top, x, y) = on_top_at(tab, spot)
  tab.finger_down(top, x, y)
  tab.finger_up()
  wait(100ms)
}

test "a double click on a realm doesn't spend a trial on the chart behind it" {
  tab = open_first_barony()
  tab.click("New reign")
  tab.double_click(css(".realm", showing: "Duchy"))
  expect text_of(tab, "#trials-left") == "44 trials left"
}

test "a double tap on a realm doesn't spend a trial on the chart behind it" {
  tab = open_on_phone()
  tab.click("New reign")
  spot = spot_in(tab, css(".realm", showing: "Duchy"))
  for _ in 0..2 { tap_at(tab, spot) }
  expect text_of(tab, "#trials-left") == "44 trials left"
}

test "a double click drafts a decree, and doesn't strike it out again" {
  tab = open_first_barony()
  tab.click("Decree")
  aim_at(tab, 3, 3)
  tab.double_click(chart())
  expect text_of(tab, ".draft span").starts_with("15% tax, 3 festival days |")
}

test "a double tap drafts a decree, and doesn't strike it out again" {
  tab = open_on_phone()
  tab.click("Decree")
  spot = spot_in(tab, chart(), offset: pixel(tab, 3.0, 3.0))
  for _ in 0..2 { tap_at(tab, spot) }
  expect text_of(tab, ".draft span").starts_with("15% tax, 3 festival days |")
}

test "a double click that closes the rules doesn't move the circle that's being placed" {
  tab = open_first_barony()
  place(tab, "Jester", 3, 3)
  tab.click("How to rule")
  tab.double_click("To the throne")
  expect text_of(tab, ".whereabouts").starts_with("15% tax, 3 days |")
}

test "a double click strikes out one decree, and not the one that moves up into its place" {
  tab = open_first_barony()
  draft(tab, [(0, 0), (1, 0), (2, 0)])
  tab.double_click("Strike out decree I")
  expect text_of(tab, ".draft span")
    == "5% tax, 0 festival days | 10% tax, 0 festival days | Not yet chosen"
}

// Each has the clicks that lead to it, and selects all the controls that are then tried.
const screens: List<(List<Text>, Text)> = [
  (["Try"], "#chart, .vizier button"),
  (["Map"], "#chart, .roster .icon"),
  (["Decree"], "#chart, .desk .draft button, .desk .primary"),
  (["Try", "How to rule"], "dialog button"),
  (["Map", "How to rule"], "dialog button"),
  (["Map", "New reign"], "dialog button"),
  (["Decree", "Proclaim all three"], "dialog button"),
]

// The chart's middle is near the first decree, so that a press there has one to strike out.
fn set_up(tab: BrowserTab, clicks: [Text]) {
  var saved = Saved { trials: [at(1, 1)], latest: at(1, 1) }
  saved.sketch.draft = [at(5, 5), at(1, 0), at(2, 0)]
  saved.sketch.place(:jester, at(1, 11))
  saved.sketch.place(:duchess, at(11, 11))
  save_elsewhere(tab, saved)
  tab.reload()
  tab.set_frame_rate(4)
  for target in clicks { tab.click(target) }
}

test "whatever is pressed twice quickly, by mouse or finger, the reign is as if it were once" {
  set_time_limit(120s)
  (clicks, controls) = screens[each(0..7)]
  tab = open_first_barony()

  // In this window the dialogs lie over the chart, and nothing has to be scrolled to.
  tab.resize(600, 1400)
  set_up(tab, clicks)
  for box in tab.bounding_boxes(css(controls)) {
    spot = (box.x + box.width / 2.0, box.y + box.height / 2.0)
    set_up(tab, clicks)
    tap_at(tab, spot)
    once = saved_in(tab)
    tap_at(tab, spot)
    expect saved_in(tab) == once

    set_up(tab, clicks)
    (top, x, y) = on_top_at(tab, spot)
    tab.point_at(top, x, y)
    tab.double_click(top)

    // A new reign's number is drawn at random, and so differs from the first time.
    expect Saved { ..saved_in(tab), number: once.number } == once
  }
}

test "taps that are a dot or half a second apart all count" {
  tab = open_first_barony()
  tab.resize(340, 700)
  tab.click("Decree")
  spots = [3.0, 4.0, 5.0].map(tax => spot_in(tab, chart(), offset: pixel(tab, tax, 3.0)))
  for spot in spots { tap_at(tab, spot) }
  wait(400ms)
  tap_at(tab, spots[2])
  expect text_of(tab, ".draft span")
    == "15% tax, 3 festival days | 20% tax, 3 festival days | Not yet chosen"
}

test "a key still strikes out a decree after a double click" {
  tab = open_first_barony()
  draft(tab, [(0, 0), (1, 0), (2, 0)])
  tab.double_click("Strike out decree I")
  tab.press_in("Strike out decree I", "enter")
  expect text_of(tab, ".draft span") == "10% tax, 0 festival days | Not yet chosen | Not yet chosen"
}

test "a second Enter on New reign doesn't abandon the reign" {
  tab = open_first_barony()
  pick(tab, 1, 1)
  tab.press_in("New reign", "enter")
  tab.press("enter")
  expect text_of(tab, "#court, #trials-left") == "Barony no. 1 | 35 trials left"
  for key in ["tab", "tab", "enter"] { tab.press(key) }
  expect text_of(tab, "#court").starts_with("Duchy")
}

test "no dialog opens with the focus on something that changes the reign" {
  tab = open_first_barony()
  set_up(tab, ["Decree"])
  before = tab.stored(:local, "reign")
  opener = each("New reign", "How to rule", "Proclaim all three", "/?realm=duchy&court=77")
  if opener.starts_with("/") { tab.visit(opener) } else { tab.press_in(opener, "enter") }
  expect tab.count(css("dialog")) == 1
  tab.press("enter")
  expect tab.stored(:local, "reign") == before
}
