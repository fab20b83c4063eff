// Two fingers on the chart make no move.
import test_tabs { BrowserTab }

import ./player { chart, open_first_barony, pixel, place, text_of }

with test_tabs

fn open_on_phone() -> BrowserTab {
  tab = open_first_barony()
  tab.resize(390, 800)
  tab.set_frame_rate(4)
  tab
}

fn put_down(tab: BrowserTab, finger: Int, spot: (F64, F64)) {
  (x, y) = pixel(tab, spot.0, spot.1)
  tab.finger_down(chart(), x, y, finger: finger)
}

fn slide(tab: BrowserTab, finger: Int, spot: (F64, F64)) {
  (x, y) = pixel(tab, spot.0, spot.1)
  tab.finger_move(chart(), x, y, finger: finger)
}

test "a pinch makes no move, whichever finger lifts first, and the next tap does" {
  set_time_limit(120s)
  (tool, first_up) = (each("Try", "Map", "Decree"), each(1, 2))
  tab = open_on_phone()
  tab.click(tool)
  put_down(tab, 1, (4.0, 4.0))
  put_down(tab, 2, (8.0, 8.0))
  slide(tab, 2, (11.0, 11.0))
  for finger in [first_up, 3 - first_up] { tab.finger_up(finger: finger) }
  expect text_of(tab, "#trials-left") == "36 trials left" and tab.stored(:local, "reign") is none

  tab.click("Try")
  put_down(tab, 1, (4.0, 4.0))
  tab.finger_up()
  expect text_of(tab, "#news") == "20% tax, 4 festival days: the throne stands 1 notch high."
  expect text_of(tab, "#trials-left") == "35 trials left"
}

test "a second finger sends a dragged circle back, and nothing is a move until both have lifted" {
  tab = open_on_phone()
  place(tab, "Jester", 9, 9)
  put_down(tab, 1, (9.0, 9.0))
  slide(tab, 1, (6.0, 6.0))
  expect text_of(tab, "#readout") == "30% tax, 6 festival days. On your map: Jester."
  for spot in [(2.0, 2.0), (3.0, 3.0)] {
    put_down(tab, 2, spot)
    tab.finger_up(finger: 2)
  }

  slide(tab, 1, (4.0, 4.0))
  tab.finger_up()
  for _ in 0..2 {
    expect text_of(tab, ".whereabouts").starts_with("45% tax, 9 days |")
    expect text_of(tab, "#trials-left") == "36 trials left"
    tab.reload()
  }
}
