// Two fingers on the chart make no move.
import random
import test_tabs { css, wait }

import ./player {
  draft, open_first_barony, open_on_phone, place, put_down, slide, tap_chart, text_of,
}
import ./ruler { nudged, scale_of }

with test_tabs

test "a pinch makes no move, whichever finger lifts first, and the next tap does" {
  set_time_limit(120s)
  (tool, first_up) = (each("Try", "Map", "Decree"), each(1, 2))
  tab = open_on_phone()
  tab.click(tool)
  put_down(tab, 1, (4.0, 4.0))
  put_down(tab, 2, (8.0, 8.0))
  slide(tab, 2, (11.0, 11.0))
  for finger in [first_up, 3 - first_up] { tab.finger_up(finger: finger) }
  expect text_of(tab, "#trials-left") == "36 trials left" and tab.stored(:local, "reign") is none

  tab.click("Try")
  tap_chart(tab, (4.0, 4.0))
  expect text_of(tab, "#news") == "20% tax, 4 festival days: the throne stands 1 notch high."
  expect text_of(tab, "#trials-left") == "35 trials left"
}

test "a tap with a second finger beside it costs nothing, even after an interrupted touch" {
  tab = open_first_barony()
  put_down(tab, 1, (4.0, 6.0))
  tab.cancel_touch()

  put_down(tab, 1, (4.0, 6.0))
  put_down(tab, 2, nudged((4.0, 6.0), 100.0 / scale_of(tab), 0.0))
  for finger in [2, 1] { tab.finger_up(finger: finger) }
  expect text_of(tab, "#trials-left") == "36 trials left"

  tap_chart(tab, (4.0, 6.0))
  expect text_of(tab, "#news").starts_with("20% tax, 6 festival days")
  expect text_of(tab, "#trials-left") == "35 trials left"
}

test "a second finger sends a dragged circle back, and nothing is a move until both have lifted" {
  tab = open_on_phone()
  place(tab, "Jester", 9, 9)
  put_down(tab, 1, (9.0, 9.0))
  slide(tab, 1, (6.0, 6.0))
  expect text_of(tab, "#readout") == "30% tax, 6 festival days. On your map: Jester."
  for spot in [(2.0, 2.0), (3.0, 3.0)] {
    put_down(tab, 2, spot)
    tab.finger_up(finger: 2)
  }

  slide(tab, 1, (4.0, 4.0))
  tab.finger_up()
  for _ in 0..2 {
    expect text_of(tab, ".whereabouts").starts_with("45% tax, 9 days |")
    expect text_of(tab, "#trials-left") == "36 trials left"
    tab.reload()
  }
}

// These are a portrait, a shield, two bare dots, and the chart's margin, where there's no dot.
const spots: List<(F64, F64)> = [(9.0, 9.0), (2.0, 10.0), (4.0, 4.0), (11.0, 1.0), (-1.5, 6.0)]

// Each of these ends a press, though its finger stays down.
const interruptions: List<Text> = ["escape", "t", "m", "d", "2", "tab"]

test "whatever fingers do once two are down, the reign is as it was, and one finger then works" {
  set_time_limit(120s)
  var rng = random.new(each(1, 2, 3))
  tab = open_on_phone()
  place(tab, "Jester", 9, 9)
  draft(tab, [(2, 10)])
  for round in 0..8 {
    before = tab.stored(:local, "reign")
    tab.press(["t", "1", "2", "d"][rng.below(4)])
    put_down(tab, 1, spots[rng.below(spots.size)])
    if rng.below(2) == 0 { slide(tab, 1, spots[rng.below(spots.size)]) }
    if rng.below(4) == 0 { tab.press(interruptions[rng.below(interruptions.size)]) }
    put_down(tab, 2, spots[rng.below(spots.size)])

    var down: List<Int> = [1, 2]
    for _ in 0..rng.below(9) {
      (finger, spot) = (1 + rng.below(3), spots[rng.below(spots.size)])
      if not down.has(finger) {
        put_down(tab, finger, spot)
        down.push(finger)
      } else if rng.below(3) == 0 {
        slide(tab, finger, spot)
      } else if down.size > 1 {
        tab.finger_up(finger: finger)
        down.retain(other => other != finger)
      } else {
        tab.press(interruptions[rng.below(interruptions.size)])
      }
    }

    // The last finger leaves from the very dot that's tapped next.
    rng.shuffle(edit down)
    dot = (F64(round), 7.0)
    slide(tab, down[down.size - 1], dot)
    if rng.below(4) == 0 {
      tab.cancel_touch()
    } else {
      for finger in down { tab.finger_up(finger: finger) }
    }

    expect tab.stored(:local, "reign") == before

    tab.press("t")
    tap_chart(tab, dot)
    expect text_of(tab, "#trials-left") == "{35 - round} trials left"
    wait(1s)
  }
}

test "a finger that rests beside the chart doesn't count, until it slides onto it" {
  set_time_limit(120s)
  (resting, is_slid) = (each("#readout", "#hall", "h1"), each(false, true))
  tab = open_on_phone()
  put_down(tab, 1, (4.0, 4.0))
  tab.finger_down(css(resting), 100.0, 10.0, finger: 2)
  if is_slid { slide(tab, 2, (6.0, 6.0)) }
  for finger in [1, 2] { tab.finger_up(finger: finger) }
  expect text_of(tab, "#trials-left") == if is_slid { "36 trials left" } else { "35 trials left" }
}

test "fingers that lift behind a dialog don't leave the chart dead" {
  tab = open_on_phone()
  for finger in [1, 2] { put_down(tab, finger, spots[finger]) }
  tab.press_in("How to rule", "enter")
  for finger in [1, 2] { tab.finger_up(finger: finger) }
  tab.press("escape")
  tap_chart(tab, (6.0, 6.0))
  expect text_of(tab, "#trials-left") == "35 trials left"
}
