import test_tabs { BrowserTab, css, wait }

import ./player { open_first_barony, pick }
import ./ruler { hex }

with test_tabs

// Reads the height from the picture, as a player would: it finds where the gold pointer on the
// throne's arm is level with the lit lamp on the gauge. In a barony the water is at 86% of the
// room's height, and the three notches share what's left above it after the throne's own 150 units.
fn notches_drawn(tab: BrowserTab) -> List<Int> {
  wait(1500ms)
  hall = tab.bounding_box(css("#hall"))
  scale = hall.width / 320.0
  waterline = hall.height / scale * 0.86
  [0, 1, 2, 3].filter(notch => {
    y = waterline - 24.0 - F64(notch) * (waterline - 150.0) / 3.0
    [110.0, 74.0].all(x => hex(tab.color_at(css("#hall"), x * scale, y * scale)) == "#f6c445")
  })
}

test "the throne is drawn at the height of the latest decree" {
  tab = open_first_barony()
  tab.set_frame_rate(20)
  expect notches_drawn(tab) == [0]
  pick(tab, 8, 10)
  expect notches_drawn(tab) == [2]
  expect tab.name_of(css("#hall")) == "The throne stands at notch 2 of 3."
  pick(tab, 0, 6)
  expect notches_drawn(tab) == [1]
  pick(tab, 0, 7)
  expect notches_drawn(tab) == [0]
  pick(tab, 8, 10)
  expect notches_drawn(tab) == [2]
}

test "with reduced motion, the throne still goes to its notch" {
  tab = open_first_barony()
  tab.set_reduced_motion(true)
  pick(tab, 8, 10)
  expect notches_drawn(tab) == [2]
}
