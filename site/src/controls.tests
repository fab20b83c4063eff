import test_tabs { css, open_tab }

import ./player { aim_at, open_first_barony, open_saved, pick, place, put_down, tap_chart, text_of }
import ./ruler { chart, color_on_chart }
import ./rules/chart as grid
import ./rules/samples { third_empire_by_height }
import ./rules/saved { Saved }

with test_tabs

test "a trial reports its height, and leaves a coin on the chart" {
  tab = open_first_barony()
  pick(tab, 8, 10)
  expect text_of(tab, "#news") == "40% tax, 10 festival days: the throne stands 2 notches high."
  pick(tab, 0, 6)
  expect text_of(tab, "#news") == "0% tax, 6 festival days: the throne stands 1 notch high."
  pick(tab, 0, 7)
  expect text_of(tab, "#news") == "0% tax, 7 festival days: nobody approves, and your feet are wet."
  expect text_of(tab, "#trials-left") == "33 trials left"
  expect text_of(tab, "#par") == "3 used, par 24"
  expect tab.count(css(".seals i")) == 36 and tab.count(css(".seals .spent")) == 3
  expect color_on_chart(tab, 8.22, 10.0) == "#f6c445"
  expect color_on_chart(tab, 0.2, 7.0) == "#b4d2d6"
}

test "a trial that's made twice is paid for once" {
  tab = open_first_barony()
  pick(tab, 4, 6)
  pick(tab, 4, 6)
  expect text_of(tab, "#news").ends_with("1 notch high. You had tried that, so it was free.")
  expect text_of(tab, "#trials-left") == "35 trials left"
}

test "a press that slides away, is escaped or misses the field costs nothing" {
  tab = open_first_barony()
  aim_at(tab, 4, 6)
  tab.pointer_down()
  aim_at(tab, 5, 6)
  aim_at(tab, 4, 6)
  tab.pointer_up()

  tab.pointer_down()
  tab.press("escape")
  tab.pointer_up()

  pick(tab, -1, 6)
  aim_at(tab, 4, 6)
  tab.right_click(chart())
  expect text_of(tab, "#trials-left") == "36 trials left"
}

test "an interrupted touch costs nothing, and the next tap is a trial" {
  tab = open_first_barony()
  put_down(tab, 1, (4.0, 6.0))
  tab.cancel_touch()
  expect text_of(tab, "#trials-left") == "36 trials left"

  tap_chart(tab, (4.0, 6.0))
  expect text_of(tab, "#news").starts_with("20% tax, 6 festival days")
  expect text_of(tab, "#trials-left") == "35 trials left"
}

test "the arrow keys aim, and Enter floats a trial" {
  tab = open_first_barony()
  tab.press_in(chart(), "enter")
  expect text_of(tab, "#readout").starts_with("30% tax, 6 festival days")
  for key in ["up", "up", "up", "down", "right", "right", "left", "enter"] { tab.press(key) }
  expect text_of(tab, "#news") == "35% tax, 8 festival days: the throne stands 2 notches high."
  expect text_of(tab, "#trials-left") == "35 trials left"
}

test "the last trial can be spent, and no more" {
  tab = open_saved(Saved { trials: grid.all_points[..35] })
  pick(tab, 8, 10)
  expect text_of(tab, "#trials-left") == "0 trials left"
  expect text_of(tab, "[role=tabpanel] p").starts_with("Your trials are spent.")
  pick(tab, 12, 5)
  expect text_of(tab, "#news") == "The court will hear no more trials. Choose your three decrees."
  expect tab.name_of(css("#hall")) == "The throne stands at notch 2 of 3."
}

test "a trial before the largest court counts all six circles" {
  tab = open_tab("/?realm=empire&court=3")
  for height in [4, 3, 1, 2, 0] {
    decree = third_empire_by_height[height]
    pick(tab, decree.tax, decree.festivals)
    expect text_of(tab, "#readout").ends_with("Height {height}.")
    expect tab.name_of(css("#hall")) == "The throne stands at notch {height} of 6."
  }
}

test "Space picks as Enter does, Ctrl+Enter doesn't, and Backspace lifts a circle only with Map" {
  tab = open_first_barony()
  for key in ["t", "space"] { tab.press(key) }
  expect text_of(tab, "#trials-left") == "36 trials left"
  tab.press("space")
  expect text_of(tab, "#news") == "30% tax, 6 festival days: the throne stands 1 notch high."
  for key in ["right", "ctrl+enter"] { tab.press(key) }
  expect text_of(tab, "#trials-left") == "35 trials left"

  place(tab, "Jester", 3, 3)
  for key in ["t", "backspace"] { tab.press(key) }
  expect text_of(tab, ".whereabouts").starts_with("15% tax, 3 days |")
  for key in ["m", "backspace"] { tab.press(key) }
  expect text_of(tab, ".whereabouts").starts_with("Not on your map |")
}
