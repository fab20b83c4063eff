import test_tabs
import ./player { open_first_barony, text_of }

with test_tabs

test "the first screen says what to do" {
  tab = open_first_barony()
  expect text_of(tab, "#news") == "Pick a point on the chart, and watch your throne."
  expect text_of(tab, "#trials-left") == "36 trials left"
  expect text_of(tab, ".roster b") == "Jester | Duchess | Bishop"
  expect text_of(tab, ".roster .radius") == "radius 4 | radius 3½ | radius 3"
}
