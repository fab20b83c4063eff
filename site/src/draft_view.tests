import test_tabs

import ./player { open_first_barony, pick, place, text_of }
import ./ruler { color_on_chart }

with test_tabs

test "three decrees are drafted at no cost, and a fourth has to wait for room" {
  tab = open_first_barony()
  tab.click("Decree")
  for (tax, festivals) in [(4, 6), (9, 10), (0, 1), (5, 5)] { pick(tab, tax, festivals) }
  expect text_of(tab, "#news") == "You have three decrees already. Strike one out first."
  expect text_of(tab, ".draft span")
    == "20% tax, 6 festival days | 45% tax, 10 festival days | 0% tax, 1 festival day"
  expect text_of(tab, "#trials-left") == "36 trials left"
  expect color_on_chart(tab, 4.22, 6.0) == "#ffffff"

  pick(tab, 4, 6)
  tab.click("Strike out decree II")
  expect text_of(tab, ".draft span")
    == "45% tax, 10 festival days | Not yet chosen | Not yet chosen"
  expect color_on_chart(tab, 4.22, 6.0) != "#ffffff"
}

test "the forecast goes by the player's map, and not by the secret" {
  tab = open_first_barony()
  place(tab, "Jester", 9, 2)
  place(tab, "Duchess", 2, 2)
  tab.click("Decree")
  pick(tab, 8, 10)
  expect text_of(tab, "#forecast") == "Your map leaves 3 courtiers out."
  pick(tab, 5, 2)
  expect text_of(tab, "#forecast") == "Your map leaves out the Bishop."
  place(tab, "Bishop", 5, 10)
  tab.click("Decree")
  expect text_of(tab, "#forecast") == "If your map is right, everyone is pleased."
}
