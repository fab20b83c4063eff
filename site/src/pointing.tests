// Pointing at the portraits and shields that are drawn small, beside their dots.
import test_tabs { BrowserTab }

import ./player {
  draft, open_first_barony, pick, place, point_to, press_along, proclaim_anyway, put_down,
  sit_through_reading, slide, text_of,
}
import ./ruler { chart, color_on_chart }

with test_tabs

// These are on the Duchess's portrait and on a shield at her dot, but nearer to other dots.
const her_left = (4.42, 5.36)
const her_top = (4.64, 5.58)
const shield_right = (5.58, 5.45)

const her_middle = (4.64, 5.36)
const as_placed = "45% tax, 9 days | 25% tax, 5 days | Not on your map"
const duchess_moved = "45% tax, 9 days | 10% tax, 2 days | Not on your map"

// This leaves Map in use, and the Jester chosen.
fn open_with_duchess_on_a_trial() -> BrowserTab {
  tab = open_first_barony()
  pick(tab, 5, 5)
  place(tab, "Duchess", 5, 5)
  place(tab, "Jester", 9, 9)
  tab
}

test "a small portrait drags its own courtier, with any tool" {
  (tool, start) = (each("Try", "Map", "Decree"), each(her_left, her_top))
  tab = open_with_duchess_on_a_trial()
  tab.click(tool)
  press_along(tab, [start, (2.0, 2.0)])
  expect text_of(tab, ".whereabouts") == duchess_moved
  expect text_of(tab, "#trials-left") == "35 trials left"
}

test "a finger drags a small portrait on a phone" {
  start = each(her_left, her_top)
  tab = open_with_duchess_on_a_trial()
  tab.resize(390, 800)
  put_down(tab, 1, start)
  slide(tab, 1, (2.0, 2.0))
  tab.finger_up()
  expect text_of(tab, ".whereabouts") == duchess_moved
  expect text_of(tab, "#trials-left") == "35 trials left"
}

test "a small portrait is read out and tried as its own dot" {
  tab = open_with_duchess_on_a_trial()
  tab.click("Try")
  point_to(tab, her_left)
  expect text_of(tab, "#readout").starts_with("25% tax, 5 festival days. Height 1.")
  press_along(tab, [her_left])
  expect text_of(tab, "#news").ends_with("You had tried that, so it was free.")
  expect text_of(tab, "#trials-left") == "35 trials left"
}

test "a press that trembles on a portrait is a click" {
  tab = open_with_duchess_on_a_trial()
  press_along(tab, [her_left, her_middle, her_top])
  expect text_of(tab, ".chosen b") == "Duchess"
  expect text_of(tab, ".whereabouts") == as_placed
}

test "a click on a small shield strikes its decree out" {
  tab = open_with_duchess_on_a_trial()
  draft(tab, [(5, 5)])
  press_along(tab, [shield_right])
  expect text_of(tab, "#news") == "You strike out the decree of 25% tax, 5 festival days."
  expect text_of(tab, ".draft span") == "Not yet chosen | Not yet chosen | Not yet chosen"
}

test "the dot beside a small portrait can still be tried" {
  tab = open_with_duchess_on_a_trial()
  tab.click("Try")
  pick(tab, 4, 5)
  expect text_of(tab, "#news") == "20% tax, 5 festival days: the throne stands 1 notch high."
  expect text_of(tab, "#trials-left") == "34 trials left"
}

test "a drag that ends on another's portrait goes to the nearest dot" {
  tab = open_with_duchess_on_a_trial()
  press_along(tab, [(9.0, 9.0), her_left])
  expect text_of(tab, ".whereabouts") == "20% tax, 5 days | 25% tax, 5 days | Not on your map"
}

test "a portrait can be dragged by the part that hangs off the field" {
  tab = open_first_barony()
  pick(tab, 0, 12)
  place(tab, "Bishop", 0, 12)
  press_along(tab, [(-0.58, 12.36), (6.0, 6.0)])
  expect text_of(tab, ".whereabouts") == "Not on your map | Not on your map | 30% tax, 6 days"
}

test "a click on the part that hangs off the field doesn't lift the circle" {
  tab = open_first_barony()
  pick(tab, 0, 12)
  place(tab, "Bishop", 0, 12)
  press_along(tab, [(-0.58, 12.36), (-0.36, 12.58)])
  expect text_of(tab, ".whereabouts").ends_with("| 0% tax, 12 days")
}

test "a double click on a small portrait moves nobody" {
  tab = open_with_duchess_on_a_trial()
  tab.click(each("Try", "Map"))
  point_to(tab, her_left)
  tab.double_click(chart())
  expect text_of(tab, ".whereabouts") == as_placed
  expect text_of(tab, "#trials-left") == "35 trials left"
}

test "a press that trembles on and off a portrait is a click on the dot where it began" {
  tab = open_with_duchess_on_a_trial()
  tab.click("Try")
  press_along(tab, [her_left, (5.3, 4.7), her_top])
  expect text_of(tab, "#news").ends_with("so it was free.")

  // This ends on her portrait, where the dot to her left is still the nearest.
  press_along(tab, [(4.2, 5.3), her_left])
  expect text_of(tab, "#news").starts_with("20% tax, 5 festival days:")
  expect text_of(tab, ".whereabouts") == as_placed
}

test "a drag that comes back over its own portrait follows the nearest dot" {
  tab = open_with_duchess_on_a_trial()
  press_along(tab, [her_left, (3.0, 5.0), (5.0, 5.0), her_top])
  expect text_of(tab, ".whereabouts").starts_with("45% tax, 9 days | 25% tax, 6 days |")
}

test "once a shield is struck out, the sights are on what a click would now pick" {
  tab = open_with_duchess_on_a_trial()
  draft(tab, [(5, 5)])
  press_along(tab, [shield_right])
  expect text_of(tab, "#readout").starts_with("30% tax, 5 festival days.")
}

test "the sights are drawn on the portrait's own dot" {
  tab = open_with_duchess_on_a_trial()
  point_to(tab, her_left)
  expect color_on_chart(tab, 5.4, 4.5) == "#9c2230"
  expect color_on_chart(tab, 3.6, 4.5) != "#9c2230"
}

test "after the verdict, it's the true portraits that are pointed at" {
  tab = open_with_duchess_on_a_trial()
  tab.click("Try")
  pick(tab, 7, 10)
  draft(tab, [(6, 8), (0, 0), (11, 7)])
  proclaim_anyway(tab)
  sit_through_reading(tab)
  point_to(tab, (6.42, 10.36))
  expect text_of(tab, "#readout").starts_with("35% tax, 10 festival days.")
  point_to(tab, her_left)
  expect text_of(tab, "#readout").starts_with("20% tax, 5 festival days.")
}
