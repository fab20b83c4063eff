import test_tabs { css, open_tab, wait }

import ./art/portraits { color_of }
import ./player { aim_at, choose, drag, open_first_barony, pick, place, text_of }
import ./ruler { color_on_chart, hex, paint_at, scale_of }
import ./rules/chart as grid { Point }
import ./rules/realm { Courtier }
import ./rules/samples { at, third_empire_by_height, third_empire_ideals }

with test_tabs

const jester_orange = "#e8722a"
const bishop_purple = "#8a5be0"
const bare_paper = "#f4e9cf"

test "a circle is drawn where it's placed, at its true size" {
  tab = open_first_barony()
  place(tab, "Bishop", 4, 5)
  expect text_of(tab, ".whereabouts") == "Not on your map | Not on your map | 20% tax, 5 days"
  expect text_of(tab, "#trials-left") == "36 trials left"
  tab.click("Try")

  // The radius is 3, so these are just inside the line, on it and just outside it.
  expect color_on_chart(tab, 5.68, 7.24) != bare_paper
  expect color_on_chart(tab, 5.8, 7.4) == bishop_purple
  expect color_on_chart(tab, 5.92, 7.56) == bare_paper

  // A point on the edge takes the courtier's color, and the next one along doesn't.
  expect color_on_chart(tab, 7.0, 5.0) == bishop_purple
  expect color_on_chart(tab, 7.0, 6.0) == "#a8936a"
}

test "every courtier's circle has the radius that's listed, halves included" {
  tab = open_tab("/?realm=empire&court=3")
  for seat, radius in [4.0, 3.5, 3.0, 2.5, 4.5, 2.0] {
    courtier = Courtier.all[seat]
    place(tab, courtier.title, 6, 6)
    tab.click("Try")
    expect color_on_chart(tab, 6.0 + 0.6 * radius, 6.0 + 0.8 * radius) == color_of(courtier)
    tab.click("Lift the {courtier.title} off the map")
  }
}

test "each coin shows whether the map explains it" {
  tab = open_first_barony()
  for (tax, festivals) in [(0, 6), (6, 8), (8, 10), (1, 2), (12, 0)] { pick(tab, tax, festivals) }
  place(tab, "Jester", 3, 5)
  expect text_of(tab, ".evidence li")
    == "2 explained by your map | 2 in too few circles | 1 in too many circles"
  expect color_on_chart(tab, 0.24, 6.0) == "#29233f"
  expect color_on_chart(tab, 6.22, 8.0) == "#f6c445"
  expect color_on_chart(tab, 1.24, 2.0) == "#d1202f"

  pick(tab, 4, 6)
  place(tab, "Duchess", 7, 10)
  place(tab, "Bishop", 11, 10)
  expect text_of(tab, ".evidence li")
    == "5 explained by your map | 0 in too few circles | 0 in too many circles"
  aim_at(tab, 6, 8)
  expect text_of(tab, "#readout")
    == "30% tax, 8 festival days. Height 2. On your map: Jester, Duchess."
}

test "a trial that pleased nobody takes the rings from around it" {
  tab = open_first_barony()
  pick(tab, 10, 2)
  tab.click("Map")
  expect color_on_chart(tab, 5.17, 2.17) == jester_orange
  expect color_on_chart(tab, 6.17, 2.17) == bare_paper

  // The Bishop's circle is smaller, and so can come a step closer.
  choose(tab, "Bishop")
  expect color_on_chart(tab, 6.17, 2.17) == bishop_purple
  expect color_on_chart(tab, 7.17, 2.17) == bare_paper
}

// The latest trial has a ring of ink over its own, so it's read once another is the latest.
test "trials that pleased only some rule out no ring, and the desk doesn't promise that they do" {
  set_time_limit(120s)
  tab = open_first_barony()
  tab.resize(1280, 900, pixel_ratio: 2.0)
  trials = [(1, 6), (4, 3), (10, 10), (7, 10)]
  for i, (tax, festivals) in trials {
    pick(tab, tax, festivals)
    expect text_of(tab, "#readout").ends_with("Height {[1, 1, 2, 1][i]}.")
  }

  choose(tab, "Jester")
  wait(50ms)
  scale = scale_of(tab)
  for tax in 1..=11 {
    for festivals in 1..=11 {
      if (tax, festivals) == (7, 10) { continue }
      reach = if trials.has((tax, festivals)) { 0.34 } else { 0.17 }
      expect hex(paint_at(tab, (F64(tax) + reach, F64(festivals) + reach), scale)) == jester_orange
    }
  }

  tab.click("Try")
  pick(tab, 1, 6)
  tab.click("Map")
  expect color_on_chart(tab, 7.34, 10.34) == jester_orange
  expect text_of(tab, "[role=tabpanel] p")
    == "Pick a point to center the Jester’s circle. "
      + "Dots without a ring are ruled out, and some with one may be too."
}

test "the rules say what the rings go by" {
  tab = open_first_barony()
  tab.click("How to rule")
  expect tab.has_text(
    css("dialog"),
    "Rings go only by the rim, and by trials that pleased nobody or everybody.",
  )
}

// Each court has its link, a trial of every height that it can give, and its ideals.
const sounded_courts: List<(Text, List<Point>, List<Point>)> = [
  ("/", [at(12, 0), at(3, 5), at(6, 8)], [at(4, 6), at(7, 10), at(11, 10)]),
  ("/?realm=empire&court=3", third_empire_by_height, third_empire_ideals),
]

test "each courtier's true place keeps its ring" {
  (link, trials, ideals) = sounded_courts[each(0..2)]
  tab = open_tab(link)
  for decree in trials { pick(tab, decree.tax, decree.festivals) }
  for seat, ideal in ideals {
    courtier = Courtier.all[seat]
    choose(tab, courtier.title)
    expect color_on_chart(tab, F64(ideal.tax) + 0.17, F64(ideal.festivals) + 0.17)
      == color_of(courtier)
  }
}

test "a token is dragged with any tool, at no cost, and off the chart to lift it" {
  tab = open_first_barony()
  place(tab, "Jester", 3, 3)
  tab.click("Try")
  drag(tab, (3, 3), (5, 4))
  expect text_of(tab, ".whereabouts").starts_with("25% tax, 4 days |")
  drag(tab, (5, 4), (-1, 4))
  expect text_of(tab, ".whereabouts").starts_with("Not on your map |")
  expect text_of(tab, "#trials-left") == "36 trials left"
}

test "a click on a token tries the point under it" {
  tab = open_first_barony()
  place(tab, "Jester", 3, 3)
  tab.click("Try")
  pick(tab, 3, 3)
  expect text_of(tab, "#trials-left") == "35 trials left"
}

test "a drag that's escaped leaves the circle where it was" {
  tab = open_first_barony()
  place(tab, "Jester", 3, 3)
  tab.pointer_down()
  aim_at(tab, 8, 8)
  expect text_of(tab, "#readout").ends_with("On your map: Jester.")
  tab.press("escape")
  tab.pointer_up()
  expect text_of(tab, ".whereabouts").starts_with("15% tax, 3 days |")
}

test "a circle is lifted by its button, or by Delete" {
  tab = open_first_barony()
  place(tab, "Jester", 3, 3)
  place(tab, "Duchess", 8, 8)
  tab.press("delete")
  expect text_of(tab, ".whereabouts") == "15% tax, 3 days | Not on your map | Not on your map"
  tab.click("Lift the Jester off the map")
  expect text_of(tab, ".whereabouts") == "Not on your map | Not on your map | Not on your map"
}
