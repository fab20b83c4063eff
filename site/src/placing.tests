// Putting a courtier on a dot that another is on.
import random
import test_tabs { BrowserTab, css, wait }

import ./player { aim_at, choose, drag, open_first_barony, pick, place, tap_chart, text_of }
import ./ruler { chart }

with test_tabs

type Way = click | tap | double_click | double_tap

fn press_dot(tab: BrowserTab, way: Way, tax: Int, festivals: Int) {
  match way {
    :click => pick(tab, tax, festivals)
    :double_click => {
      aim_at(tab, tax, festivals)
      tab.double_click(chart())
    }
    :tap | :double_tap => for _ in 0..if way == :tap { 1 } else { 2 } {
      tap_chart(tab, (F64(tax), F64(festivals)))
    }
  }
}

test "each courtier can be clicked onto the dot that the Vizier names, though it's taken" {
  set_time_limit(120s)
  way = Way.all[each(0..4)]
  tab = open_first_barony()
  tab.set_frame_rate(4)
  pick(tab, 0, 0)
  place(tab, "Jester", 6, 6)
  for (title, last) in [("Duchess", "Not on your map"), ("Bishop", "30% tax, 6 days")] {
    tab.click("Ask the Vizier")
    expect text_of(tab, ".report p").starts_with("The {title} could be at 30% tax, 6 days, if")
    choose(tab, title)
    wait(1s)
    press_dot(tab, way, 6, 6)
    expect text_of(tab, ".whereabouts") == "30% tax, 6 days | 30% tax, 6 days | {last}"
    expect text_of(tab, ".chosen b") == title
  }
}

test "a portrait is still dragged by itself, and chosen by a click if the chosen one is placed" {
  tab = open_first_barony()
  place(tab, "Jester", 6, 6)
  choose(tab, "Duchess")
  drag(tab, (6, 6), (2, 2))
  expect text_of(tab, ".whereabouts") == "10% tax, 2 days | Not on your map | Not on your map"
  expect text_of(tab, ".chosen b") == "Jester"

  place(tab, "Duchess", 9, 9)
  pick(tab, 2, 2)
  expect text_of(tab, ".whereabouts") == "10% tax, 2 days | 45% tax, 9 days | Not on your map"
  expect text_of(tab, ".chosen b") == "Jester"
}

const titles: List<Text> = ["Jester", "Duchess", "Bishop"]
const nowhere = "Not on your map"

// With so few dots, they're often taken. The first has a trial, so its portraits are drawn small.
const dots: List<(Int, Int)> = [(5, 5), (6, 5), (9, 2)]

fn words_for(dot: (Int, Int)) -> Text { "{5 * dot.0}% tax, {dot.1} days" }

// Of several on one dot, any may be on top. Which one is, painted.tests reads from the pixels.
test "any press with Map moves one courtier at most, and puts one who's off the map on its dot" {
  set_time_limit(120s)
  var rng = random.new(each(1, 2)), map = List<Text>.filled(3, nowhere), shared_dots = 0
  tab = open_first_barony()
  tab.set_frame_rate(4)
  pick(tab, 5, 5)
  for _ in 0..30 {
    seat = rng.below(3)
    (dot, other_dot) = (dots[rng.below(3)], dots[rng.below(3)])
    tab.press("{seat + 1}")
    if rng.below(2) == 0 {
      tab.press("delete")
      map[seat] = nowhere
    }

    is_taken = map.has(words_for(dot))
    is_drag = dot != other_dot and rng.below(3) == 0
    if is_drag {
      drag(tab, dot, other_dot)
    } else {
      press_dot(tab, Way.all[rng.below(4)], dot.0, dot.1)
    }

    chosen = titles.find(text_of(tab, ".chosen b")) else panic("somebody is chosen")
    if is_taken and (is_drag or map[seat] != nowhere) {
      expect map[chosen] == words_for(dot)
    } else {
      expect chosen == seat
      if is_taken { shared_dots += 1 }
    }

    map[chosen] = words_for(if is_drag { other_dot } else { dot })
    expect tab.texts(css(".whereabouts")) == map
    wait(1s)
  }

  expect shared_dots > 3
}
