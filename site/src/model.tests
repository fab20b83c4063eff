// Plays at random in two tabs, with reloads, against a plain model that shares no code with the
// game.
import random
import test_tabs { BrowserTab, css, open_tab }

import ./player { draft, pick, place, text_of }

with test_tabs

// These are the courtiers of duchy no. 77, each with an ideal and a radius.
const court: List<(Text, Int, Int, F64)> = [
  ("Jester", 1, 11, 4.0),
  ("Duchess", 4, 10, 3.5),
  ("Bishop", 9, 10, 3.0),
  ("Treasurer", 1, 2, 2.5),
]

// With so few points, the same one often comes up again. Several are on a circle's edge.
const points: List<(Int, Int)> = [(1, 7), (6, 10), (5, 11), (3, 3), (12, 10), (9, 6), (0, 0)]

type Move = float | place | draft | reload

type Model {
  tried: Set<(Int, Int)> = Set(),
  height: Int = 0,
  map: List<Text> = List.filled(4, "Not on your map"),
  draft: List<(Int, Int)> = [],
  audiences: Int = 0,
  last_seen: Text? = none,
}

// What the Vizier would see, if he were asked now.
fn Model.situation(self) -> Text {
  "{@tried.size}; {@map.join("; ")}; {@draft.sorted().map(point => "{point.0},{point.1}").join(" ")}"
}

fn height_of(point: (Int, Int)) -> Int {
  court.count(
    ((_, tax, festivals, radius)) => F64(point.0 - tax).hypot(F64(point.1 - festivals))
      < radius + 0.001
  )
}

fn expect_to_show(tab: BrowserTab, model: Model) {
  counted =
    "{model.tried.size + model.audiences} {if model.audiences == 0 { "used" } else { "counted" }}"
  age = match model.last_seen {
    none => ""
    some(seen) => if seen == model.situation() {
      " | His report"
    } else {
      " | His report is out of date"
    }
  }

  expect text_of(tab, "#court, #trials-left, #par, #report-age")
    == "Duchy no. 77 | {44 - model.tried.size} trials left | {counted}, par 30{age}"
  expect tab.name_of(css("#hall")) == "The throne stands at notch {model.height} of 4."
  expect tab.texts(css(".whereabouts")) == model.map
  tab.click("Decree")
  expect tab.texts(css(".draft li:not(.blank) span"))
    == model.draft.map(point => "{5 * point.0}% tax, {point.1} festival days")
}

test "two tabs that take turns and reload always show the model's reign" {
  set_time_limit(120s)
  var rng = random.new(each(1, 2)), askers = random.new(3), model = Model {}
  tabs = [open_tab("/?realm=duchy&court=77"), open_tab("/")]
  for _ in 0..24 {
    (tab, point) = (tabs[rng.below(2)], points[rng.below(points.size)])
    match Move.all[rng.below(4)] {
      :float => {
        tab.click("Try")
        pick(tab, point.0, point.1)
        model.tried.add(point)
        model.height = height_of(point)
      }
      :place => {
        ideal = "{5 * point.0}% tax, {point.1} days"
        seat = rng.below(4)
        place(tab, court[seat].0, point.0, point.1)

        // If this courtier is on the map, a click on a portrait only chooses its owner.
        if model.map[seat] == "Not on your map" or not model.map.has(ideal) {
          model.map[seat] = ideal
        }
      }
      :draft => {
        draft(tab, [point])
        if model.draft.has(point) {
          model.draft.retain(other => other != point)
        } else if model.draft.size < 3 {
          model.draft.push(point)
        }
      }
      :reload => tab.reload()
    }

    if askers.below(3) == 0 {
      tabs[askers.below(2)].press("v")
      if not model.tried.is_empty() and model.last_seen != model.situation() {
        model.audiences += 1
        model.last_seen = model.situation()
      }
    }

    for shown in tabs { expect_to_show(shown, model) }
  }

  expect model.audiences > 1
}
