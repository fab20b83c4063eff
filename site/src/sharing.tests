import json
import random
import test_tabs { BrowserTab, css, open_tab }

import ./player {
  begin_new, draft, open_first_barony, open_saved, pick, place, proclaim_anyway, save_elsewhere,
  text_of,
}
import ./rules/counsel { Counsel }
import ./rules/pinned { pinned_courts }
import ./rules/samples { at, newer_reign }
import ./rules/saved { Saved }
import ./rules/sketch { Sketch }

with test_tabs

test "a copied link gives a friend the same court, with none of the moves" {
  tab = open_tab("/?realm=duchy&court=77")
  expect tab.address() == "/"
  pick(tab, 5, 5)
  tab.click("Share this court")
  (title, some(link)) = (tab.copied() else "").cut('\n') else panic("no link was copied")
  expect title == "The Sinking Throne, Duchy no. 77"
  expect link.starts_with("http") and link.ends_with("/?realm=duchy&court=77")

  friend = open_tab("/?realm=duchy&court=77", browser: "friend")
  expect text_of(friend, "#trials-left") == "44 trials left"
  pick(friend, 5, 5)
  expect text_of(friend, "#news") == text_of(tab, "#news")
}

test "a finished reign is shared with its crowns" {
  tab = open_first_barony()
  pick(tab, 5, 5)
  draft(tab, [(6, 8), (0, 0), (11, 7)])
  proclaim_anyway(tab)
  tab.reload()
  tab.click("Share how it went")
  expect (tab.copied() else "").starts_with(
    "The Sinking Throne, Barony no. 1: 👑👑 after 1 trial\n"
  )
}

test "a link asks before it replaces a reign" {
  tab = open_first_barony()
  pick(tab, 5, 5)
  tab.visit("/?realm=barony&court=1")
  expect text_of(tab, "#trials-left") == "35 trials left"

  tab.visit("/?realm=empire&court=5")
  tab.click("Keep my reign")
  expect text_of(tab, "#court, #trials-left") == "Barony no. 1 | 35 trials left"

  tab.visit("/?realm=empire&court=5")
  tab.click("Take it")
  expect text_of(tab, "#court, #trials-left") == "Empire no. 5 | 60 trials left"
}

test "a link and the dialog of realms both warn before a map or a draft is lost" {
  tab = open_first_barony()
  tab.click(each("Map", "Decree"))
  pick(tab, 5, 5)
  work = tab.stored(:local, "reign")

  tab.visit("/?realm=empire&court=5")
  expect tab.stored(:local, "reign") == work
  tab.click("Keep my reign")
  tab.click("New reign")
  expect text_of(tab, ".caution") == "This abandons the reign that you’re in."
}

test "a link that shares only its number or its realm with the court in play is another court" {
  (link, name) =
    each(("/?realm=duchy&court=1", "Duchy no. 1"), ("/?realm=barony&court=2", "Barony no. 2"))

  expect text_of(open_tab(link), "#court") == name
}

test "a broken link is reported, and changes nothing" {
  tab = open_tab(each("/?realm=moon&court=5", "/?realm=duchy&court=0", "/?realm=duchy"))
  expect tab.is_visible("That link doesn’t name a court.")
  expect text_of(tab, "#court") == "Barony no. 1"
}

test "a link that's one past the largest number asks nothing, and leaves the address" {
  tab = open_first_barony()
  pick(tab, 5, 5)
  tab.visit("/?realm=duchy&court=100000000")
  expect tab.is_visible("That link doesn’t name a court.")
  expect text_of(tab, "#court, #trials-left, dialog") == "Barony no. 1 | 35 trials left"
  expect tab.address() == "/"
}

// The rules' own tests run as native code, so this one pins the dealer that the browser runs.
test "an old link gives the court that it always did" {
  pinned = pinned_courts[each(0..4)]
  tab = open_tab("/?realm={pinned.realm.name}&court={pinned.number}")
  draft(tab, [(0, 0), (1, 0), (2, 0)])
  proclaim_anyway(tab)
  tab.reload()
  expect tab.texts(css(".whereabouts"))
    == pinned.ideals.map(ideal => "Hid at {ideal.describe_briefly()}")
}

const link_to_duchy = "/?realm=duchy&court=77"

fn question_in(tab: BrowserTab) -> Text { text_of(tab, "dialog p") }

// The first tab has made a trial, and the second is asking whether to abandon it.
fn open_with_a_question() -> (BrowserTab, BrowserTab) {
  first = open_first_barony()
  pick(first, 5, 5)
  second = open_tab(link_to_duchy)
  for tab in [first, second] { tab.set_frame_rate(4) }
  (first, second)
}

test "a link's question names the reign that would be lost" {
  (_, second) = open_with_a_question()
  expect question_in(second) == "This abandons your reign in Barony no. 1."
}

test "a link asks again about an empire that was begun while its question was open" {
  set_time_limit(120s)
  answer = each("Keep my reign", "Take it")
  (first, second) = open_with_a_question()
  begin_new(first, :empire)
  pick(first, 6, 6)
  empire = text_of(first, "#court")
  second.click("Take it")
  expect text_of(first, "#court") == empire and empire.starts_with("Empire no. ")
  expect question_in(second) == "This abandons your reign in {empire}."

  second.click(answer)
  kept = if answer == "Take it" {
    "Duchy no. 77 | 44 trials left"
  } else {
    "{empire} | 59 trials left"
  }

  for tab in [first, second] {
    expect text_of(tab, "#court, #trials-left, dialog") == kept
    tab.reload()
    expect text_of(tab, "#court, #trials-left, dialog") == kept
  }
}

test "a link asks again after a trial that was made while its question was open" {
  set_time_limit(120s)
  (first, second) = open_with_a_question()
  pick(first, 6, 6)
  second.click("Take it")
  expect text_of(first, "#court, #trials-left") == "Barony no. 1 | 34 trials left"
  expect question_in(second) == "This abandons your reign in Barony no. 1."
}

test "a link asks again after moves that undo each other" {
  set_time_limit(120s)
  (first, second) = open_with_a_question()
  place(first, "Jester", 3, 3)
  first.click("Lift the Jester off the map")
  second.click("Take it")
  expect text_of(second, "#court, #trials-left") == "Barony no. 1 | 35 trials left"
  expect question_in(second) == "This abandons your reign in Barony no. 1."
}

test "a link asks again if its tab missed a new reign while the question was open" {
  tab = open_first_barony()
  pick(tab, 5, 5)
  tab.visit(link_to_duchy)
  save_elsewhere(tab, newer_reign, is_heard: false)
  tab.click("Take it")
  expect tab.stored(:local, "reign") == json.encode(newer_reign)
  tab.click("Take it")
  expect text_of(tab, "#court") == "Duchy no. 77"
}

test "a link asks only once if the other tab did nothing, or has no work to lose" {
  set_time_limit(120s)
  (first, second) = open_with_a_question()
  if each(false, true) { begin_new(first, :empire) }
  second.click("Take it")
  for tab in [first, second] {
    expect text_of(tab, "#court, #trials-left, dialog") == "Duchy no. 77 | 44 trials left"
  }
}

// Each is a save that another tab might write, with its name if a link has to ask about it.
fn other_saves() -> List<(Saved, Text?)> {
  tried = Saved { trials: [at(5, 5)], latest: at(5, 5) }
  var mapped = tried
  mapped.sketch.place(:jester, at(3, 3))
  drafted = Saved { ..tried, sketch: Sketch { draft: [at(0, 0), at(1, 0), at(2, 0)] } }
  [
    (tried, "Barony no. 1"),
    (Saved { ..tried, trials: [at(6, 6), at(5, 5)] }, "Barony no. 1"),
    (mapped, "Barony no. 1"),
    (drafted, "Barony no. 1"),
    (Saved { ..tried, counsel: Counsel { audiences: 1 } }, "Barony no. 1"),
    (Saved { ..tried, number: 2 }, "Barony no. 2"),
    (Saved { ..tried, realm: :empire }, "Empire no. 1"),
    (Saved { ..drafted, is_proclaimed: true }, none),
    (Saved { realm: :empire }, none),
    (Saved { ..tried, realm: :duchy, number: 77 }, none),
  ]
}

// A tab that's frozen doesn't hear of a save, and so can't know of one that's gone when it wakes.
test "whatever another tab saves, heard or not, a link takes only the reign that it asked about" {
  set_time_limit(120s)
  var rng = random.new(each(1, 2, 3))
  saves = other_saves()
  tab = open_saved(saves[0].0)
  for _ in 0..6 {
    var stored = rng.below(7)
    save_elsewhere(tab, saves[stored].0)
    tab.visit(link_to_duchy)
    tab.set_frame_rate(4)
    while saves[stored].1 is some(name) {
      expect tab.stored(:local, "reign") == json.encode(saves[stored].0)
      expect question_in(tab) == "This abandons your reign in {name}."
      asked_about = copy stored
      var has_heard_a_move = false
      for _ in 0..rng.below(4) {
        stored = if rng.below(3) == 0 { asked_about } else { rng.below(saves.size) }
        is_heard = rng.below(2) == 0
        save_elsewhere(tab, saves[stored].0, is_heard: is_heard)
        if is_heard and stored != asked_about { has_heard_a_move = true }
      }

      tab.click("Take it")
      if stored == asked_about and not has_heard_a_move { break }
    }

    trials_left = if saves[stored].0.number == 77 { 43 } else { 44 }
    expect text_of(tab, "#court, #trials-left, dialog")
      == "Duchy no. 77 | {trials_left} trials left"
  }
}

test "a second press on Take it doesn't answer the question that the first one brought up" {
  tab = open_saved(other_saves()[0].0)
  tab.visit(link_to_duchy)
  save_elsewhere(tab, other_saves()[1].0)
  match each("mouse", "finger", "key") {
    "mouse" => tab.double_click("Take it")
    "finger" => for _ in 0..2 { tab.tap("Take it") }
    else => {
      tab.press_in("Take it", "enter")
      tab.press("enter")
    }
  }

  expect text_of(tab, "#court, #trials-left") == "Barony no. 1 | 34 trials left"
}
