import json
import test_tabs { css, open_blank_tab }

import ./player {
  aim_at, ask_for_todays, draft, open_first_barony, pick, place, proclaim_anyway, save_elsewhere,
  sit_through_reading, text_of,
}
import ./rules/samples { at, newer_reign }

with test_tabs

test "a reload keeps the trials, the map, the draft and the throne's height" {
  tab = open_first_barony()
  for (tax, festivals) in [(8, 10), (0, 0), (8, 10)] { pick(tab, tax, festivals) }
  tab.reload()
  expect text_of(tab, "#trials-left") == "34 trials left"
  expect tab.name_of(css("#hall")) == "The throne stands at notch 2 of 3."
  place(tab, "Duchess", 3, 4)
  tab.reload()
  expect text_of(tab, ".whereabouts") == "Not on your map | 15% tax, 4 days | Not on your map"
  draft(tab, [(1, 2)])
  tab.reload()
  tab.click("Decree")
  expect text_of(tab, ".draft span").starts_with("5% tax, 2 festival days | Not yet")
}

test "a reload in the middle of the reading doesn't escape the verdict" {
  tab = open_first_barony()
  draft(tab, [(0, 0), (1, 0), (4, 6)])
  proclaim_anyway(tab)
  tab.reload()
  expect text_of(tab, "#crowns") == "0 of 3 crowns"
  expect text_of(tab, "#news")
    == "Nothing pleased the Duchess or the Bishop, so into the moat you go."
  expect tab.name_of(css("#hall")) == "The throne stands at notch 1 of 3."
}

test "two tabs play the same reign" {
  (first, second) = (open_first_barony(), open_first_barony())
  pick(first, 1, 1)
  pick(second, 2, 2)
  pick(first, 3, 3)
  expect text_of(first, "#trials-left") == "33 trials left"
  expect text_of(second, "#trials-left") == "33 trials left"
}

test "a draft that another tab has changed isn't proclaimed on an old answer" {
  (first, second) = (open_first_barony(), open_first_barony())
  draft(first, [(0, 0), (1, 0), (2, 0)])
  first.click("Proclaim all three")
  draft(second, [(2, 0), (3, 0)])
  first.click("Proclaim")
  expect first.is_visible("Decree") and second.is_visible("Decree")
}

test "an answer to Proclaim anyway outlasts moves that undo each other, but not a changed map" {
  set_time_limit(120s)
  is_undone = each(true, false)
  (first, second) = (open_first_barony(), open_first_barony())
  draft(first, [(6, 8), (0, 0), (11, 7)])
  first.click("Proclaim all three")
  place(second, "Jester", 3, 3)
  if is_undone { second.click("Lift the Jester off the map") }
  first.click("Proclaim")
  second.close()
  sit_through_reading(first)
  expect text_of(first, "#trials-left, #crowns, dialog")
    == if is_undone { "2 of 3 crowns" } else { "36 trials left" }
}

test "a save that can't be read gives a fresh reign" {
  tab = open_blank_tab()
  tab.store(:local, "reign", `{"realm":"empire","trials":[{"tax":99,"festivals":1}]}`)
  tab.visit("/")
  pick(tab, 1, 1)
  expect text_of(tab, "#trials-left") == "35 trials left"
}

// This is the layout of the first release, which saved/ records. That court's circles are in
// rules/pinned.tests.
test "a reign that was saved long ago comes back with its heights, its map and its draft" {
  tab = open_blank_tab()
  tab.store(
    :local,
    "reign",
    `{"realm":"duchy","number":77,"trials":[{"tax":3,"festivals":10},{"tax":1,"festivals":4},`
      + `{"tax":12,"festivals":0}],"latest":{"tax":3,"festivals":10},"sketch":{"ideals":`
      + `[["duchess",{"tax":6,"festivals":7}]],"draft":[{"tax":2,"festivals":9}]},`
      + `"is_proclaimed":false}`,
  )
  tab.visit("/")
  expect text_of(tab, "#court, #trials-left") == "Duchy no. 77 | 41 trials left"
  expect text_of(tab, "#par, #counted, .report") == "3 used, par 30"
  expect tab.name_of(css("#hall")) == "The throne stands at notch 2 of 4."
  for (tax, festivals, height) in [(3, 10, 2), (1, 4, 1), (12, 0, 0)] {
    aim_at(tab, tax, festivals)
    expect text_of(tab, "#readout").ends_with("Height {height}.")
  }

  expect text_of(tab, ".whereabouts").starts_with("Not on your map | 30% tax, 7 days | Not on")
  tab.click("Decree")
  expect text_of(tab, ".draft span").starts_with("10% tax, 9 festival days | Not yet")
}

test "a tab that missed a new reign catches up, and doesn't bring its old one back" {
  tab = open_first_barony()
  tab.click(each("Try", "Map", "Decree"))
  save_elsewhere(tab, newer_reign, is_heard: false)
  pick(tab, 6, 6)
  expect text_of(tab, "#court, #trials-left") == "Empire no. 5 | 59 trials left"
  expect tab.stored(:local, "reign") == json.encode(newer_reign)
  pick(tab, 6, 6)
  expect text_of(tab, "#trials-left") == "58 trials left"
}

test "a tab that missed the proclamation can't proclaim again" {
  tab = open_first_barony()
  draft(tab, [(6, 8), (0, 0), (11, 7)])
  var lost = Saved { is_proclaimed: true }
  lost.sketch.draft = [at(0, 0), at(1, 0), at(2, 0)]
  save_elsewhere(tab, lost, is_heard: false)
  proclaim_anyway(tab)
  tab.reload()
  expect text_of(tab, "#crowns") == "0 of 3 crowns" and tab.stored(:local, "annals") is none
}

// The tests begin on 1 March 2027, whose number is 20270332.
test "a tab that missed the start of today's court carries on with it" {
  tab = open_first_barony()
  save_elsewhere(
    tab,
    Saved { realm: :kingdom, number: 20_270_332, trials: [at(1, 1)] },
    is_heard: false,
  )
  ask_for_todays(tab)
  expect text_of(tab, "#court, #trials-left") == "Kingdom no. 20270332 | 51 trials left"
}

test "a tab that missed a new reign doesn't throw it away from under an old verdict" {
  tab = open_first_barony()
  draft(tab, [(0, 0), (1, 0), (2, 0)])
  proclaim_anyway(tab)
  tab.reload()
  save_elsewhere(tab, newer_reign, is_heard: false)
  tab.click("Another barony")
  expect tab.stored(:local, "reign") == json.encode(newer_reign)
  expect text_of(tab, "#court, #trials-left") == "Empire no. 5 | 59 trials left"
  expect tab.is_visible("Another tab had changed the reign, so this one has caught up instead.")
}

test "the dialog of realms warns of a reign that its tab had missed, before abandoning it" {
  choice = each(css(".realm", showing: "Kingdom"), "Today’s kingdom")
  tab = open_first_barony()
  tab.click("New reign")
  save_elsewhere(tab, newer_reign, is_heard: false)
  tab.click(choice)
  expect tab.stored(:local, "reign") == json.encode(newer_reign)
  expect text_of(tab, ".caution") == "This abandons the reign that you’re in."
  tab.click(choice)
  expect text_of(tab, "#court").starts_with("Kingdom") and tab.count(css("dialog")) == 0
}

test "a reign that can't be saved goes on, and is saved once there's room" {
  tab = open_first_barony()
  has_saved_before = each(true, false)
  if has_saved_before { pick(tab, 1, 1) }
  tab.set_storage_full(true)
  ask_for_todays(tab)
  for tax in 0..3 { pick(tab, tax, 0) }
  expect text_of(tab, "#court, #trials-left") == "Kingdom no. 20270332 | 49 trials left"
  tab.set_storage_full(false)
  pick(tab, 3, 0)
  tab.reload()
  expect text_of(tab, "#court, #trials-left") == "Kingdom no. 20270332 | 48 trials left"
}
