import test_tabs { BrowserTab, css, open_blank_tab, open_tab }

import ./player {
  ask_for_todays, begin_new, draft, map_first_barony, open_first_barony, pick, place,
  proclaim_anyway, sit_through_reading, text_of,
}

with test_tabs

fn win_first_barony(tab: BrowserTab) {
  map_first_barony(tab)
  draft(tab, [(6, 8), (0, 0), (11, 7)])
  tab.click("Proclaim all three")
}

test "a new reign starts clean, after a warning that the old one is lost" {
  tab = open_first_barony()
  tab.click("New reign")
  expect tab.count(css(".caution")) == 0
  tab.click("Cancel")
  pick(tab, 8, 10)
  place(tab, "Bishop", 3, 3)

  tab.click("New reign")
  expect text_of(tab, ".caution") == "This abandons the reign that you’re in."
  tab.click(css(".realm", showing: "Empire"))
  expect text_of(tab, "#trials-left") == "60 trials left"
  expect tab.texts(css(".whereabouts")) == List.filled(6, "Not on your map")
  expect tab.name_of(css("#hall")) == "The throne stands at notch 0 of 6."
  expect text_of(tab, "[role=tab][aria-selected=true]") == "Try"

  court = text_of(tab, "#court")
  tab.reload()
  expect court.starts_with("Empire no. ") and text_of(tab, "#court") == court
}

test "a win is written down once, and leads to the next realm" {
  tab = open_first_barony()
  win_first_barony(tab)
  tab.reload()
  tab.reload()
  tab.click("On to the duchy")
  expect text_of(tab, ".roster b") == "Jester | Duchess | Bishop | Treasurer"
  tab.click("New reign")
  expect text_of(tab, ".record") == "Won 1 of 1 | Not yet ruled | Not yet ruled | Not yet ruled"
  expect tab.count(css(".best .earned")) == 3
}

test "an empire's sixth courtier has a key, and its winner is offered no larger realm" {
  tab = open_tab("/?realm=empire&court=4242")
  tab.press("6")
  expect text_of(tab, ".chosen b") == "General"
  draft(tab, [(10, 10), (5, 7), (9, 1)])
  proclaim_anyway(tab)
  sit_through_reading(tab)
  expect text_of(tab, "#verdict, #crowns") == "Your Majesty the Bold | 2 of 3 crowns"
  expect text_of(tab, ".what-next button") == "Another empire | Share how it went"
}

test "a loss is written down too, and leads to another try" {
  tab = open_first_barony()
  draft(tab, [(0, 0), (1, 0), (2, 0)])
  proclaim_anyway(tab)
  tab.reload()
  expect not tab.is_visible("On to the duchy")
  tab.click("Another barony")
  expect text_of(tab, "#court") != "Barony no. 1"
  tab.click("New reign")
  expect text_of(tab, ".record").starts_with("Won 0 of 1 |")
}

test "a reign is written down under its own realm" {
  tab = open_tab("/?realm=kingdom&court=1")
  draft(tab, [(0, 0), (1, 0), (2, 0)])
  proclaim_anyway(tab)
  tab.click("New reign")
  expect text_of(tab, ".record") == "Not yet ruled | Not yet ruled | Won 0 of 1 | Not yet ruled"
}

test "a new reign that interrupts the reading hears no more of it" {
  tab = open_first_barony()
  win_first_barony(tab)
  begin_new(tab, :duchy)
  sit_through_reading(tab)
  expect text_of(tab, "#news") == "Pick a point on the chart, and watch your throne."
}

test "today's court goes by the local date, and asking again carries on with it" {
  tab = open_blank_tab()

  // It's 09:00 UTC on March 1, which is still the day before in Honolulu.
  tab.set_time_zone("Pacific/Honolulu")
  tab.visit("/")
  for tax in 0..2 {
    ask_for_todays(tab)
    expect text_of(tab, "#court") == "Kingdom no. 20270228"
    pick(tab, tax, 0)
  }

  expect text_of(tab, "#trials-left") == "50 trials left"
}
