import test_tabs { BrowserTab, css, wait }

import ./player {
  aim_at, draft, drag, map_first_barony, open_first_barony, pick, place, proclaim_anyway,
  sit_through_reading, text_of,
}
import ./ruler { color_on_chart, hex }

with test_tabs

test "the decrees are read one by one, and a perfect reign earns three crowns" {
  tab = open_first_barony()
  map_first_barony(tab)
  draft(tab, [(6, 8), (0, 0)])
  expect tab.is_disabled("Proclaim all three")
  pick(tab, 11, 7)
  tab.set_frame_rate(4)
  tab.click("Proclaim all three")

  for (words, notch) in [
    ("I pleases the Jester and the Duchess", 2),
    ("II pleases nobody", 0),
    ("III pleases the Bishop", 1),
  ] {
    expect text_of(tab, "#news") == "Decree {words}."
    expect tab.name_of(css("#hall")) == "The throne stands at notch {notch} of 3."
    expect tab.count(css("#verdict")) == 0
    wait(2200ms)
  }

  expect text_of(tab, "#news") == "The whole court is content. Long may you reign!"
  expect text_of(tab, "#verdict, #crowns") == "Your Majesty the Wise | 3 of 3 crowns"
  expect text_of(tab, ".earned")
    == "Everyone was pleased | Your map was true | 0 trials, with par at 24"
}

test "a wrong map can promise a win and still lose" {
  tab = open_first_barony()
  map_first_barony(tab)
  place(tab, "Bishop", 11, 9)
  draft(tab, [(6, 8), (0, 0), (11, 6)])
  tab.click("Proclaim all three")
  sit_through_reading(tab)
  expect text_of(tab, "#news") == "Nothing pleased the Bishop, so into the moat you go."
  expect text_of(tab, "#verdict, #crowns") == "Your Majesty the Damp | 0 of 3 crowns"
  expect tab.count(css(".earned")) == 0
}

test "the player is asked before a proclamation that their map expects to fail" {
  tab = open_first_barony()
  place(tab, "Jester", 4, 6)
  draft(tab, [(6, 8), (0, 0), (11, 7)])
  tab.click("Proclaim all three")
  expect tab.has_text(css("dialog"), "nothing here pleases the Duchess or the Bishop.")
  tab.click("Think again")
  proclaim_anyway(tab)
  sit_through_reading(tab)
  expect text_of(tab, "#verdict, #crowns") == "Your Majesty the Bold | 2 of 3 crowns"
}

test "the map can't be changed once the decrees are proclaimed" {
  tab = open_first_barony()
  map_first_barony(tab)
  draft(tab, [(6, 8), (0, 0), (11, 7)])
  tab.click("Proclaim all three")
  drag(tab, (4, 6), (2, 2))
  pick(tab, 6, 8)
  tab.press("enter")
  sit_through_reading(tab)
  drag(tab, (7, 10), (2, 2))
  expect text_of(tab, "#crowns") == "3 of 3 crowns"
}

test "the verdict shows the true circles, and what would have won" {
  tab = open_first_barony()
  place(tab, "Jester", 4, 6)
  place(tab, "Bishop", 9, 2)
  draft(tab, [(0, 0), (1, 0), (2, 0)])
  proclaim_anyway(tab)
  expect color_on_chart(tab, 11.0, 7.0) == "#a8936a"
  sit_through_reading(tab)

  expect color_on_chart(tab, 11.0, 7.0) == "#8a5be0"
  expect color_on_chart(tab, 9.0, 3.0) == "#a8936a"
  expect text_of(tab, ".whereabouts")
    == "Found at 20% tax, 6 days | Hid at 35% tax, 10 days | Hid at 55% tax, 10 days"
  expect color_on_chart(tab, 3.0, 4.0) == "#ffe14d" and color_on_chart(tab, 9.0, 12.0) == "#ffe14d"

  aim_at(tab, 8, 10)
  expect text_of(tab, "#readout") == "40% tax, 10 festival days. It pleases: Duchess, Bishop."
}

fn is_jester_masked(tab: BrowserTab) -> Bool {
  portrait = css(".roster li:first-child canvas")
  scale = tab.bounding_box(portrait).width / 72.0
  hex(tab.color_at(portrait, 47.0 * scale, 42.0 * scale)) == "#1c1730"
}

test "a courtier who approves of a trial stays masked until the proclamation" {
  tab = open_first_barony()
  pick(tab, 4, 6)
  expect is_jester_masked(tab)
  draft(tab, [(4, 6), (0, 0), (1, 0)])
  proclaim_anyway(tab)
  expect not is_jester_masked(tab)
}

test "a win that's over par is Patient with a true map, and Dry without one" {
  set_time_limit(120s)
  (is_mapped, heading, on_the_map) = each(
    (true, "Your Majesty the Patient | 2 of 3 crowns", "Your map was true"),
    (false, "Your Majesty the Dry | 1 of 3 crowns", "Your map was not true"),
  )

  tab = open_first_barony()
  tab.set_frame_rate(4)
  for i in 0..25 { pick(tab, i % 13, i / 13) }
  if is_mapped { map_first_barony(tab) }
  draft(tab, [(6, 8), (0, 0), (11, 7)])
  tab.click("Proclaim all three")
  if not is_mapped { tab.click("Proclaim") }
  sit_through_reading(tab)
  expect text_of(tab, "#verdict, #crowns") == heading
  expect text_of(tab, ".verdict li")
    == "Everyone was pleased | {on_the_map} | 25 trials, with par at 24"
}

test "a loss with a true map earns nothing, explains the stars and is shared as a crocodile" {
  tab = open_first_barony()
  pick(tab, 5, 5)
  map_first_barony(tab)
  draft(tab, [(4, 6), (7, 10), (0, 0)])
  proclaim_anyway(tab)
  expect text_of(tab, ".hush") == "Hear ye! The masks come off, and the decrees are read…"
  sit_through_reading(tab)
  expect text_of(tab, "#crowns") == "0 of 3 crowns"
  expect text_of(tab, ".verdict li")
    == "Someone was never pleased | Your map was true | 1 trial, with par at 24"

  tab.click("Share how it went")
  expect text_of(tab, "#readout")
    == "The solid circles are the truth, and any dashed ones are your guesses. "
      + "The stars would have pleased everyone."
  expect (tab.copied() else "").starts_with(
    "The Sinking Throne, Barony no. 1: 🐊 after 1 trial\nhttp"
  )
  expect tab.is_visible("Copied a link to this court.")
}
