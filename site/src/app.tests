import test_tabs { css }

import ./player { draft, open_first_barony, pick, place, sit_through_reading, text_of }

with test_tabs

test "the first screen says what to do" {
  tab = open_first_barony()
  expect text_of(tab, "#news") == "Pick a point on the chart, and watch your throne."
  expect text_of(tab, "#trials-left") == "36 trials left"
  expect text_of(tab, ".roster b") == "Jester | Duchess | Bishop"
  expect text_of(tab, ".roster .radius") == "radius 4 | radius 3½ | radius 3"
}

test "the short reign in README.md goes as it's shown" {
  set_time_limit(120s)
  tab = open_first_barony()
  for (tax, festivals, news) in [
    (10, 2, "50% tax, 2 festival days: nobody approves, and your feet are wet."),
    (4, 10, "20% tax, 10 festival days: the throne stands 2 notches high."),
    (12, 8, "60% tax, 8 festival days: the throne stands 1 notch high."),
  ] {
    pick(tab, tax, festivals)
    expect text_of(tab, "#news") == news
  }

  place(tab, "Jester", 3, 8)
  place(tab, "Duchess", 5, 10)
  place(tab, "Bishop", 11, 8)
  expect text_of(tab, ".evidence li").starts_with("3 explained by your map |")

  draft(tab, [(4, 10), (12, 8), (0, 0)])
  expect text_of(tab, "#forecast") == "If your map is right, everyone is pleased."
  tab.click("Ask the Vizier")
  expect text_of(tab, ".report p")
    == "Your map fits the trials. | 129 dots are in doubt. | Your decrees are safe."

  tab.click("Proclaim all three")
  sit_through_reading(tab)
  expect text_of(tab, "#verdict, #crowns") == "Your Majesty the Bold | 2 of 3 crowns"
  expect text_of(tab, ".verdict li")
    == "Everyone was pleased | Your map was not true | 3 trials and 1 audience, with par at 24"
}

test "the rules open and close, and shortcuts don't reach through them" {
  tab = open_first_barony()
  tab.click("How to rule")
  expect tab.has_text(css("dialog"), "edge included")
  tab.press("d")
  tab.click("To the throne")
  expect tab.count(css("dialog")) == 0 and text_of(tab, "[role=tab][aria-selected=true]") == "Try"
}

test "a reign can be played by the keyboard alone" {
  tab = open_first_barony()
  for key in ["t", "enter", "enter", "2", "up", "enter", "4"] { tab.press(key) }
  expect text_of(tab, "#trials-left") == "35 trials left"
  expect text_of(tab, ".whereabouts") == "Not on your map | 30% tax, 7 days | Not on your map"
  expect text_of(tab, ".chosen b") == "Duchess"

  for key in ["d", "enter", "right", "enter", "right", "up", "up", "up", "enter"] { tab.press(key) }
  tab.press_in("Proclaim all three", "enter")
  tab.press_in("Proclaim", "enter")
  sit_through_reading(tab)
  expect text_of(tab, "#crowns") == "2 of 3 crowns" and tab.is_focused(css("#verdict"))
}

test "the sound stays off once it's muted" {
  tab = open_first_barony()
  tab.click("Mute")
  tab.reload()
  tab.click("Unmute")
  expect tab.is_visible("Mute")
}

test "random play never breaks the page" {
  set_time_limit(120s)
  tab = open_first_barony()
  tab.set_frame_rate(4)
  tab.run_random_steps(60)
  expect tab.count(css("#chart")) == 1
}
