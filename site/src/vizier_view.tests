import test_tabs { BrowserTab, css, open_tab }

import ./player {
  aim_at, begin_new, choose, draft, map_first_barony, open_first_barony, open_saved, pick, place,
  press_along, proclaim_anyway, save_elsewhere, saved_in, text_of,
}
import ./ruler { color_on_chart, painted_doubts }
import ./rules/samples { at, grid_of, seventeen_doubts, thirty_six_trials, twenty_trials }
import ./rules/saved { Saved }

with test_tabs

const ask = "Ask the Vizier"
const full_price = "Counts as 1 trial toward par."

fn report_in(tab: BrowserTab) -> Text { text_of(tab, ".report p") }

fn tally_in(tab: BrowserTab) -> Text { text_of(tab, "#trials-left, #par, #counted") }

fn is_out_of_date(tab: BrowserTab) -> Bool {
  expect text_of(tab, "#report-age") is "His report" | "His report is out of date"
  text_of(tab, "#report-age") != "His report"
}

test "an audience counts once toward par, and its report goes out of date but stays" {
  tab = open_saved(Saved { trials: twenty_trials })
  expect text_of(tab, "#price") == full_price
    and tally_in(tab) == "16 trials left | 20 used, par 24"
  said = "The Jester could be at 20% tax, 6 days. | 17 dots are in doubt."
  for news in ["bows, and gives his report.", "has nothing to add, so that was free."] {
    tab.click(ask)
    expect text_of(tab, "#news") == "The Vizier {news}"
    expect report_in(tab) == said and not is_out_of_date(tab)
    expect tally_in(tab) == "16 trials left | 21 counted, par 24 | 20 trials and 1 audience"
    expect text_of(tab, "#price") == "Free until something changes."
  }

  expect tab.count(css(".seals .spent")) == 20 and tab.count(css(".within-par:not(.spent)")) == 3

  pick(tab, 7, 7)
  tab.reload()
  expect report_in(tab) == said and is_out_of_date(tab) and text_of(tab, "#price") == full_price
  expect tally_in(tab) == "15 trials left | 22 counted, par 24 | 21 trials and 1 audience"
}

test "each dot in doubt is marked until it's tried, through a reload, in every tab and on a phone" {
  set_time_limit(120s)
  (tab, phone) = (open_saved(Saved { trials: twenty_trials }), open_tab("/"))
  phone.resize(340, 700, pixel_ratio: 2.0)
  expect painted_doubts(tab).is_empty()
  tab.click(ask)
  for shown in [tab, phone] { expect painted_doubts(shown) == seventeen_doubts }
  aim_at(tab, 7, 7)
  expect text_of(tab, "#readout") == "35% tax, 7 festival days. Marked as in doubt."
  aim_at(tab, 7, 6)
  expect text_of(tab, "#readout") == "35% tax, 6 festival days."

  pick(tab, 7, 7)
  expect text_of(tab, "#readout") == "35% tax, 7 festival days. Height 2."
  tab.reload()
  for shown in [tab, phone] {
    expect painted_doubts(shown) == seventeen_doubts.filter(dot => dot != at(7, 7))
  }
}

test "a mark shows on a portrait or a shield, and a press on it means what it did" {
  tab = open_saved(Saved { trials: twenty_trials })
  tab.click(ask)
  place(tab, "Jester", 7, 7)
  place(tab, "Duchess", 8, 9)
  draft(tab, [(8, 9), (11, 6)])
  expect painted_doubts(tab) == seventeen_doubts

  press_along(tab, [(11.3, 5.7)])
  expect text_of(tab, "#news") == "You strike out the decree of 55% tax, 6 festival days."
  press_along(tab, [(7.3, 6.7), (2.0, 3.0)])
  expect text_of(tab, ".whereabouts").starts_with("10% tax, 3 days |")
}

test "a marked dot keeps its ring, and its slice of each circle that it's in" {
  tab = open_saved(Saved { trials: twenty_trials })
  tab.click(ask)
  place(tab, "Duchess", 7, 10)
  choose(tab, "Bishop")
  expect color_on_chart(tab, 8.33, 9.0) == "#dc4d9b" and color_on_chart(tab, 8.48, 9.0) == "#8a5be0"
}

test "he can't be asked before a trial, and moves nobody" {
  tab = open_first_barony()
  expect tab.is_disabled(ask)
  tab.press("v")
  expect text_of(tab, "#news") == "The Vizier needs a trial to reason from."
  expect report_in(tab) == "" and tally_in(tab) == "36 trials left | 0 used, par 24"

  pick(tab, 10, 2)
  place(tab, "Jester", 10, 2)
  before = saved_in(tab)
  tab.click(ask)
  expect report_in(tab)
    .starts_with("The Jester could be at 30% tax, 1 day, but not where you drew. |")
  expect text_of(tab, ".whereabouts").starts_with("50% tax, 2 days |")
  expect Saved { ..saved_in(tab), counsel: before.counsel } == before
}

test "he lets those above stand, and says that his answer depends on them" {
  tab = open_saved(Saved { trials: grid_of([5, 20, 35, 50], [3, 6, 9, 12]) })
  place(tab, "Jester", 7, 9)
  place(tab, "Duchess", 7, 10)
  tab.click(ask)
  expect report_in(tab)
    == "The Duchess could be at 15% tax, 6 days, but not where you drew, if the Jester stays put."
      + " | 53 dots are in doubt."
  expect painted_doubts(tab).size == 53
}

test "he says whom three decrees may leave out, or that they're safe" {
  tab = open_saved(Saved { trials: twenty_trials })
  map_first_barony(tab)
  draft(tab, [(4, 6), (7, 7), (11, 10)])
  tab.click(ask)
  expect report_in(tab)
    == "Your map fits the trials. | 17 dots are in doubt. | Your decrees may leave out the Duchess."

  draft(tab, [(7, 7), (7, 8)])
  expect is_out_of_date(tab)
  tab.click(ask)
  expect report_in(tab)
    == "Your map fits the trials. | 17 dots are in doubt. | Your decrees are safe."
  expect text_of(tab, "#par") == "22 counted, par 24"
}

test "audiences count in the verdict, the shared result and the record" {
  set_time_limit(120s)
  (asks_again, crowns, spent) =
    each((false, 3, "22 trials and 2 audiences"), (true, 2, "22 trials and 3 audiences"))
  tab = open_saved(Saved { trials: twenty_trials })
  tab.click(ask)
  for (tax, festivals) in [(7, 7), (11, 6)] { pick(tab, tax, festivals) }
  map_first_barony(tab)
  tab.click(ask)
  expect report_in(tab) == "Your map is true. | No dot is in doubt."

  draft(tab, [(4, 6), (7, 8), (11, 10)])
  if asks_again { tab.click(ask) }
  tab.click("Proclaim all three")
  tab.reload()
  expect text_of(tab, "#crowns") == "{crowns} of 3 crowns"
  expect text_of(tab, ".verdict li").ends_with("| {spent}, with par at 24")
  tab.click("Share how it went")
  expect (tab.copied() else "").contains(": {"👑".repeat(crowns)} after {spent}\n")
  tab.click("New reign")
  expect tab.name_of(css(".realm:first-child .best")) == "Best: {crowns} of 3 crowns"
}

test "he reckons an empire, and leaves at the proclamation" {
  set_time_limit(120s)
  tab = open_saved(Saved { realm: :empire, number: 4242, trials: thirty_six_trials })
  tab.click(ask)
  expect report_in(tab) == "The Jester could be at 30% tax, 9 days. | 66 dots are in doubt."
  expect painted_doubts(tab).size == 66
  draft(tab, [(0, 0), (6, 6), (12, 3)])
  proclaim_anyway(tab)
  (proclaimed, news) = (saved_in(tab), text_of(tab, "#news"))
  tab.press("v")
  expect report_in(tab) == "" and not tab.is_visible(ask) and painted_doubts(tab).is_empty()
  expect saved_in(tab) == proclaimed and text_of(tab, "#news") == news
}

test "V asks him once the trials are spent, and a second tab shares the audience" {
  set_time_limit(120s)
  tab = open_saved(Saved { trials: thirty_six_trials })
  watching = open_tab("/")
  place(tab, "Jester", 0, 6)
  tab.press("v")
  for shown in [tab, watching, open_tab("/")] {
    expect report_in(shown).starts_with("The Jester could be at 20% tax, 6 days,")
    expect report_in(shown) == report_in(tab) and not is_out_of_date(shown)
    shown.click(ask)
    expect tally_in(shown) == "0 trials left | 37 counted, par 24 | 36 trials and 1 audience"
  }
}

// These twelve trials are bunched in one part of an empire.
test "when he can't tell, he charges nothing and leaves the last report" {
  set_time_limit(120s)
  bunched = grid_of([10, 20, 30, 40], [2, 4, 6])
  tab = open_saved(Saved { realm: :empire, number: 97, trials: bunched[..1] })
  tab.click(ask)
  said = report_in(tab)
  for decree in bunched[1..] { pick(tab, decree.tax, decree.festivals) }
  before = saved_in(tab)
  for _ in 0..2 {
    tab.click(ask)
    expect text_of(tab, "#news").starts_with("The Vizier can’t tell yet")
    expect text_of(tab, "#price") == "He can’t tell yet. No charge."
    expect saved_in(tab) == before and report_in(tab) == said and is_out_of_date(tab)
  }

  for (tax, festivals) in [(2, 10), (6, 10), (10, 10), (11, 4)] { pick(tab, tax, festivals) }
  expect text_of(tab, "#price") == full_price
  tab.click(ask)
  expect text_of(tab, "#counted") == "16 trials and 2 audiences" and not is_out_of_date(tab)
}

test "a tab that missed an audience catches up, and neither pays for it again nor loses it" {
  tab = open_saved(Saved { trials: twenty_trials })
  var elsewhere = saved_in(tab).restore()
  _ = elsewhere.consult()
  save_elsewhere(tab, Saved.of(elsewhere), is_heard: false)
  if each(true, false) { tab.click(ask) } else { pick(tab, 0, 0) }
  expect text_of(tab, "#counted") == "20 trials and 1 audience" and not is_out_of_date(tab)
}

test "a new reign begins with no report and no audiences" {
  tab = open_saved(Saved { trials: twenty_trials })
  tab.click(ask)
  begin_new(tab, :barony)
  expect report_in(tab) == "" and tally_in(tab) == "36 trials left | 0 used, par 24"
}

test "the rules explain him and list his key, which doesn't reach through them" {
  tab = open_saved(Saved { trials: twenty_trials })
  tab.click("How to rule")
  tab.click("Keyboard")
  expect tab.has_text(css("dialog"), "Each audience counts as one trial toward par")
  expect tab.has_text(css("dialog dl"), ask)
  tab.press("v")
  expect saved_in(tab).counsel.audiences == 0
}

test "a report can be folded away, and the next one unfolds" {
  tab = open_saved(Saved { trials: twenty_trials })
  tab.click(ask)
  tab.click("His report")
  pick(tab, 0, 0)
  expect not tab.is_visible("17 dots are in doubt.") and is_out_of_date(tab)
  tab.click(ask)
  expect tab.is_visible("17 dots are in doubt.")
}
