// The courts that the page picks, as they're revealed to the player.
import test_tabs { BrowserTab, css, open_tab }

import ./player { open_first_barony, pick, place, proclaim_blindly, revealed_ideals, text_of }
import ./rules/realm { Realm }
import ./rules/samples { is_crowded }

with test_tabs

fn begin_new(tab: BrowserTab, realm: Realm) {
  tab.click("New reign")
  tab.click(css(".realm", showing: realm.title))
}

fn expect_elbow_room(tab: BrowserTab, realm: Realm) {
  proclaim_blindly(tab)
  ideals = revealed_ideals(tab)
  expect ideals.size == realm.seats and not is_crowded(ideals)
}

test "no new reign has two courtiers on neighboring dots" {
  set_time_limit(240s)
  realm = each(Realm.barony, Realm.duchy, Realm.kingdom, Realm.empire)
  tab = open_first_barony()
  for _ in 0..20 {
    begin_new(tab, realm)
    expect_elbow_room(tab, realm)
  }
}

test "another empire has elbow room, and isn't the one before it" {
  set_time_limit(240s)
  tab = open_tab("/?realm=empire&court=3")
  proclaim_blindly(tab)
  for _ in 0..20 {
    before = text_of(tab, "#court")
    tab.click("Another empire")
    expect text_of(tab, "#court") != before
    expect_elbow_room(tab, :empire)
  }
}

test "a court that was picked at random can be shared" {
  tab = open_first_barony()
  begin_new(tab, :empire)
  tab.click("Share this court")
  (_, some(query)) = (tab.copied() else "").cut('?') else panic("no link was copied")
  friend = open_tab("/?{query}", browser: "friend")
  for player in [tab, friend] { pick(player, 6, 6) }
  expect text_of(tab, "#court").starts_with("Empire no. ")
  expect text_of(friend, "#court, #news") == text_of(tab, "#court, #news")
  for player in [tab, friend] { proclaim_blindly(player) }
  expect revealed_ideals(friend) == revealed_ideals(tab)
}

test "the Vizier may still name a neighboring dot, and a circle can be drawn there" {
  tab = open_first_barony()
  expect text_of(tab, "#court") == "Barony no. 1"
  pick(tab, 3, 4)
  place(tab, "Jester", 5, 5)
  tab.click("Ask the Vizier")
  expect text_of(tab, ".report p").starts_with("The Duchess could be at 30% tax, 6 days,")
  place(tab, "Duchess", 6, 6)
  expect text_of(tab, ".whereabouts") == "25% tax, 5 days | 30% tax, 6 days | Not on your map"
}
