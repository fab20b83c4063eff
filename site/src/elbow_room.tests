// The courts that the page picks, as they're revealed to the player.
import clock { FakeClock }
import test_tabs { BrowserTab, open_tab, wait }

import ./player {
  ask_for_todays, begin_new, open_first_barony, pick, place, proclaim_blindly, revealed_ideals,
  text_of,
}
import ./rules/realm { Realm }
import ./rules/samples { is_crowded }

with test_tabs

fn expect_elbow_room(tab: BrowserTab, realm: Realm) {
  proclaim_blindly(tab)
  ideals = revealed_ideals(tab)
  expect ideals.size == realm.seats and not is_crowded(ideals)
}

test "no new reign has two courtiers on neighboring dots" {
  set_time_limit(240s)
  realm = each(Realm.barony, Realm.duchy, Realm.kingdom, Realm.empire)
  tab = open_first_barony()
  for _ in 0..20 {
    begin_new(tab, realm)
    expect_elbow_room(tab, realm)
  }
}

test "another empire has elbow room, and isn't the one before it" {
  set_time_limit(240s)
  tab = open_tab("/?realm=empire&court=3")
  proclaim_blindly(tab)
  for _ in 0..20 {
    before = text_of(tab, "#court")
    tab.click("Another empire")
    expect text_of(tab, "#court") != before
    expect_elbow_room(tab, :empire)
  }
}

// This is 09:00 UTC on 12 January 2027.
const january_12 = 1_799_744_400_000

test "two browsers get the same kingdom today, and asking again carries on with it" {
  with Clock = FakeClock { ms: january_12 } {
    (tab, friend) = (open_tab("/"), open_tab("/?realm=empire&court=3", browser: "friend"))
    for player in [tab, friend] { ask_for_todays(player) }
    pick(tab, 6, 6)
    ask_for_todays(tab)
    expect text_of(tab, "#court, #trials-left") == "Kingdom no. 20270174 | 51 trials left"
    expect text_of(friend, "#court, #trials-left") == "Kingdom no. 20270174 | 52 trials left"
    for player in [tab, friend] { expect_elbow_room(player, :kingdom) }
    expect revealed_ideals(friend) == revealed_ideals(tab)
  }
}

test "each day to the end of January has its own kingdom, with elbow room" {
  set_time_limit(240s)
  with Clock = FakeClock { ms: january_12 } {
    var names = List<Text>()
    for _ in 12..=31 {
      tab = open_tab("/")
      ask_for_todays(tab)
      names.push(text_of(tab, "#court"))
      expect_elbow_room(tab, :kingdom)
      tab.close()
      wait(24h)
    }

    expect Set.of(names).size == 20 and names.last() == "Kingdom no. 20270162"
  }
}

test "a court that was picked at random can be shared" {
  tab = open_first_barony()
  begin_new(tab, :empire)
  tab.click("Share this court")
  (_, some(query)) = (tab.copied() else "").cut('?') else panic("no link was copied")
  friend = open_tab("/?{query}", browser: "friend")
  for player in [tab, friend] { pick(player, 6, 6) }
  expect text_of(tab, "#court").starts_with("Empire no. ")
  expect text_of(friend, "#court, #news") == text_of(tab, "#court, #news")
  for player in [tab, friend] { proclaim_blindly(player) }
  expect revealed_ideals(friend) == revealed_ideals(tab)
}

test "the Vizier may still name a neighboring dot, and a circle can be drawn there" {
  tab = open_first_barony()
  expect text_of(tab, "#court") == "Barony no. 1"
  pick(tab, 3, 4)
  place(tab, "Jester", 5, 5)
  tab.click("Ask the Vizier")
  expect text_of(tab, ".report p").starts_with("The Duchess could be at 30% tax, 6 days,")
  place(tab, "Duchess", 6, 6)
  expect text_of(tab, ".whereabouts") == "25% tax, 5 days | 30% tax, 6 days | Not on your map"
}
