import test_tabs { css, open_tab }

import ./player { draft, open_first_barony, pick, text_of }
import ./rules/pinned { pinned_courts }

with test_tabs

test "a copied link gives a friend the same court, with none of the moves" {
  tab = open_tab("/?realm=duchy&court=77")
  expect tab.address() == "/"
  pick(tab, 5, 5)
  tab.click("Share this court")
  (title, some(link)) = (tab.copied() else "").cut('\n') else panic("no link was copied")
  expect title == "The Sinking Throne, Duchy no. 77"
  expect link.starts_with("http") and link.ends_with("/?realm=duchy&court=77")

  friend = open_tab("/?realm=duchy&court=77", browser: "friend")
  expect text_of(friend, "#trials-left") == "44 trials left"
  pick(friend, 5, 5)
  expect text_of(friend, "#news") == text_of(tab, "#news")
}

test "a finished reign is shared with its crowns" {
  tab = open_first_barony()
  pick(tab, 5, 5)
  draft(tab, [(6, 8), (0, 0), (11, 7)])
  tab.click("Proclaim all three")
  tab.click("Proclaim")
  tab.reload()
  tab.click("Share how it went")
  expect (tab.copied() else "").starts_with(
    "The Sinking Throne, Barony no. 1: 👑👑 after 1 trial\n"
  )
}

test "a link asks before it replaces a reign" {
  tab = open_first_barony()
  pick(tab, 5, 5)
  tab.visit("/?realm=barony&court=1")
  expect text_of(tab, "#trials-left") == "35 trials left"

  tab.visit("/?realm=empire&court=5")
  tab.click("Keep my reign")
  expect text_of(tab, "#court, #trials-left") == "Barony no. 1 | 35 trials left"

  tab.visit("/?realm=empire&court=5")
  tab.click("Take it")
  expect text_of(tab, "#court, #trials-left") == "Empire no. 5 | 60 trials left"
}

test "a link and the dialog of realms both warn before a map or a draft is lost" {
  tab = open_first_barony()
  tab.click(each("Map", "Decree"))
  pick(tab, 5, 5)
  work = tab.stored(:local, "reign")

  tab.visit("/?realm=empire&court=5")
  expect tab.stored(:local, "reign") == work
  tab.click("Keep my reign")
  tab.click("New reign")
  expect text_of(tab, ".caution") == "This abandons the reign that you’re in."
}

test "a link that shares only its number or its realm with the court in play is another court" {
  (link, name) =
    each(("/?realm=duchy&court=1", "Duchy no. 1"), ("/?realm=barony&court=2", "Barony no. 2"))

  expect text_of(open_tab(link), "#court") == name
}

test "a broken link is reported, and changes nothing" {
  tab = open_tab(each("/?realm=moon&court=5", "/?realm=duchy&court=0", "/?realm=duchy"))
  expect tab.is_visible("That link doesn’t name a court.")
  expect text_of(tab, "#court") == "Barony no. 1"
}

// The rules' own tests run as native code, so this one pins the dealer that the browser runs.
test "an old link gives the court that it always did" {
  pinned = pinned_courts[each(0..4)]
  tab = open_tab("/?realm={pinned.realm.name}&court={pinned.number}")
  draft(tab, [(0, 0), (1, 0), (2, 0)])
  tab.click("Proclaim all three")
  tab.click("Proclaim")
  tab.reload()
  expect tab.texts(css(".whereabouts"))
    == pinned.ideals.map(ideal => "Hid at {ideal.describe_briefly()}")
}
