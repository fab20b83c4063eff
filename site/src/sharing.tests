import test_tabs { BrowserTab, css, open_tab }

import ./player { draft, open_first_barony, pick, text_of }
import ./rules/pinned { pinned_courts }

with test_tabs

test "a copied link gives a friend the same court, with none of the moves" {
  tab = open_tab("/?realm=duchy&court=77")
  expect tab.address() == "/"
  pick(tab, 5, 5)
  tab.click("Share this court")
  (title, some(link)) = (tab.copied() else "").cut('\n') else panic("no link was copied")
  expect title == "The Sinking Throne, Duchy no. 77"
  expect link.starts_with("http") and link.ends_with("/?realm=duchy&court=77")

  friend = open_tab("/?realm=duchy&court=77", browser: "friend")
  expect text_of(friend, "#trials-left") == "44 trials left"
  pick(friend, 5, 5)
  expect text_of(friend, "#news") == text_of(tab, "#news")
}

test "a finished reign is shared with its crowns" {
  tab = open_first_barony()
  pick(tab, 5, 5)
  draft(tab, [(6, 8), (0, 0), (11, 7)])
  tab.click("Proclaim all three")
  tab.click("Proclaim")
  tab.reload()
  tab.click("Share how it went")
  expect (tab.copied() else "").starts_with(
    "The Sinking Throne, Barony no. 1: 👑👑 after 1 trial\n"
  )
}

test "a link asks before it replaces a reign" {
  tab = open_first_barony()
  pick(tab, 5, 5)
  tab.visit("/?realm=barony&court=1")
  expect text_of(tab, "#trials-left") == "35 trials left"

  tab.visit("/?realm=empire&court=5")
  tab.click("Keep my reign")
  expect text_of(tab, "#court, #trials-left") == "Barony no. 1 | 35 trials left"

  tab.visit("/?realm=empire&court=5")
  tab.click("Take it")
  expect text_of(tab, "#court, #trials-left") == "Empire no. 5 | 60 trials left"
}

test "a link and the dialog of realms both warn before a map or a draft is lost" {
  tab = open_first_barony()
  tab.click(each("Map", "Decree"))
  pick(tab, 5, 5)
  work = tab.stored(:local, "reign")

  tab.visit("/?realm=empire&court=5")
  expect tab.stored(:local, "reign") == work
  tab.click("Keep my reign")
  tab.click("New reign")
  expect text_of(tab, ".caution") == "This abandons the reign that you’re in."
}

test "a link that shares only its number or its realm with the court in play is another court" {
  (link, name) =
    each(("/?realm=duchy&court=1", "Duchy no. 1"), ("/?realm=barony&court=2", "Barony no. 2"))

  expect text_of(open_tab(link), "#court") == name
}

test "a broken link is reported, and changes nothing" {
  tab = open_tab(each("/?realm=moon&court=5", "/?realm=duchy&court=0", "/?realm=duchy"))
  expect tab.is_visible("That link doesn’t name a court.")
  expect text_of(tab, "#court") == "Barony no. 1"
}

// The rules' own tests run as native code, so this one pins the dealer that the browser runs.
test "an old link gives the court that it always did" {
  pinned = pinned_courts[each(0..4)]
  tab = open_tab("/?realm={pinned.realm.name}&court={pinned.number}")
  draft(tab, [(0, 0), (1, 0), (2, 0)])
  tab.click("Proclaim all three")
  tab.click("Proclaim")
  tab.reload()
  expect tab.texts(css(".whereabouts"))
    == pinned.ideals.map(ideal => "Hid at {ideal.describe_briefly()}")
}

const link_to_duchy = "/?realm=duchy&court=77"

fn question_in(tab: BrowserTab) -> Text { text_of(tab, "dialog p") }

// The first tab has made a trial, and the second is asking whether to abandon it.
fn open_with_a_question() -> (BrowserTab, BrowserTab) {
  first = open_first_barony()
  pick(first, 5, 5)
  second = open_tab(link_to_duchy)
  for tab in [first, second] { tab.set_frame_rate(4) }
  (first, second)
}

fn begin_an_empire(tab: BrowserTab) {
  tab.click("New reign")
  tab.click(css(".realm", showing: "Empire"))
}

test "a link's question names the reign that would be lost" {
  (_, second) = open_with_a_question()
  expect question_in(second) == "This abandons your reign in Barony no. 1."
}

test "a link asks again about an empire that was begun while its question was open" {
  set_time_limit(120s)
  answer = each("Keep my reign", "Take it")
  (first, second) = open_with_a_question()
  begin_an_empire(first)
  pick(first, 6, 6)
  empire = text_of(first, "#court")
  second.click("Take it")
  expect text_of(first, "#court") == empire and empire.starts_with("Empire no. ")
  expect question_in(second) == "This abandons your reign in {empire}."

  second.click(answer)
  kept = if answer == "Take it" {
    "Duchy no. 77 | 44 trials left"
  } else {
    "{empire} | 59 trials left"
  }

  for tab in [first, second] {
    expect text_of(tab, "#court, #trials-left, dialog") == kept
    tab.reload()
    expect text_of(tab, "#court, #trials-left, dialog") == kept
  }
}

test "a link asks again after a trial that was made while its question was open" {
  set_time_limit(120s)
  (first, second) = open_with_a_question()
  pick(first, 6, 6)
  second.click("Take it")
  expect text_of(first, "#court, #trials-left") == "Barony no. 1 | 34 trials left"
  expect question_in(second) == "This abandons your reign in Barony no. 1."
}

test "a link asks only once if the other tab did nothing, or has no work to lose" {
  set_time_limit(120s)
  (first, second) = open_with_a_question()
  if each(false, true) { begin_an_empire(first) }
  second.click("Take it")
  for tab in [first, second] {
    expect text_of(tab, "#court, #trials-left, dialog") == "Duchy no. 77 | 44 trials left"
  }
}
