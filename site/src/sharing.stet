// Links that give a friend the same court.
import browser
import router
import widgets/dialog
import widgets/toasts

import ./ceremony
import ./game
import ./rules/court { CourtNumber }
import ./rules/play { Play }
import ./rules/realm { Realm }
import ./succession
import ./wording { name_court, trials_and_audiences }

// The text says how the reign went, and nothing about where anyone was.
pub action copy_link() {
  skip if running

  page = "{window.location.origin}{window.location.pathname}"
  link = "{page}?realm={game.reign.realm.name}&court={game.reign.number}"
  if await Clipboard.write("The Sinking Throne, {game.court_name}{boast()}\n{link}") {
    toasts.show("Copied a link to this court.", kind: :success)
  } else {
    toasts.show("This browser wouldn’t copy it. The link is {link}", kind: :error, duration: 0s)
  }
}

fn boast() -> Text {
  verdict = ceremony.verdict else return ""
  prize = if verdict.is_won { "👑".repeat(verdict.crowns()) } else { "🐊" }
  ": {prize} after {trials_and_audiences(game.play)}"
}

// The link leaves the address once it's read, or a reload would drag the player back to its court.
pub fn take_link_from_address() -> (Realm, CourtNumber)? {
  realm_name = try router.query("realm")
  number_text = router.query("court") else ""
  router.replace("./")
  match (Realm.from_name(realm_name), CourtNumber.of(number_text.to_int() else 0)) {
    (some(realm), some(number)) => (realm, number)
    else => {
      toasts.show("That link doesn’t name a court.", kind: :error)
      none
    }
  }
}

// If another tab touches the reign before the answer, this starts over with it as it then stands.
pub fn follow_link(realm: Realm, number: CourtNumber) {
  loop {
    _ = succession.catch_up()
    if succession.is_sitting(realm, number) { return }
    losing = succession.snapshot()
    if losing.play.has_work_to_lose() and not await agrees_to_take(realm, number, losing.play) {
      return
    }

    if succession.is_untouched_since(losing) { return succession.begin_linked(realm, number) }
  }
}

fn agrees_to_take(realm: Realm, number: CourtNumber, losing: Play) -> Bool {
  claim if result { dialog.confirm returned true }

  await dialog.confirm(
    "Take the throne of {name_court(realm, number)}?",
    detail: "This abandons your reign in {name_court(losing.reign.realm, losing.reign.number)}.",
    accept: "Take it",
    decline: "Keep my reign",
  )
}
