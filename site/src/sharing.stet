// Links that give a friend the same court.
import browser
import router
import widgets/dialog
import widgets/toasts

import ./ceremony
import ./game
import ./rules/court { CourtNumber }
import ./rules/play { Play }
import ./rules/realm { Realm }
import ./succession
import ./wording { trials_and_audiences }

// The text says how the reign went, and nothing about where anyone was.
pub action copy_link() {
  skip if running

  page = "{window.location.origin}{window.location.pathname}"
  link = "{page}?realm={game.reign.realm.name}&court={game.reign.number}"
  if await Clipboard.write("The Sinking Throne, {game.court_name}{boast()}\n{link}") {
    toasts.show("Copied a link to this court.", kind: :success)
  } else {
    toasts.show("This browser wouldn’t copy it. The link is {link}", kind: :error, duration: 0s)
  }
}

fn boast() -> Text {
  verdict = ceremony.verdict else return ""
  prize = if verdict.is_won { "👑".repeat(verdict.crowns()) } else { "🐊" }
  ": {prize} after {trials_and_audiences(game.play)}"
}

// The link leaves the address once it's read, or a reload would drag the player back to its court.
pub fn follow_link() {
  realm_name = router.query("realm") else return
  number_text = router.query("court") else ""
  router.replace("./")
  (some(realm), some(number)) = (
    Realm.from_name(realm_name),
    CourtNumber.of(number_text.to_int() else 0),
  ) else return toasts.show("That link doesn’t name a court.", kind: :error)

  // An answer is about the reign as it stood at the question. If another tab has moved since, even
  // by moves that undo each other, this starts over with the reign as it now stands.
  loop {
    _ = succession.catch_up()
    if succession.is_sitting(realm, number) { return }
    losing = copy game.play
    resumed_before = copy succession.times_resumed
    if losing.has_work_to_lose() and not await agrees_to_take(realm, number, losing) { return }
    has_moved = game.play != losing or succession.times_resumed != resumed_before
    if not has_moved and succession.begin_linked(realm, number) { return }
  }
}

fn agrees_to_take(realm: Realm, number: CourtNumber, losing: Play) -> Bool {
  claim if result { dialog.confirm returned true }

  await dialog.confirm(
    "Take the throne of {realm.title} no. {number}?",
    detail: "This abandons your reign in {losing.reign.realm.title} no. {losing.reign.number}.",
    accept: "Take it",
    decline: "Keep my reign",
  )
}
