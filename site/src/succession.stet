// Keeps the reign between visits, and puts one reign in the place of another.
import storage
import time
import widgets/toasts

import ./ceremony
import ./controls
import ./game
import ./rules/annals { Annals }
import ./rules/choosing { daily_number, draw_count, is_roomy, random_number }
import ./rules/court { CourtNumber, deal }
import ./rules/play { Play }
import ./rules/realm { Realm }
import ./rules/saved { Saved }
import ./rules/verdict { judge }

// Whether this tab was up to date with the save.
pub type Freshness = current | overtaken

// The reign as it was when the player was asked a question. Another tab may move meanwhile.
pub type Snapshot { pub readonly play: Play, times_resumed: Int }

// Every tab shows the same reign, so that none can overwrite another's moves.
live saved = storage.slot("reign", Saved {}, on.outside_change: resume())

pub live annals = storage.slot("annals", Annals {})

// This goes up whenever the reign is taken afresh from the save, as it is after another tab's move.
var times_resumed = 0

// So no move is left unsaved, and nothing puts another reign in play by some other way.
tested claim game.play == saved_play()

pub fn saved_play() -> Play { @saved.value.restore() }

pub fn save() { @saved.set(Saved.of(game.play)) }

fn save_new(realm: Realm, number: CourtNumber) { @saved.set(Saved { realm, number }) }

// A tab that was frozen may not have heard of another's moves, and would save its old reign over
// them. So each move begins with this, and is dropped if it was made on a reign that's gone.
pub fn catch_up() -> Freshness {
  heard = copy @saved.value
  @saved.read_again()
  if @saved.value == heard { return :current }
  resume()
  toasts.show("Another tab had changed the reign, so this one has caught up instead.")
  :overtaken
}

pub fn snapshot() -> Snapshot { Snapshot { play: game.play, times_resumed: @times_resumed } }

// This is enough for a move, such as a proclamation. Its question was about the reign as it stands,
// so moves that undo each other leave the answer good. The move itself then catches up.
pub fn stands_as(earlier: Snapshot) -> Bool { game.play == earlier.play }

// Throwing a reign away takes more. Even moves that undo each other show that it's being played in
// another tab, and the player didn't agree to cut that short.
pub fn is_untouched_since(earlier: Snapshot) -> Bool {
  claim if result { game.play == earlier.play }

  catch_up() == :current and @times_resumed == earlier.times_resumed and stands_as(earlier)
}

pub fn write_in_annals() {
  verdict = judge(game.play) else panic("the reign has just been proclaimed")
  realm = game.reign.realm
  @annals.change(it => it.add(realm, verdict.crowns()))
}

pub fn begin_at_random(realm: Realm) -> Bool {
  begin_picked(realm, random_number(realm, game.reign.number, Random.below(draw_count)))
}

// Everyone gets the same court on the same date.
pub fn begin_todays() -> Bool {
  today = time.date(Clock.now() + 1m * Window.utc_offset_minutes())
  begin_picked(:kingdom, daily_number(today))
}

// To ask for the court that's already sitting is to carry on with it. This returns false if the tab
// had to catch up instead, since the player hasn't been warned of the reign that they'd now lose.
fn begin_picked(realm: Realm, number: CourtNumber) -> Bool {
  // No court that the game picks has neighbors. Only a link can begin a reign in a crowded one.
  proved require is_roomy(deal(realm, number).circles)

  freshness = catch_up()
  if is_sitting(realm, number) { return true }
  if freshness == :overtaken { return false }
  begin(realm, number)
  true
}

// This has a name of its own so that app.stet can claim when it's called.
pub fn begin_linked(realm: Realm, number: CourtNumber) { begin(realm, number) }

fn begin(realm: Realm, number: CourtNumber) {
  save_new(realm, number)
  resume()
}

pub fn is_sitting(realm: Realm, number: CourtNumber) -> Bool {
  game.reign.realm == realm and game.reign.number == number
}

pub fn resume() {
  @times_resumed += 1
  ceremony.stop()
  controls.reset()
  game.restore()
  if game.reign.is_over() { game.announce(ceremony.last_words()) }
}
