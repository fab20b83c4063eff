// Keeps the reign between visits, and puts one reign in the place of another.
import storage

import ./ceremony
import ./controls
import ./game
import ./rules/saved { Saved }

// Every tab shows the same reign, so that none can overwrite another's moves.
live saved = storage.slot("reign", Saved {}, on.outside_change: resume())

task open_saved { resume() }

pub fn save() { @saved.set(Saved.of(game.reign, game.sketch)) }

fn resume() { enthrone(@saved.value) }

fn enthrone(saved: Saved) {
  ceremony.stop()
  controls.reset()
  game.restore(saved)
  if game.reign.is_over() { game.announce(ceremony.last_words()) }
}
