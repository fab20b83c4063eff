// What's kept between visits. It holds only the player's own moves, so there's no secret to read in
// it, and no edit to it can make a height false.
import json { Json }

import ./chart { Point }
import ./court { CourtNumber }
import ./play { Play }
import ./realm { Realm }
import ./reign { Reign }
import ./sketch { Sketch }

// The default is the court that a newcomer meets.
pub data Saved {
  realm: Realm = :barony,
  number: CourtNumber = 1,
  trials: List<Point> = [],
  latest: Point? = none,
  sketch: Sketch = Sketch {},
  is_proclaimed: Bool = false,
}

Saved is Json

pub fn Saved.of(play: Play) -> Saved {
  reign = play.reign
  Saved {
    realm: reign.realm,
    number: reign.number,
    trials: reign.trials.map(trial => trial.decree),
    latest: reign.latest_trial?.decree,
    sketch: play.sketch,
    is_proclaimed: reign.is_over(),
  }
}

pub fn Saved.restore(self) -> Play { Play(@restore_reign(), @restore_sketch()) }

// The moves are played again, under the same rules as the first time.
fn Saved.restore_reign(self) -> Reign {
  var reign = Reign(@realm, @number)
  for decree in @trials { _ = reign.float(decree) }
  if @latest is some(decree) { _ = reign.float(decree) }
  if @is_proclaimed { reign.proclaim(@sketch.draft) }
  reign
}

fn Saved.restore_sketch(self) -> Sketch {
  var sketch = @sketch
  sketch.ideals.retain((courtier, _) => courtier.seat() < @realm.seats)
  sketch
}
