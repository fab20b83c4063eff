// What's kept between visits. It holds only the player's own moves and what the Vizier told them,
// so there's no secret to read in it, and no edit to it can make a height false.
import json { Json }

import ./chart { Point }
import ./counsel { Counsel }
import ./court { CourtNumber, decree_count }
import ./play { Play }
import ./realm { Realm }
import ./reign { Reign }
import ./sketch { Sketch }

// The default is the court that a newcomer meets.
pub data Saved {
  realm: Realm = :barony,
  number: CourtNumber = 1,
  trials: List<Point> = [],
  latest: Point? = none,
  sketch: Sketch = Sketch {},
  is_proclaimed: Bool = false,
  counsel: Counsel = Counsel {},
}

Saved is Json

pub fn Saved.of(play: Play) -> Saved {
  reign = play.reign
  Saved {
    realm: reign.realm,
    number: reign.number,
    trials: reign.trials.map(trial => trial.decree),
    latest: reign.latest_trial?.decree,
    sketch: play.sketch,
    is_proclaimed: reign.is_over(),
    counsel: play.counsel,
  }
}

// Whatever else a save says, even one that was edited by hand, its court is the one that it names.
pub fn Saved.restore(self) -> Play {
  claim result.reign.realm == @realm and result.reign.number == @number
  claim never panics

  reign = @restore_reign()
  counsel = if reign.is_over() { Counsel { ..@counsel, latest: none } } else { @counsel }
  Play(reign, @restore_sketch(), counsel: counsel)
}

// This covers the court, the trials with their order and heights, the latest one, the proclaimed
// decrees, the map, the draft, the audiences and the Vizier's report.
pub proof fn comes_back_as_it_was(play: Play) { claim Saved.of(play).restore() == play }

pub proof fn reads_back(saved: Saved) { claim json.decode<Saved>(json.encode(saved)) == saved }

// A save with no moves in it is how a new reign begins.
pub proof fn begins_clean(realm: Realm, number: CourtNumber) {
  claim Saved { realm, number }.restore() == Play(Reign(realm, number), Sketch {})
}

// The moves are played again, under the same rules as the first time.
fn Saved.restore_reign(self) -> Reign {
  claim result.realm == @realm and result.number == @number
  claim result.proclaimed
    == if @is_proclaimed and @sketch.draft.size == decree_count { @sketch.draft } else { [] }
  claim if @could_be_played() {
    result.trials.size == @trials.size
      and (every i, decree in @trials { result.trials[i].decree == decree })
      and result.latest_trial?.decree == @latest
  }

  var reign = Reign(@realm, @number)
  for done, decree in @trials {
    invariant if @could_be_played() {
      reign.trials.size == done and (every i in 0..done { reign.trials[i].decree == @trials[i] })
    }

    _ = reign.float(decree)
  }

  if @latest is some(decree) { _ = reign.float(decree) }
  if @is_proclaimed { reign.proclaim(@sketch.draft) }
  reign
}

// The page only writes saves like this, though one that was edited by hand may not be.
spec fn Saved.could_be_played(self) -> Bool {
  @trials.size <= @realm.trial_limit
    and (every later in 0..@trials.size {
      every earlier in 0..later { @trials[earlier] != @trials[later] }
    })
    and if @latest is some(decree) { @trials.has(decree) } else { @trials.is_empty() }
}

fn Saved.restore_sketch(self) -> Sketch {
  var sketch = @sketch
  sketch.ideals.retain((courtier, _) => courtier.seat() < @realm.seats)
  sketch
}
