// The audiences that the Vizier has given in one reign.
import json { Json }

import ./chart { Point }
import ./reign { Trial }
import ./sketch { Sketch }
import ./vizier { Report }

// What he saw, and what he said. Trials are only ever added, so their number says which he saw.
pub data Audience { trial_count: Size, sketch: Sketch, report: Report }
Audience is Json

pub data Counsel { audiences: u32 = 0, latest: Audience? = none }
Counsel is Json

// A decree that's struck out and drafted again gets a new numeral, but it's still the same draft.
pub fn Audience.saw(self, trials: [Trial], sketch: Sketch) -> Bool {
  claim result
    == (@trial_count == trials.size
      and @sketch.ideals == sketch.ideals
      and @sketch.draft.size == sketch.draft.size
      and (every decree: Point { @sketch.draft.has(decree) == sketch.draft.has(decree) }))

  @trial_count == trials.size
    and @sketch.ideals == sketch.ideals
    and @sketch.draft.size == sketch.draft.size
    and @sketch.draft.all(decree => sketch.draft.has(decree))
    and sketch.draft.all(decree => @sketch.draft.has(decree))
}
