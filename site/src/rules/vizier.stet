// What the Vizier says that the trials prove. Nothing here sees the secret.
import json { Json }

import ./chart { Circle, Point, all_points, height_at, is_listed, is_within, middle }
import ./court { decree_count }
import ./realm { Courtier, Realm }
import ./reckoning { Courts, Patience, TooLong, fits, height_in }
import ./reign { Trial }
import ./sketch { Sketch }

// This takes about half a second on a desktop, which leaves a slow phone within three.
pub const full_patience = Patience { looks: 10_000_000 }

// All that he's told.
pub data Brief { realm: Realm, trials: List<Trial>, sketch: Sketch }

// A place where the courtier could be, if those above them stay as they're drawn.
pub data Correction { courtier: Courtier, ideal: Point }
Correction is Json

pub data Report {
  correction: Correction?,  // It's none if the map fits.
  doubts: List<Point>,
  at_risk: List<Courtier>?,  // These may be left out. It's none unless the draft is full.
}

Report is Json

pub fn Report.calls_map_true(self) -> Bool { @correction is none and @doubts.is_empty() }

pub fn Report.calls_decrees_safe(self) -> Bool { @at_risk is some(named) and named.is_empty() }

// It's none if the reckoning is too long.
pub fn advise(brief: Brief, patience: Patience = full_patience) -> Report? {
  var left = patience
  reckon(brief, edit left) catch TooLong(_) { return none }
}

fn reckon(brief: Brief, edit patience: Patience) -> Report {
  var courts = Courts.fitting(brief.realm, brief.trials)
  courts.sift(edit patience)
  Report {
    correction: find_correction(brief, courts, edit patience),
    doubts: find_doubts(courts, edit patience),
    at_risk: find_at_risk(brief, courts, edit patience),
  }
}

fn find_correction(brief: Brief, take courts: Courts, edit patience: Patience) -> Correction? {
  for courtier in brief.realm.courtiers() {
    drawn = brief.sketch.ideals.get(courtier)
    ideal = nearest_ideal(courts, courtier, drawn else middle, edit patience)
    if drawn != ideal { return Correction { courtier, ideal } }
    courts = courts.with_ideal(courtier, ideal)
  }

  none
}

fn nearest_ideal(
  courts: Courts,
  courtier: Courtier,
  from: Point,
  edit patience: Patience,
) -> Point {
  for ideal in all_points.sorted_by(it => (distance_squared(from, it), it.tax, it.festivals)) {
    if (copy courts).with_ideal(courtier, ideal).example(edit patience) is not none { return ideal }
  }

  panic("some court fits, and has those above where they're drawn")
}

fn distance_squared(from: Point, to: Point) -> Int {
  (across, up) = (to.tax - from.tax, to.festivals - from.festivals)
  across * across + up * up
}

// A dot is in doubt exactly if some court differs there from the first that's found.
fn find_doubts(courts: Courts, edit patience: Patience) -> List<Point> {
  first = courts.example(edit patience) else panic("the true court fits")
  var doubts = List<Point>()
  for point in all_points {
    height = height_at(first, point)
    if (copy courts).with_height(point, 0, height - 1).example(edit patience) is not none
        or (copy courts).with_height(point, height + 1, first.size).example(edit patience)
          is not none {
      doubts.push(point)
    }
  }

  doubts
}

fn find_at_risk(brief: Brief, courts: Courts, edit patience: Patience) -> List<Courtier>? {
  if brief.sketch.draft.size < decree_count { return none }
  var at_risk = List<Courtier>()
  for courtier in brief.realm.courtiers() {
    if (copy courts).leaving_out(courtier, brief.sketch.draft).example(edit patience) is not none {
      at_risk.push(courtier)
    }
  }

  at_risk
}
