// What the Vizier says that the trials prove. Nothing here sees the secret.
import json { Json }

import ./chart {
  Circle, Point, all_points, every_point_is_listed, height_at, is_listed_once, is_within, middle,
}
import ./court { decree_count }
import ./realm { Courtier, Realm }
import ./reckoning { Courts, Patience, TooLong, fits, height_in }
import ./reign { Trial }
import ./sketch { Sketch }

// This lasts about half a second on a desktop, and under three on a device that's six times slower.
pub const full_patience = Patience { looks: 6_000_000 }

// All that he's told.
pub data Brief { realm: Realm, trials: List<Trial>, sketch: Sketch }

// A place where the courtier could be, if those above them stay as they're drawn.
pub data Correction { courtier: Courtier, ideal: Point }
Correction is Json

pub data Report {
  correction: Correction?,  // It's none if the map fits.
  doubts: List<Point>,
  at_risk: List<Courtier>?,  // These may be left out. It's none unless the draft is full.
}

Report is Json

pub fn Report.calls_map_true(self) -> Bool { @correction is none and @doubts.is_empty() }

pub fn Report.calls_decrees_safe(self) -> Bool { @at_risk is some(named) and named.is_empty() }

pub spec fn Brief.allows(self, court: [Circle]) -> Bool { fits(court, @realm, @trials) }

// Whether the court has its first `count` courtiers where they're drawn.
pub spec fn Brief.draws(self, court: [Circle], count: Int) -> Bool {
  count <= court.size <= Courtier.all.size
    and (every seat in 0..count { @sketch.ideals.get(Courtier.all[seat]) == court[seat].center })
}

// Whether some fitting court has the courtier here, while everyone above stays as drawn.
pub spec fn Brief.could_seat(self, courtier: Courtier, ideal: Point) -> Bool {
  any court: List<Circle> {
    @allows(court)
      and @draws(court, courtier.seat())
      and court.get(courtier.seat())?.center == ideal
  }
}

// If those above could all be where they're drawn and this one couldn't, then they're the first.
pub spec fn is_right_on_map(brief: Brief, correction: Correction?) -> Bool {
  Correction { courtier, ideal } = correction else return any court: List<Circle> {
    brief.allows(court) and brief.draws(court, brief.realm.seats)
  }

  drawn = brief.sketch.ideals.get(courtier)
  brief.could_seat(courtier, ideal)
    and (every other: Point {
      if brief.could_seat(courtier, other) {
        other != drawn and not is_nearer(other, ideal, drawn else Point { tax: 6, festivals: 6 })
      }
    })
}

// Ties go to the lower tax, and then to fewer days.
pub spec fn is_nearer(point: Point, other: Point, from: Point) -> Bool {
  (across, up) = (point.tax - from.tax, point.festivals - from.festivals)
  (other_across, other_up) = (other.tax - from.tax, other.festivals - from.festivals)
  lead = other_across * other_across + other_up * other_up - across * across - up * up
  lead > 0 or (lead == 0 and (across < other_across or (across == other_across and up < other_up)))
}

pub spec fn Brief.is_in_doubt(self, point: Point) -> Bool {
  any one: List<Circle> {
    @allows(one)
      and (any other: List<Circle> {
        @allows(other) and height_in(one, point) != height_in(other, point)
      })
  }
}

// No dot is listed twice, so the list's size is their number.
pub spec fn is_right_on_doubts(brief: Brief, doubts: [Point]) -> Bool {
  (every point: Point { doubts.has(point) == brief.is_in_doubt(point) }) and has_no_repeats(doubts)
}

pub spec fn has_no_repeats(dots: [Point]) -> Bool {
  every later in 0..dots.size {
    every earlier in 0..later { dots[earlier] != dots[later] }
  }
}

pub spec fn Brief.could_leave_out(self, courtier: Courtier) -> Bool {
  any court: List<Circle> {
    @allows(court)
      and court.get(courtier.seat()) is some(circle)
      and (every decree in @sketch.draft { not is_within(circle, decree) })
  }
}

pub spec fn is_right_on_decrees(brief: Brief, at_risk: List<Courtier>?) -> Bool {
  named = at_risk else return brief.sketch.draft.size != 3
  brief.sketch.draft.size == 3
    and (every courtier: Courtier { named.has(courtier) == brief.could_leave_out(courtier) })
}

pub spec fn is_right(brief: Brief, report: Report) -> Bool {
  is_right_on_map(brief, report.correction)
    and is_right_on_doubts(brief, report.doubts)
    and is_right_on_decrees(brief, report.at_risk)
}

// It's none if the reckoning is too long.
pub fn advise(brief: Brief, patience: Patience = full_patience) -> Report? {
  claim if result is some(report) { is_right(brief, report) }

  var left = patience
  reckon(brief, edit left) catch TooLong(_) { return none }
}

fn reckon(brief: Brief, edit patience: Patience) -> Report {
  claim if succeeds { is_right(brief, result) }

  var courts = Courts.fitting(brief.realm, brief.trials)
  courts.sift(edit patience)
  Report {
    correction: find_correction(brief, courts, edit patience),
    doubts: find_doubts(brief, courts, edit patience),
    at_risk: find_at_risk(brief, courts, edit patience),
  }
}

fn find_correction(brief: Brief, take courts: Courts, edit patience: Patience) -> Correction? {
  proved require every court: List<Circle> { courts.has(court) == brief.allows(court) }
  claim if succeeds { is_right_on_map(brief, result) }

  for seat, courtier in brief.realm.courtiers() {
    invariant every court: List<Circle> {
      courts.has(court) == (brief.allows(court) and brief.draws(court, seat))
    }

    invariant seat == 0 or (any court: List<Circle> { courts.has(court) })

    drawn = brief.sketch.ideals.get(courtier)
    ideal = nearest_ideal(courts, courtier, drawn else middle, edit patience)
    if drawn != ideal { return Correction { courtier, ideal } }
    courts = courts.with_ideal(courtier, ideal)
  }

  none
}

fn nearest_ideal(
  courts: Courts,
  courtier: Courtier,
  from: Point,
  edit patience: Patience,
) -> Point {
  claim if succeeds {
    (any court: List<Circle> {
      courts.has(court) and court[courtier.seat()].center == result
    })
      and (every court: List<Circle> {
        if courts.has(court) { not is_nearer(court[courtier.seat()].center, result, from) }
      })
  }

  proof every_point_is_listed()
  for ideal in all_points.sorted_by(it => (distance_squared(from, it), it.tax, it.festivals)) {
    if (copy courts).with_ideal(courtier, ideal).example(edit patience) is not none { return ideal }
  }

  panic("some court fits, and has those above where they're drawn")
}

fn distance_squared(from: Point, to: Point) -> Int {
  (across, up) = (to.tax - from.tax, to.festivals - from.festivals)
  across * across + up * up
}

// A dot is in doubt exactly if some court differs there from the first that's found.
fn find_doubts(brief: Brief, courts: Courts, edit patience: Patience) -> List<Point> {
  proved require every court: List<Circle> { courts.has(court) == brief.allows(court) }
  claim if succeeds { is_right_on_doubts(brief, result) }

  proof every_point_is_listed()
  first = courts.example(edit patience) else panic("the true court fits")
  var doubts = List<Point>()
  proof is_listed_once()
  for done, point in all_points {
    invariant every dot: Point {
      doubts.has(dot) == (all_points[..done].has(dot) and brief.is_in_doubt(dot))
    }

    invariant has_no_repeats(doubts)

    prove not all_points[..done].has(point)
    height = height_at(first, point)
    if (copy courts).with_height(point, 0, height - 1).example(edit patience) is not none
        or (copy courts).with_height(point, height + 1, first.size).example(edit patience)
          is not none {
      doubts.push(point)
    }
  }

  doubts
}

fn find_at_risk(brief: Brief, courts: Courts, edit patience: Patience) -> List<Courtier>? {
  proved require every court: List<Circle> { courts.has(court) == brief.allows(court) }
  claim if succeeds { is_right_on_decrees(brief, result) }

  if brief.sketch.draft.size < decree_count { return none }
  var at_risk = List<Courtier>()
  for courtier in brief.realm.courtiers() {
    if (copy courts).leaving_out(courtier, brief.sketch.draft).example(edit patience) is not none {
      at_risk.push(courtier)
    }
  }

  at_risk
}
