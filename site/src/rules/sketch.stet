// The player's own map of the court, and what the trials say about it. Nothing here sees the
// secret.
import json { Json }

import ./chart { Circle, Point, height_at, is_within }
import ./court { Court, decree_count }
import ./realm { Courtier, Realm }
import ./reign { Trial, is_truthful }

pub type Draft = List<Point> where it.size <= decree_count

// `draft` has the decrees that the player means to proclaim.
pub data Sketch { ideals: Map<Courtier, Point> = Map(), draft: Draft = [] }
Sketch is Json

pub fn circle_for(courtier: Courtier, ideal: Point) -> Circle {
  Circle { center: ideal, width: courtier.width }
}

// The map that a player would have drawn who knew everything.
pub fn true_ideals(court: Court) -> Map<Courtier, Point> {
  claim every courtier: Courtier {
    result.get(courtier) == court.circles.get(courtier.seat())?.center
  }

  var ideals = Map<Courtier, Point>()
  for seat, circle in court.circles { ideals[Courtier.all[seat]] = circle.center }
  ideals
}

pub fn Sketch.circle_of(self, courtier: Courtier) -> Circle? {
  circle_for(courtier, try @ideals.get(courtier))
}

pub fn Sketch.circles(self) -> List<Circle> {
  claim every point: Point {
    result.count(circle => is_within(circle, point))
      == Courtier.all.count(courtier => @expects_approval(courtier, point))
  }

  var circles = List<Circle>()
  for seat, courtier in Courtier.all {
    invariant every point: Point {
      circles.count(circle => is_within(circle, point))
        == Courtier.all[..seat].count(it => @expects_approval(it, point))
    }

    if @circle_of(courtier) is some(circle) { circles.push(circle) }
  }

  circles
}

// Whether the courtier is on the map, with this point inside their circle.
pub spec fn Sketch.expects_approval(self, courtier: Courtier, point: Point) -> Bool {
  @ideals.get(courtier) is some(center)
    and is_within(Circle { center, width: courtier.width }, point)
}

// Those whose drawn circles hold this point, in the order of their seats.
pub fn Sketch.courtiers_at(self, point: Point) -> List<Courtier> {
  claim every courtier: Courtier { result.has(courtier) == @expects_approval(courtier, point) }

  Courtier.all.filter(courtier => @circle_of(courtier) is some(circle) and circle.contains(point))
}

// The courtier whose circle is centered here. Of several, it's the last, which is drawn on top.
pub fn Sketch.token_at(self, point: Point) -> Courtier? {
  @ideals.keys().last_where(courtier => @ideals.get(courtier) == point)
}

// With no ideal, the courtier's circle comes off the map.
pub fn Sketch.place(edit self, courtier: Courtier, ideal: Point?) {
  if ideal is some(point) { @ideals[courtier] = point } else { _ = @ideals.swap_remove(courtier) }
}

// Adds a decree to the draft, or strikes it out if it's there. It returns false if there's no room.
pub fn Sketch.toggle_decree(edit self, decree: Point) -> Bool {
  if @draft.has(decree) {
    @draft = @draft.filter(other => other != decree)
  } else if @draft.size < decree_count {
    @draft = @draft + [decree]
  } else {
    return false
  }

  true
}

// Those at court whom the draft leaves out, as far as the map can tell.
pub fn Sketch.left_out(self, realm: Realm) -> List<Courtier> {
  claim every courtier: Courtier {
    result.has(courtier)
      == (courtier.seat() < realm.seats
        and not (any decree in @draft { @expects_approval(courtier, decree) }))
  }

  realm.courtiers().filter(courtier => not @expects_to_please(courtier))
}

// Whether the draft pleases this courtier, supposing that the map is right.
fn Sketch.expects_to_please(self, courtier: Courtier) -> Bool {
  @circle_of(courtier) is some(circle) and circle.contains_any(@draft)
}

// How the number of circles drawn around a trial compares with the height that it got.
pub type Fit = too_few | exact | too_many

pub fn fit(trial: Trial, circles: [Circle]) -> Fit {
  claim (result == :exact) == is_truthful(trial, circles)
  claim (result == :too_many) == (circles.count(c => is_within(c, trial.decree)) > trial.height)

  drawn = height_at(circles, trial.decree)
  if drawn < trial.height { :too_few } else if drawn > trial.height { :too_many } else { :exact }
}
