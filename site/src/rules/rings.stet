// Which dots get a ring while a circle is being placed. Nothing here sees the secret.
import ./chart { Circle, is_within }
import ./court { Court }
import ./realm { Courtier, Realm }
import ./reckoning { fits }
import ./reign { Trial, is_truthful }
import ./sketch { circle_for }

// A circle can't hold a trial that nobody liked, or miss one that all `seats` courtiers did. No
// other trial is looked at, so a place that has a ring may still be impossible.
pub fn has_ring(circle: Circle, trials: [Trial], seats: Int) -> Bool {
  claim result
    == (circle.center.is_inland()
      and (every trial in trials {
        if is_within(circle, trial.decree) { trial.height != 0 } else { trial.height != seats }
      }))

  circle.center.is_inland()
    and trials.all(trial => trial.height != if circle.contains(trial.decree) { 0 } else { seats })
}

// A dot without a ring is ruled out: no court that fits the trials has that courtier there.
pub proof fn fitting_places_have_rings(
  court: [Circle],
  realm: Realm,
  trials: [Trial],
  courtier: Courtier,
) {
  require fits(court, realm, trials) and courtier.seat() < court.size
  claim has_ring(circle_for(courtier, court[courtier.seat()].center), trials, realm.seats)
}

// The place where a circle really lies has a ring too, without our supposing that its court fits.
pub proof fn true_places_have_rings(court: Court, trials: [Trial], seat: Int) {
  require 0 <= seat < court.circles.size
  require every trial in trials { is_truthful(trial, court.circles) }
  claim has_ring(court.circles[seat], trials, court.circles.size)
}
