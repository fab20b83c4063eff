// A reign is one game: a secret court, the trials floated before it, and the final proclamation.
import ./chart { Circle, Point, covers, height_at, is_within }
import ./court { Court, CourtNumber, deal, decree_count }
import ./realm { Courtier, Realm }

pub data Trial { decree: Point, height: Int }

pub type DecreesRead = Int where 1 <= it <= decree_count

// `recalled` is for a decree that was floated before. That costs nothing.
pub type Floated = floated | recalled | out_of_trials | too_late

pub type Reign {
  pub readonly realm: Realm,
  pub readonly number: CourtNumber,
  // This is private, so other files learn of it only through the heights until the reign is over.
  court: Court,
  pub readonly trials: List<Trial> = [],
  pub readonly latest_trial: Trial? = none,
  pub readonly proclaimed: List<Point> = [],
}
  // The realm and number are all that a save or a link has, so they must settle the court.
  claim @court == deal(@realm, @number)
  claim @court.circles.size == @realm.seats
  claim every seat, circle in @court.circles { circle.width == Courtier.all[seat].width }
  claim every trial in @trials { is_truthful(trial, @court.circles) }
  claim if @latest_trial is some(trial) { is_truthful(trial, @court.circles) }
  claim if @latest_trial is some(trial) { @trials.has(trial) } else { @trials.is_empty() }
  claim @trials.size <= @realm.trial_limit
  // Nobody pays twice for the same trial.
  claim every later in 0..@trials.size {
    every earlier in 0..later { @trials[earlier].decree != @trials[later].decree }
  }
  claim @proclaimed.is_empty() or @proclaimed.size == decree_count

pub spec fn is_truthful(trial: Trial, circles: [Circle]) -> Bool {
  trial.height == circles.count(circle => is_within(circle, trial.decree))
}

pub fn Reign.new(realm: Realm, number: CourtNumber) -> Reign {
  claim result.realm == realm and result.number == number and result.court == deal(realm, number)
  claim result.trials.is_empty() and not result.is_over()

  Reign { realm, number, court: deal(realm, number) }
}

pub fn Reign.is_over(self) -> Bool { not @proclaimed.is_empty() }

pub fn Reign.trials_left(self) -> Int {
  claim result >= 0 and @trials.size + result == @realm.trial_limit

  @realm.trial_limit - @trials.size
}

pub fn Reign.trial_at(self, decree: Point) -> Trial? {
  @trials.first_where(trial => trial.decree == decree)
}

pub fn Reign.float(edit self, decree: Point) -> Floated {
  spec was_tried = any trial in old @trials { trial.decree == decree }
  claim identical(self, Reign { ..old self, trials: @trials, latest_trial: @latest_trial })
  claim (result == :too_late) == old @is_over()
  claim (result == :recalled) == (not old @is_over() and was_tried)
  claim (result == :floated) == (not old @is_over() and not was_tried and old @trials_left() > 0)
  claim match result {
    :floated =>
      @latest_trial is some(trial) and trial.decree == decree and @trials == old @trials + [trial]
    :recalled => @latest_trial?.decree == decree and @trials == old @trials
    :out_of_trials | :too_late => identical(self, old self)
  }

  if @is_over() { return :too_late }
  if @trial_at(decree) is some(trial) {
    @latest_trial = trial
    return :recalled
  }

  if @trials_left() == 0 { return :out_of_trials }
  trial = Trial { decree, height: height_at(@court.circles, decree) }
  @trials.push(trial)
  @latest_trial = trial
  :floated
}

// This ends the reign. It returns false, and does nothing, unless it's given three decrees in time.
pub fn Reign.proclaim(edit self, decrees: [Point]) -> ignorable Bool {
  claim result == (decrees.size == decree_count and not old @is_over())
  claim identical(self, Reign { ..old self, proclaimed: @proclaimed })
  claim @proclaimed == if result { decrees } else { old @proclaimed }

  if decrees.size != decree_count or @is_over() { return false }
  @proclaimed = decrees
  true
}

// The decree that the throne stands on, with its height. That's the latest trial until the reign is
// over, and then the final decree that's being read out.
pub fn Reign.under_throne(self, decrees_read: DecreesRead) -> Trial? {
  claim if result is some(trial) { is_truthful(trial, @court.circles) }
  claim if @is_over() {
    result?.decree == @proclaimed[decrees_read - 1]
  } else {
    result == @latest_trial
  }

  if not @is_over() { return @latest_trial }
  decree = @proclaimed[decrees_read - 1]
  Trial { decree, height: height_at(@court.circles, decree) }
}

pub fn Reign.is_won(self) -> Bool {
  claim result
    == (@is_over()
      and (every circle in @court.circles {
        any decree in @proclaimed { is_within(circle, decree) }
      }))

  @is_over() and covers(@proclaimed, @court.circles)
}

pub fn Reign.revealed_court(self) -> Court? {
  claim if @is_over() { result == @court } else { result is none }

  if @is_over() { @court } else { none }
}

// Those who like any of these decrees. Nobody is named until the reign is over.
pub fn Reign.pleased_by(self, decrees: [Point]) -> List<Courtier> {
  claim every courtier: Courtier {
    result.has(courtier)
      == (@is_over()
        and @court.circles.get(courtier.seat()) is some(circle)
        and (any decree in decrees { is_within(circle, decree) }))
  }

  if not @is_over() { return [] }
  @realm.courtiers().filter(courtier => @court.circles[courtier.seat()].contains_any(decrees))
}

// However the trials went, there are still three decrees that win.
pub proof fn can_always_be_won(reign: Reign) {
  require not reign.is_over()
  claim Reign { ..reign, proclaimed: reign.court.solution }.is_won()
}
