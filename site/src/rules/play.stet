// All that the player has done in one game: the reign, and their own map and draft. Every move goes
// through here, so the two can't get out of step.
import ./chart { Point }
import ./court { decree_count }
import ./realm { Courtier }
import ./reign { Floated, Reign }
import ./sketch { Sketch }

pub type Play { pub readonly reign: Reign, pub readonly sketch: Sketch }
  claim belong_together(@reign, @sketch)

// The draft is what was proclaimed, since a save keeps only the draft. And nobody is on the map who
// isn't at court, since their circle would spoil it unseen.
pub spec fn belong_together(reign: Reign, sketch: Sketch) -> Bool {
  (not reign.is_over() or reign.proclaimed == sketch.draft)
    and (every courtier, _ in sketch.ideals { courtier.seat() < reign.realm.seats })
}

pub fn Play.new(take reign: Reign, take sketch: Sketch) -> Play {
  proved require belong_together(reign, sketch)
  claim identical(result.reign, reign) and identical(result.sketch, sketch)

  Play { reign, sketch }
}

pub fn Play.float(edit self, decree: Point) -> Floated {
  spec before = old @reign
  spec is_new = every trial in before.trials { trial.decree != decree }
  claim @has_court_of(old self) and identical(@sketch, old @sketch)
  claim @reign.proclaimed == before.proclaimed
  claim (result == :floated) == (not before.is_over() and is_new and before.trials_left() > 0)
  claim (result == :recalled) == (not before.is_over() and not is_new)
  claim match result {
    :floated => @reign.latest_trial is some(trial)
      and trial.decree == decree
      and @reign.trials == before.trials + [trial]
    :recalled => @reign.latest_trial?.decree == decree and @reign.trials == before.trials
    :out_of_trials | :too_late => identical(self, old self)
  }

  @reign.float(decree)
}

// The map is part of the verdict, so it can't be touched up afterward.
pub fn Play.place(edit self, courtier: Courtier, ideal: Point?) {
  claim identical(@reign, old @reign) and @sketch.draft == old @sketch.draft
  claim if @reign.is_over() or courtier.seat() >= @reign.realm.seats {
    identical(self, old self)
  } else {
    @sketch.ideals.get(courtier) == ideal
  }

  claim every other: Courtier {
    other == courtier or @sketch.ideals.get(other) == (old @sketch.ideals).get(other)
  }

  if @reign.is_over() or courtier.seat() >= @reign.realm.seats { return }
  @sketch.place(courtier, ideal)
}

// It returns false if the reign is over, or if there's no room for another decree.
pub fn Play.toggle_decree(edit self, decree: Point) -> Bool {
  spec was_drafted = (old @sketch.draft).has(decree)
  claim identical(@reign, old @reign) and identical(@sketch.ideals, old @sketch.ideals)
  claim result == (not @reign.is_over() and (was_drafted or old @sketch.draft.size < decree_count))
  claim if result { @sketch.draft.has(decree) != was_drafted } else { identical(self, old self) }
  claim every other: Point {
    other == decree or @sketch.draft.has(other) == (old @sketch.draft).has(other)
  }

  not @reign.is_over() and @sketch.toggle_decree(decree)
}

// It returns false if the reign is over, or if the draft isn't full.
pub fn Play.proclaim(edit self) -> Bool {
  claim @has_court_of(old self) and identical(@sketch, old @sketch)
  claim @reign.trials == old @reign.trials
  claim result == (not old @reign.is_over() and @sketch.draft.size == decree_count)
  claim if result { @reign.proclaimed == @sketch.draft } else { identical(self, old self) }

  @reign.proclaim(@sketch.draft)
}

// An unfinished reign has work in it unless beginning its court afresh would give it all back.
pub fn Play.has_work_to_lose(self) -> Bool {
  spec afresh = Play { reign: Reign(@reign.realm, @reign.number), sketch: Sketch {} }
  claim result == (not @reign.is_over() and self != afresh)

  not @reign.is_over() and (not @reign.trials.is_empty() or @sketch != Sketch {})
}

// A reign's realm and number settle its court.
pub spec fn Play.has_court_of(self, other: Play) -> Bool {
  @reign.realm == other.reign.realm and @reign.number == other.reign.number
}
