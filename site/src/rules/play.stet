// All that the player has done in one game: the reign, their own map and draft, and their audiences
// with the Vizier. Every move goes through here, so these can't get out of step.
import ./chart { Point }
import ./counsel { Audience, Counsel }
import ./court { decree_count }
import ./realm { Courtier }
import ./reign { Floated, Reign }
import ./sketch { Sketch }
import ./vizier { Brief, advise }

// `repeated` is for asking again with nothing changed. Only `reported` costs anything.
pub type Consulted = reported | repeated | cannot_tell | refused

pub type Play {
  pub readonly reign: Reign,
  pub readonly sketch: Sketch,
  pub readonly counsel: Counsel,
}
  claim belong_together(@reign, @sketch)
  claim not @reign.is_over() or @counsel.latest is none

// The draft is what was proclaimed, since a save keeps only the draft. And nobody is on the map who
// isn't at court, since their circle would spoil it unseen.
pub spec fn belong_together(reign: Reign, sketch: Sketch) -> Bool {
  (not reign.is_over() or reign.proclaimed == sketch.draft)
    and (every courtier, _ in sketch.ideals { courtier.seat() < reign.realm.seats })
}

pub fn Play.new(
  take reign: Reign,
  take sketch: Sketch,
  take counsel: Counsel = Counsel {},
) -> Play {
  proved require belong_together(reign, sketch)
  proved require not reign.is_over() or counsel.latest is none
  claim identical(result.reign, reign) and identical(result.sketch, sketch)
  claim identical(result.counsel, counsel)

  Play { reign, sketch, counsel }
}

pub fn Play.float(edit self, decree: Point) -> Floated {
  spec before = old @reign
  spec is_new = every trial in before.trials { trial.decree != decree }
  claim @has_court_of(old self) and identical(@sketch, old @sketch)
  claim @reign.proclaimed == before.proclaimed and identical(@counsel, old @counsel)
  claim (result == :floated) == (not before.is_over() and is_new and before.trials_left() > 0)
  claim (result == :recalled) == (not before.is_over() and not is_new)
  claim match result {
    :floated => @reign.latest_trial is some(trial)
      and trial.decree == decree
      and @reign.trials == before.trials + [trial]
    :recalled => @reign.latest_trial?.decree == decree and @reign.trials == before.trials
    :out_of_trials | :too_late => identical(self, old self)
  }

  @reign.float(decree)
}

// The map is part of the verdict, so it can't be touched up afterward.
pub fn Play.place(edit self, courtier: Courtier, ideal: Point?) {
  claim identical(@reign, old @reign) and @sketch.draft == old @sketch.draft
  claim identical(@counsel, old @counsel)
  claim if @reign.is_over() or courtier.seat() >= @reign.realm.seats {
    identical(self, old self)
  } else {
    @sketch.ideals.get(courtier) == ideal
  }

  claim every other: Courtier {
    other == courtier or @sketch.ideals.get(other) == (old @sketch.ideals).get(other)
  }

  if @reign.is_over() or courtier.seat() >= @reign.realm.seats { return }
  @sketch.place(courtier, ideal)
}

// It returns false if the reign is over, or if there's no room for another decree.
pub fn Play.toggle_decree(edit self, decree: Point) -> Bool {
  spec was_drafted = (old @sketch.draft).has(decree)
  claim identical(@reign, old @reign) and identical(@sketch.ideals, old @sketch.ideals)
  claim identical(@counsel, old @counsel)
  claim result == (not @reign.is_over() and (was_drafted or old @sketch.draft.size < decree_count))
  claim if result { @sketch.draft.has(decree) != was_drafted } else { identical(self, old self) }
  claim every other: Point {
    other == decree or @sketch.draft.has(other) == (old @sketch.draft).has(other)
  }

  not @reign.is_over() and @sketch.toggle_decree(decree)
}

// It returns false if the reign is over, or if the draft isn't full.
pub fn Play.proclaim(edit self) -> Bool {
  claim @has_court_of(old self) and identical(@sketch, old @sketch)
  claim @reign.trials == old @reign.trials and @counsel.audiences == old @counsel.audiences
  claim result == (not old @reign.is_over() and @sketch.draft.size == decree_count)
  claim if result { @reign.proclaimed == @sketch.draft } else { identical(self, old self) }

  if not @reign.proclaim(@sketch.draft) { return false }
  @counsel.latest = none
  true
}

pub fn Play.can_consult(self) -> Bool { not @reign.trials.is_empty() and not @reign.is_over() }

// Whether the Vizier's latest report is about the trials, the map and the draft as they are.
pub fn Play.is_report_current(self) -> Bool {
  @counsel.latest is some(audience) and audience.saw(@reign.trials, @sketch)
}

pub fn Play.brief(self) -> Brief {
  Brief { realm: @reign.realm, trials: @reign.trials, sketch: @sketch }
}

// Only a count that was edited by hand can reach its limit.
pub fn Play.consult(edit self) -> Consulted {
  claim identical(@reign, old @reign) and identical(@sketch, old @sketch)
  claim (result == :refused) == (@reign.trials.is_empty() or @reign.is_over())
  claim (result == :repeated) == (result != :refused and (old self).is_report_current())
  claim if result == :cannot_tell { advise(@brief()) is none }
  claim if result == :reported {
    @counsel.audiences == min(old @counsel.audiences + 1, u32.max_value())
      and @counsel.latest?.report == advise(@brief())
      and @is_report_current()
  } else {
    identical(self, old self)
  }

  if not @can_consult() { return :refused }
  if @is_report_current() { return :repeated }
  report = advise(@brief()) else return :cannot_tell
  @counsel.latest = Audience { trial_count: @reign.trials.size, sketch: @sketch, report }
  if @counsel.audiences < u32.max_value() { @counsel.audiences += 1 }
  :reported
}

// The Vizier never peeks, so neither the court nor its number makes any difference to him.
pub proof fn advice_ignores_the_court(one: Play, other: Play) {
  require one.reign.realm == other.reign.realm and one.reign.trials == other.reign.trials
  require identical(one.sketch, other.sketch)
  claim advise(one.brief()) == advise(other.brief())
}

// A dot that the Vizier had in doubt keeps its mark until it's tried.
pub fn Play.untried_doubts(self) -> List<Point> {
  claim every point: Point {
    result.has(point)
      == (@counsel.latest is some(audience)
        and audience.report.doubts.has(point)
        and (every trial in @reign.trials { trial.decree != point }))
  }

  audience = @counsel.latest else return []
  audience.report.doubts.filter(point => @reign.trial_at(point) is none)
}

pub fn Play.count_toward_par(self) -> Int { @reign.trials.size + @counsel.audiences }

// An unfinished reign has work in it unless beginning its court afresh would give it all back.
pub fn Play.has_work_to_lose(self) -> Bool {
  spec afresh = Play {
    reign: Reign(@reign.realm, @reign.number),
    sketch: Sketch {},
    counsel: Counsel {},
  }

  claim result == (not @reign.is_over() and self != afresh)

  not @reign.is_over()
    and (not @reign.trials.is_empty() or @sketch != Sketch {} or @counsel != Counsel {})
}

// A reign's realm and number settle its court.
pub spec fn Play.has_court_of(self, other: Play) -> Bool {
  @reign.realm == other.reign.realm and @reign.number == other.reign.number
}
