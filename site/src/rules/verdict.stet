// How a finished reign is judged.
import ./chart { Circle, Point, all_points, height_at, is_listed, is_within }
import ./court { decree_count }
import ./play { Play }
import ./realm { Courtier }
import ./reckoning { height_in }
import ./sketch { Sketch }
import ./vizier { Report, is_right }

pub type Crowns = Int where 0 <= it <= 3

pub data Verdict { is_won: Bool, is_mapped: Bool, is_within_par: Bool }

// There's no verdict until the reign is over, since it would give the secret away.
pub fn judge(play: Play) -> Verdict? {
  claim (result is none) == not play.reign.is_over()
  claim if result is some(verdict) { (verdict.crowns() > 0) == play.reign.is_won() }
  claim if result is some(verdict) and play.reign.revealed_court() is some(court) {
    verdict.is_won == play.reign.is_won()
      and verdict.is_mapped == is_true_map(play.sketch, court.circles)
      and verdict.is_within_par
        == (play.reign.trials.size + play.counsel.audiences <= play.reign.realm.par)
  }

  reign = play.reign
  court = try reign.revealed_court()
  Verdict {
    is_won: reign.is_won(),
    is_mapped: give_same_heights(play.sketch.circles(), court.circles),
    is_within_par: play.count_toward_par() <= reign.realm.par,
  }
}

// A map is right if no trial could tell it from the truth, so the crown for it never needs luck.
pub spec fn is_true_map(sketch: Sketch, truth: [Circle]) -> Bool {
  every point: Point {
    Courtier.all.count(courtier => sketch.expects_approval(courtier, point))
      == truth.count(circle => is_within(circle, point))
  }
}

fn give_same_heights(drawn: [Circle], truth: [Circle]) -> Bool {
  claim result == (every point: Point { height_at(drawn, point) == height_at(truth, point) })

  prove every point: Point { all_points.has(point) } by { is_listed(point) }
  all_points.all(point => height_at(drawn, point) == height_at(truth, point))
}

// A player who has found everyone is never denied the crown for the map.
pub proof fn finding_everyone_is_enough(play: Play) {
  claim if play.reign.revealed_court() is some(court)
      and (every seat, circle in court.circles {
        play.sketch.ideals.get(Courtier.all[seat]) == circle.center
      }) {
    judge(play)?.is_mapped == true
  }

  court = play.reign.revealed_court() else return
  if every seat, circle in court.circles { play.sketch.circle_of(Courtier.all[seat]) == circle } {
    prove every point: Point {
      Courtier.all.count(it => play.sketch.expects_approval(it, point))
        == court.circles.count(it => is_within(it, point))
    } by {
      counts_agree(play.sketch, court.circles, point, Courtier.all.size)
    }
  }
}

// With a true map, the warning before a proclamation comes exactly when it would lose.
pub proof fn true_map_foretells(play: Play) {
  claim if play.reign.revealed_court() is some(court)
      and (every seat, circle in court.circles {
        play.sketch.ideals.get(Courtier.all[seat]) == circle.center
      }) {
    play.sketch.left_out(play.reign.realm).is_empty() == play.reign.is_won()
  }
}

// The next three say that the Vizier is never wrong. A proclamation changes nothing that he sees,
// so each is about the report that he'd have given just before it.
pub proof fn map_called_true_is_true(play: Play, report: Report) {
  require is_right(play.brief(), report) and report.calls_map_true()
  claim if play.reign.revealed_court() is some(court) { is_true_map(play.sketch, court.circles) }

  court = play.reign.revealed_court() else return
  brief = play.brief()
  prove brief.allows(court.circles)
  prove every drawn: List<Circle> {
    if brief.allows(drawn) and brief.draws(drawn, brief.realm.seats) {
      is_true_map(play.sketch, court.circles)
    }
  } by {
    prove every point: Point {
      Courtier.all.count(it => play.sketch.expects_approval(it, point))
        == court.circles.count(it => is_within(it, point))
    } by {
      counts_agree(play.sketch, drawn, point, Courtier.all.size)
      prove not brief.is_in_doubt(point)
      prove height_in(drawn, point) == height_in(court.circles, point)
    }
  }
}

pub proof fn decrees_called_safe_win(play: Play, report: Report) {
  require is_right(play.brief(), report) and report.calls_decrees_safe()
  claim if play.reign.is_over() { play.reign.is_won() }

  court = play.reign.revealed_court() else return
  prove play.brief().allows(court.circles)
}

pub proof fn found_court_is_never_corrected(play: Play, report: Report) {
  require is_right(play.brief(), report)
  claim if play.reign.revealed_court() is some(court)
      and (every seat, circle in court.circles {
        play.sketch.ideals.get(Courtier.all[seat]) == circle.center
      }) {
    report.correction is none
  }

  court = play.reign.revealed_court() else return
  correction = report.correction else return
  seat = correction.courtier.seat()
  prove if play.brief().draws(court.circles, seat) {
    play.brief().could_seat(correction.courtier, court.circles[seat].center)
  }
}

// This goes through the first `seats` seats, of which the last few may be empty.
proof fn counts_agree(sketch: Sketch, truth: [Circle], point: Point, seats: Int) {
  require 0 <= seats <= Courtier.all.size
  require every seat, courtier in Courtier.all { sketch.circle_of(courtier) == truth.get(seat) }
  claim Courtier.all[..seats].count(it => sketch.expects_approval(it, point))
    == truth[..min(seats, truth.size)].count(it => is_within(it, point))

  if seats > 0 { counts_agree(sketch, truth, point, seats - 1) }
}

// A monarch who's in the moat keeps no crowns, however fine the map.
pub fn Verdict.crowns(self) -> Crowns {
  claim result == if @is_won { [@is_won, @is_mapped, @is_within_par].count(it => it) } else { 0 }

  if not @is_won { return 0 }
  1 + (if @is_mapped { 1 } else { 0 }) + (if @is_within_par { 1 } else { 0 })
}

// A player who lost is shown what would have won, less any decree that pleases nobody.
pub fn remedy_for(play: Play) -> List<Point> {
  claim result.is_empty() == (not play.reign.is_over() or play.reign.is_won())
  claim result.size <= decree_count
  claim if play.reign.revealed_court() is some(court) and not play.reign.is_won() {
    (every circle in court.circles {
      any star in result { is_within(circle, star) }
    })
      and (every star in result {
        any circle in court.circles { is_within(circle, star) }
      })
  }

  court = play.reign.revealed_court() else return []
  if play.reign.is_won() { return [] }
  court.solution.filter(decree => height_at(court.circles, decree) > 0)
}
