// How a finished reign is judged.
import ./chart { Circle, Point, all_points, every_point_is_listed, height_at, is_within }
import ./court { decree_count }
import ./play { Play }
import ./realm { Courtier }
import ./sketch { Sketch }

pub type Crowns = Int where 0 <= it <= 3

pub data Verdict { is_won: Bool, is_mapped: Bool, is_within_par: Bool }

// There's no verdict until the reign is over, since it would give the secret away.
pub fn judge(play: Play) -> Verdict? {
  claim (result is none) == not play.reign.is_over()
  claim if result is some(verdict) { (verdict.crowns() > 0) == play.reign.is_won() }
  claim if result is some(verdict) and play.reign.revealed_court() is some(court) {
    verdict.is_won == play.reign.is_won()
      and verdict.is_mapped == is_true_map(play.sketch, court.circles)
      and verdict.is_within_par
        == (play.reign.trials.size + play.counsel.audiences <= play.reign.realm.par)
  }

  reign = play.reign
  court = try reign.revealed_court()
  Verdict {
    is_won: reign.is_won(),
    is_mapped: give_same_heights(play.sketch.circles(), court.circles),
    is_within_par: play.count_toward_par() <= reign.realm.par,
  }
}

// A monarch who's in the moat keeps no crowns, however fine the map.
pub fn Verdict.crowns(self) -> Crowns {
  claim result == if @is_won { [@is_won, @is_mapped, @is_within_par].count(it => it) } else { 0 }

  if not @is_won { return 0 }
  1 + (if @is_mapped { 1 } else { 0 }) + (if @is_within_par { 1 } else { 0 })
}

// A map is right if no trial could tell it from the truth, so the crown for it never needs luck.
pub spec fn is_true_map(sketch: Sketch, truth: [Circle]) -> Bool {
  every point: Point {
    Courtier.all.count(courtier => sketch.expects_approval(courtier, point))
      == truth.count(circle => is_within(circle, point))
  }
}

fn give_same_heights(drawn: [Circle], truth: [Circle]) -> Bool {
  claim result == (every point: Point { height_at(drawn, point) == height_at(truth, point) })

  proof every_point_is_listed()
  all_points.all(point => height_at(drawn, point) == height_at(truth, point))
}

// A player who lost is shown what would have won, less any decree that pleases nobody.
pub fn remedy_for(play: Play) -> List<Point> {
  claim result.is_empty() == (not play.reign.is_over() or play.reign.is_won())
  claim result.size <= decree_count
  claim if play.reign.revealed_court() is some(court) and not play.reign.is_won() {
    (every circle in court.circles {
      any star in result { is_within(circle, star) }
    })
      and (every star in result {
        any circle in court.circles { is_within(circle, star) }
      })
  }

  court = play.reign.revealed_court() else return []
  if play.reign.is_won() { return [] }
  court.solution.filter(decree => height_at(court.circles, decree) > 0)
}
