// How a finished reign is judged.
import ./chart { Circle, all_points, height_at }
import ./reign { Reign }
import ./sketch { Sketch }

pub type Crowns = Int where 0 <= it <= 3

pub data Verdict { is_won: Bool, is_mapped: Bool, is_within_par: Bool }

// There's no verdict until the reign is over, since it would give the secret away.
pub fn judge(reign: Reign, sketch: Sketch) -> Verdict? {
  claim (result is none) == not reign.is_over()
  claim if result is some(verdict) { (verdict.crowns() > 0) == reign.is_won() }

  court = try reign.revealed_court()
  Verdict {
    is_won: reign.is_won(),
    is_mapped: give_same_heights(sketch.circles(), court.circles),
    is_within_par: reign.trials.size <= reign.realm.par,
  }
}

// A map is right if no trial could tell it from the truth, so the crown for it never needs luck.
fn give_same_heights(drawn: [Circle], truth: [Circle]) -> Bool {
  all_points.all(point => height_at(drawn, point) == height_at(truth, point))
}

// A monarch who's in the moat keeps no crowns, however fine the map.
pub fn Verdict.crowns(self) -> Crowns {
  if not @is_won { return 0 }
  1 + (if @is_mapped { 1 } else { 0 }) + (if @is_within_par { 1 } else { 0 })
}
