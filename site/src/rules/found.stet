// What a player can count on once they've found everyone. There's nothing here but proofs.
import ./chart { Circle, Point, is_within }
import ./play { Play }
import ./realm { Courtier }
import ./sketch { Sketch }
import ./verdict { judge }

// The reign is over, and each courtier is drawn on their true ideal.
pub spec fn has_found_everyone(play: Play) -> Bool {
  play.reign.revealed_court() is some(court)
    and (every seat, circle in court.circles {
      play.sketch.ideals.get(Courtier.all[seat]) == circle.center
    })
}

// They're never denied the crown for the map.
pub proof fn finding_everyone_is_enough(play: Play) {
  claim if has_found_everyone(play) { judge(play)?.is_mapped == true }

  court = play.reign.revealed_court() else return
  if every seat, circle in court.circles { play.sketch.circle_of(Courtier.all[seat]) == circle } {
    prove every point: Point {
      Courtier.all.count(it => play.sketch.expects_approval(it, point))
        == court.circles.count(it => is_within(it, point))
    } by {
      counts_agree(play.sketch, court.circles, point, Courtier.all.size)
    }
  }
}

// The warning before a proclamation comes exactly when it would lose.
pub proof fn true_map_foretells(play: Play) {
  claim if has_found_everyone(play) {
    play.sketch.left_out(play.reign.realm).is_empty() == play.reign.is_won()
  }

  court = play.reign.revealed_court() else return
  if has_found_everyone(play) {
    prove every seat, circle in court.circles {
      play.sketch.circle_of(Courtier.all[seat]) == circle
    }
  }
}

// This goes through the first `seats` seats, of which the last few may be empty.
pub proof fn counts_agree(sketch: Sketch, truth: [Circle], point: Point, seats: Int) {
  require 0 <= seats <= Courtier.all.size
  require every seat, courtier in Courtier.all { sketch.circle_of(courtier) == truth.get(seat) }
  claim Courtier.all[..seats].count(it => sketch.expects_approval(it, point))
    == truth[..min(seats, truth.size)].count(it => is_within(it, point))

  if seats > 0 { counts_agree(sketch, truth, point, seats - 1) }
}
