// The proofs that the Vizier is never wrong. A proclamation changes nothing that he sees, so each
// is about the report that he'd have given just before it.
import ./chart { Circle, Point, is_within }
import ./found { counts_agree, has_found_everyone }
import ./play { Play }
import ./realm { Courtier }
import ./reckoning { height_in }
import ./verdict { is_true_map }
import ./vizier { Report, is_right }

pub proof fn map_called_true_is_true(play: Play, report: Report) {
  require is_right(play.brief(), report) and report.calls_map_true()
  claim if play.reign.revealed_court() is some(court) { is_true_map(play.sketch, court.circles) }

  court = play.reign.revealed_court() else return
  brief = play.brief()
  prove brief.allows(court.circles)
  prove every drawn: List<Circle> {
    if brief.allows(drawn) and brief.draws(drawn, brief.realm.seats) {
      is_true_map(play.sketch, court.circles)
    }
  } by {
    prove every point: Point {
      Courtier.all.count(it => play.sketch.expects_approval(it, point))
        == court.circles.count(it => is_within(it, point))
    } by {
      counts_agree(play.sketch, drawn, point, Courtier.all.size)
      prove not brief.is_in_doubt(point)
      prove height_in(drawn, point) == height_in(court.circles, point)
    }
  }
}

pub proof fn decrees_called_safe_win(play: Play, report: Report) {
  require is_right(play.brief(), report) and report.calls_decrees_safe()
  claim if play.reign.is_over() { play.reign.is_won() }

  court = play.reign.revealed_court() else return
  prove play.brief().allows(court.circles)
}

pub proof fn found_court_is_never_corrected(play: Play, report: Report) {
  require is_right(play.brief(), report)
  claim if has_found_everyone(play) { report.correction is none }

  court = play.reign.revealed_court() else return
  correction = report.correction else return
  seat = correction.courtier.seat()
  prove if play.brief().draws(court.circles, seat) {
    play.brief().could_seat(correction.courtier, court.circles[seat].center)
  }
}
