import ./samples { at }
import ./chart

// In this court the Jester is at (4, 6) with radius 4, the Duchess at (7, 10) with radius 3.5, and
// the Bishop at (11, 10) with radius 3.
fn first_barony() -> Reign { Reign(:barony, 1) }

// Saved games and shared links hold only a court's number, so the dealer mustn't change.
expect first_barony().court.circles.map(circle => circle.center)
  == [at(4, 6), at(7, 10), at(11, 10)]

test "a trial records the number of circles around it" {
  var reign = first_barony()
  for decree in [at(0, 0), at(0, 6), at(6, 8), at(8, 10), at(0, 7)] {
    expect reign.float(decree) == :floated
  }

  expect reign.trials.map(trial => trial.height) == [0, 1, 2, 2, 0]
  expect reign.trials_left() == 31
}

test "when the trials run out, an old one can still be recalled" {
  var reign = first_barony()
  for decree in chart.all_points[..36] { expect reign.float(decree) == :floated }
  expect reign.float(at(12, 12)) == :out_of_trials
  expect reign.float(at(4, 2)) == :recalled
  expect reign.latest_trial == Trial { decree: at(4, 2), height: 1 }
  expect reign.trials.size == 36
}

test "the court stays secret until three decrees are proclaimed, and that happens once" {
  var reign = first_barony()
  expect not reign.proclaim([at(4, 6), at(9, 10)])
  expect reign.revealed_court() is none and not reign.is_won()
  expect reign.pleased_by([at(4, 6)]).is_empty()

  expect reign.proclaim([at(4, 6), at(7, 10), at(0, 0)])
  expect reign.revealed_court() is not none and not reign.is_won()
  expect reign.pleased_by([at(4, 6), at(11, 10)]) == [Courtier.jester, Courtier.bishop]
  expect reign.under_throne(2) == Trial { decree: at(7, 10), height: 1 }
  expect not reign.proclaim([at(4, 6), at(7, 10), at(11, 10)])
  expect reign.float(at(1, 1)) == :too_late
}

test "any reign can be won, whatever was floated" (
  realm: Realm,
  number: CourtNumber,
  decrees: List<Point>,
) {
  var reign = Reign(realm, number)
  for decree in decrees { _ = reign.float(decree) }
  expect reign.court == deal(realm, number)
  reign.proclaim(copy reign.court.solution)
  expect reign.is_won()
}
