import ./realm { Realm }
import ./reign { Reign }
import ./samples { at }

const winning: List<Point> = [at(4, 6), at(9, 10), at(0, 0)]
const losing: List<Point> = [at(4, 6), at(7, 10), at(0, 0)]

// The Bishop's ideal in this court is (11, 10).
fn crowns_for(trials: Int, bishop: Point?, decrees: [Point]) -> Int? {
  (try judge(played(trials, bishop, decrees))).crowns()
}

fn played(trials: Int, bishop: Point?, decrees: [Point]) -> Play {
  var play = Play(Reign(:barony, 1), Sketch {})
  for decree in all_points[..trials] { _ = play.float(decree) }
  play.place(:duchess, at(7, 10))
  play.place(:jester, at(4, 6))
  play.place(:bishop, bishop)
  for decree in decrees { _ = play.toggle_decree(decree) }
  _ = play.proclaim()
  play
}

test "a win earns a crown, with one more for a true map and one for keeping to par" {
  expect crowns_for(24, at(11, 10), winning) == 3
  expect crowns_for(25, at(11, 10), winning) == 2
  expect crowns_for(24, at(11, 11), winning) == 2
  expect crowns_for(25, none, winning) == 1
}

test "an audience counts as a trial toward par" {
  (trials, crowns) = each((23, 3), (24, 2))
  var play = played(trials, at(11, 10), winning[..2])
  expect play.consult() == :reported and play.toggle_decree(winning[2]) and play.proclaim()
  expect judge(play)?.crowns() == crowns
}

test "a loss earns nothing, and an unfinished reign isn't judged" {
  expect crowns_for(0, at(11, 10), losing) == 0
  expect crowns_for(0, at(11, 10), []) is none
}

// This court was dealt around (3, 4), (9, 12) and (2, 0), and nobody likes the last.
test "only a loss is shown the decrees that would have won" {
  expect remedy_for(played(0, none, losing)) == [at(3, 4), at(9, 12)]
  expect remedy_for(played(0, none, winning)).is_empty()
  expect remedy_for(played(0, none, [])).is_empty()
}

// The claims take the pars from the table, so they wouldn't notice a slip in it.
expect Realm.all.map(it => (it.seats, it.par, it.trial_limit))
  == [(3, 24, 36), (4, 30, 44), (5, 36, 52), (6, 42, 60)]
