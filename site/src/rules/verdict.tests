import ./chart { Point }
import ./samples { at }

const winning: List<Point> = [at(4, 6), at(9, 10), at(0, 0)]
const losing: List<Point> = [at(4, 6), at(7, 10), at(0, 0)]

// The Bishop's ideal in this court is (11, 10).
fn crowns_for(trials: Int, bishop: Point?, decrees: [Point]) -> Int? {
  var reign = Reign(:barony, 1), sketch = Sketch {}
  for decree in all_points[..trials] { _ = reign.float(decree) }
  sketch.place(:duchess, at(7, 10))
  sketch.place(:jester, at(4, 6))
  sketch.place(:bishop, bishop)
  reign.proclaim(decrees)
  (try judge(reign, sketch)).crowns()
}

test "a win earns a crown, with one more for a true map and one for keeping to par" {
  expect crowns_for(24, at(11, 10), winning) == 3
  expect crowns_for(25, at(11, 10), winning) == 2
  expect crowns_for(24, at(11, 11), winning) == 2
  expect crowns_for(25, none, winning) == 1
}

test "a loss earns nothing, and an unfinished reign isn't judged" {
  expect crowns_for(0, at(11, 10), losing) == 0
  expect crowns_for(0, at(11, 10), []) is none
}
