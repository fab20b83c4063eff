// A court is the secret of a reign: where each courtier's circle lies.
import random { Rng }

import ./chart { Circle, Point, all_points, covers, is_listed, is_within, last_step }
import ./realm { Courtier, Realm }

pub const decree_count = 3
pub const numerals: List<Text> = ["I", "II", "III"]

// The dealer looks this many times for a court that's fun, and then settles for any that can be
// won.
const deal_attempts = 200

pub type CourtNumber = Int where 1 <= it <= 99_999_999

// The circles are in the order of the courtiers' seats. No court can be built without a solution.
pub type Court { pub readonly circles: List<Circle>, pub readonly solution: List<Point> }
  claim @solution.size == decree_count
  claim every circle in @circles {
    any decree in @solution { is_within(circle, decree) }
  }
  // A circle that hung half off the chart would be tedious to hunt for.
  claim every circle in @circles { circle.center.is_inland() }

// The same realm and number always give the same court, so that one can be saved or shared.
pub fn deal(realm: Realm, number: CourtNumber) -> Court {
  claim result.circles.size == realm.seats
  claim every seat, circle in result.circles { circle.width == Courtier.all[seat].width }
  claim never panics
  claim terminates

  var rng = random.stream(number, realm.seats)
  for _ in 1..deal_attempts {
    court = deal_around_solution(realm, edit rng)
    if court.is_fun() { return court }
  }

  deal_around_solution(realm, edit rng)
}

// The three decrees are drawn first, and each courtier is then put within reach of one of them.
fn deal_around_solution(realm: Realm, edit rng: Rng) -> Court {
  claim result.circles.size == realm.seats
  claim every seat, circle in result.circles { circle.width == Courtier.all[seat].width }

  solution: List<Point> = [random_point(edit rng), random_point(edit rng), random_point(edit rng)]
  var circles = List<Circle>()
  for courtier in realm.courtiers() {
    circles.push(random_circle_around(solution[rng.below(decree_count)], courtier, edit rng))
  }

  Court { circles, solution }
}

// `below` is promised to give the same numbers in later releases of Stet, and `between` isn't.
fn random_point(edit rng: Rng) -> Point {
  Point { tax: rng.below(last_step + 1), festivals: rng.below(last_step + 1) }
}

fn random_circle_around(decree: Point, courtier: Courtier, edit rng: Rng) -> Circle {
  claim is_within(result, decree) and result.center.is_inland() and result.width == courtier.width

  width = courtier.width
  centers =
    all_points.filter(center => center.is_inland() and Circle { center, width }.contains(decree))

  // There's always a center to choose, since any circle reaches the rim from one step inside it.
  spec nearest_inland = Point {
    tax: decree.tax.clamp(1, last_step - 1),
    festivals: decree.festivals.clamp(1, last_step - 1),
  }

  proof is_listed(nearest_inland)
  prove centers.has(nearest_inland)
  Circle { center: centers[rng.below(centers.size)], width }
}

// Two courtiers with one ideal would hide each other on the chart. Three who need three decrees
// would never overlap, so the smallest court needs just two.
fn Court.is_fun(self) -> Bool {
  Set.of(@circles.map(circle => circle.center)).size == @circles.size
    and decrees_needed(@circles) == min(decree_count, @circles.size - 1)
}

// The fewest decrees that please a court, given that three do.
fn decrees_needed(circles: [Circle]) -> Int {
  var everyone = 0
  for seat in 0..circles.size { everyone |= 1 << seat }
  factions = Set.of(all_points.map(point => faction_at(circles, point)))
  if factions.has(everyone) { return 1 }
  for first in factions {
    for second in factions {
      if (first | second) == everyone { return 2 }
    }
  }

  3
}

// Those who approve of a decree, with a bit for each seat.
fn faction_at(circles: [Circle], decree: Point) -> Int {
  require circles.size <= Courtier.all.size

  var faction = 0
  for seat, circle in circles {
    if circle.contains(decree) { faction |= 1 << seat }
  }

  faction
}
