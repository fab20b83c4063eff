import random

import ./court { CourtNumber, deal }
import ./samples { at, dots, grid_of, seventeen_doubts, thirty_six_trials, twenty_trials }

const true_map: List<Point> = dots([(20, 6), (35, 10), (55, 10)])

// The ideals are in the order of the seats.
fn brief_on(
  realm: Realm,
  number: CourtNumber,
  decrees: [Point],
  ideals: [Point] = [],
  draft: [Point] = [],
) -> Brief {
  truth = deal(realm, number).circles
  var sketch = Sketch { draft }
  for seat, ideal in ideals { sketch.place(Courtier.all[seat], ideal) }
  Brief {
    realm,
    trials: decrees.map(it => Trial { decree: it, height: height_at(truth, it) }),
    sketch,
  }
}

fn report_on(brief: Brief) -> Report { advise(brief) else panic("he can't tell") }

test "with an empty map, he places the Jester and marks the dots in doubt" {
  report = report_on(brief_on(:barony, 1, twenty_trials))
  expect report.correction == Correction { courtier: :jester, ideal: at(4, 6) }
  expect report.doubts.sorted_by(it => (it.tax, it.festivals)) == seventeen_doubts
  expect report.at_risk is none and not report.calls_decrees_safe()
}

test "a tie goes to the lower tax, and then to fewer days" {
  report = report_on(brief_on(:barony, 1, [at(10, 2)], ideals: [at(10, 2)]))
  expect report.correction == Correction { courtier: :jester, ideal: at(6, 1) }
}

test "a courtier who could be where they're drawn stands, even if it's the wrong place" {
  trials = grid_of([5, 20, 35, 50], [3, 6, 9, 12])
  report = report_on(brief_on(:barony, 1, trials, ideals: dots([(35, 9), (35, 10)])))
  expect report.correction == Correction { courtier: :duchess, ideal: at(3, 6) }
  expect report.doubts.size == 53
}

test "a map can fit without being called true, and decrees are judged by every fitting court" {
  (second, at_risk) = each((at(7, 7), [Courtier.duchess].list()), (at(7, 8), List<Courtier>()))
  draft = [at(4, 6), second, at(11, 10)]
  report = report_on(brief_on(:barony, 1, twenty_trials, ideals: true_map, draft: draft))
  expect report.correction is none and report.doubts.size == 17 and not report.calls_map_true()
  expect report.at_risk == at_risk and report.calls_decrees_safe() == at_risk.is_empty()
}

test "a map is called true only if it fits and no dot is in doubt" {
  trials = twenty_trials + dots([(35, 7), (55, 6)])
  expect report_on(brief_on(:barony, 1, trials, ideals: true_map)).calls_map_true()
  unfinished = report_on(brief_on(:barony, 1, trials, ideals: true_map[..2]))
  expect unfinished.doubts.is_empty() and not unfinished.calls_map_true()
}

test "he can reckon an empire" {
  report = report_on(brief_on(:empire, 4242, thirty_six_trials))
  expect report.correction == Correction { courtier: :jester, ideal: at(6, 9) }
  expect report.doubts.size == 66
}

// The claims would all hold of a Vizier who could never tell. slow/rarity.stet measures more
// widely.
test "he can tell after each trial of a well-spread empire" {
  set_time_limit(120s)
  number = each(1..=6)

  // Taking every 62nd dot, round and round the chart, keeps the trials apart.
  decrees = List.filled_by(60, i => all_points[(number + 62 * i) % all_points.size])
  for count in 1..=60 {
    expect advise(brief_on(:empire, number, decrees[..count])) is not none
  }
}

test "a courtier on the rim is corrected" {
  report = report_on(brief_on(:barony, 1, thirty_six_trials, ideals: [at(0, 6)]))
  expect report.correction == Correction { courtier: :jester, ideal: at(4, 6) }
}

test "if his patience runs out at any point, he says nothing rather than something else" {
  brief = brief_on(:barony, 1, twenty_trials, ideals: true_map, draft: true_map)
  answers = List.filled_by(60, i => advise(brief, patience: Patience { looks: 500 * i }))
  expect answers[0] is none and answers.last() is some(some(_))
  expect answers.all(answer => answer is none or answer == answers[59])
}

// The model lists every fitting court, and follows README.md's words. It measures with floats.
fn distance(from: Point, to: Point) -> F64 {
  F64((from.tax - to.tax).pow(2) + (from.festivals - to.festivals).pow(2)).sqrt()
}

fn approves(seat: Int, ideal: Point, decree: Point) -> Bool {
  distance(ideal, decree) <= [4.0, 3.5, 3.0, 2.5, 4.5, 2.0][seat]
}

fn notches(ideals: [Point], decree: Point) -> Int {
  var count = 0
  for seat, ideal in ideals {
    if approves(seat, ideal, decree) { count += 1 }
  }

  count
}

fn list_fitting(brief: Brief, seated: [Point]) -> List<List<Point>> {
  unseated = brief.realm.seats - seated.size
  if not brief.trials.all(it => 0 <= it.height - notches(seated, it.decree) <= unseated) {
    return []
  }

  if unseated == 0 { return [seated] }
  all_points
    .filter(it => it.tax is 1..=11 and it.festivals is 1..=11)
    .flat_map(ideal => list_fitting(brief, seated + [ideal]))
}

fn model_correction(brief: Brief, take courts: List<List<Point>>) -> Correction? {
  for seat in 0..brief.realm.seats {
    drawn = brief.sketch.ideals.get(Courtier.all[seat])
    if courts.any(court => court[seat] == drawn) {
      courts.retain(court => court[seat] == drawn)
      continue
    }

    from = drawn else at(6, 6)
    places = courts.map(court => court[seat])
    least = places.map(it => distance(from, it)).min()
    ideal = places.filter(it => distance(from, it) == least).min_by(it => (it.tax, it.festivals))
    return Correction { courtier: Courtier.all[seat], ideal: ideal else panic("a court fits") }
  }

  none
}

fn model_report(brief: Brief) -> Report {
  (courts, draft) = (list_fitting(brief, []), brief.sketch.draft)
  at_risk = Courtier.all[..brief.realm.seats].filter(
    it => courts.any(court => not draft.any(decree => approves(Int(it), court[Int(it)], decree)))
  )

  Report {
    correction: model_correction(brief, courts),
    doubts: all_points.filter(dot => courts.any(it => notches(it, dot) != notches(courts[0], dot))),
    at_risk: if draft.size == 3 { at_risk } else { none },
  }
}

test "he says what a list of every fitting court says" {
  set_time_limit(120s)
  (realm, fewest_trials) =
    each((Realm.barony, 8), (Realm.duchy, 20), (Realm.kingdom, 36), (Realm.empire, 48))
  number = each(1..=8)
  var rng = random.new(number), shuffled = copy all_points
  rng.shuffle(edit shuffled)
  court = deal(realm, number)
  draft = if rng.below(4) == 0 { shuffled[100..102] } else { court.solution }
  var brief = brief_on(realm, number, shuffled[..fewest_trials + rng.below(12)], draft: draft)

  // Most are drawn truly, and the others are a step out, anywhere at all or off the map.
  for seat, circle in court.circles {
    ideal: Point? = match rng.below(12) {
      0 => none
      1 => shuffled[120 + seat]
      2 | 3 => circle.center.moved(1, 0)
      else => circle.center
    }

    brief.sketch.place(Courtier.all[seat], ideal)
  }

  expect advise(brief) == model_report(brief)
}
