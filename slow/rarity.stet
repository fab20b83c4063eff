// Measures how often the Vizier can't tell, for the figures in README.md. It takes a few minutes:
//
//     stet build slow/rarity.stet && tmp/rarity
import parallel
import random { Rng }

import ../site/src/rules/chart { Point, all_points }
import ../site/src/rules/court { CourtNumber }
import ../site/src/rules/realm { Courtier, Realm }
import ../site/src/rules/reign { Reign }
import ../site/src/rules/sketch { Sketch }
import ../site/src/rules/vizier { Brief, advise }

const court_count = 500

// Each trial is the farthest from the others, of `candidates` random dots that lie within `reach`
// steps of the middle row and column.
table Spread | candidates: Int | reach: Int {
  even       | 8               | 6
  at_random  | 1               | 6
  bunched    | 1               | 3
}

fn next_trial(reign: Reign, spread: Spread, edit rng: Rng) -> Point? {
  untried = all_points.filter(dot => {
    max((dot.tax - 6).abs(), (dot.festivals - 6).abs()) <= spread.reach
      and reign.trial_at(dot) is none
  })

  if untried.is_empty() { return none }
  List.filled_by(spread.candidates, _ => untried[rng.below(untried.size)]).max_by(dot => {
    reign.trials
        .map(it => (it.decree.tax - dot.tax).pow(2) + (it.decree.festivals - dot.festivals).pow(2))
        .min()
      else 0
  })
}

// He's asked after every trial, with a full draft, and with the map as his advice has left it.
fn play(realm: Realm, number: CourtNumber, spread: Spread) -> (Int, Int) {
  var rng = random.new(number), reign = Reign(realm, number), stumped = 0
  var sketch = Sketch { draft: List.filled_by(3, _ => all_points[rng.below(all_points.size)]) }
  while reign.trials_left() > 0 {
    _ = reign.float(next_trial(reign, spread, edit rng) else break)
    match advise(Brief { realm, trials: copy reign.trials, sketch: copy sketch }) {
      some(report) => if report.correction is some(it) { sketch.place(it.courtier, it.ideal) }
      none => stumped += 1
    }
  }

  (stumped, reign.trials.size)
}

fn main() {
  numbers = List.filled_by(court_count, i => i + 1)
  for spread in Spread.all {
    for realm in Realm.all {
      counts = parallel.map(numbers, number => play(realm, number, spread))
      Console.print(
        "{spread.name}, {realm.name}: can't tell in {counts.sum(it => it.0)} of {counts.sum(it => it.1)}"
      )
    }
  }
}
