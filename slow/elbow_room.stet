// Goes through every random number and every date, for the figures in README.md. It panics if a
// date has no court. It takes a few minutes:
//
//     stet build slow/elbow_room.stet && tmp/elbow_room
import parallel
import time { Date }

import ../site/src/rules/choosing { daily_number, draw_count, random_number }
import ../site/src/rules/realm { Realm }

// No random court has this number, so none is passed over for being the one just played.
const sitting = 20_270_109

fn survey_draws(realm: Realm) {
  draws = List.filled_by(draw_count, draw => draw)
  numbers = parallel.map(draws, draw => random_number(realm, sitting, draw))
  longest = draws.map(draw => (numbers[draw] - draw - 1).floor_mod(draw_count)).max() else 0
  Console.print("{realm.name}: {Set.of(numbers).size} courts, and at most {longest} passed over")
}

fn count_daily_courts(year: Int) -> Int {
  (some(first), some(last)) =
    (Date.of(year, 1, 1), Date.of(year, 12, 31)) else panic("that's no year")

  Set.of(first.through(last).map(daily_number)).size
}

fn main() {
  for realm in Realm.all { survey_draws(realm) }
  years = List.filled_by(10_000, year => year)
  Console.print("{parallel.map(years, count_daily_courts).sum()} dates have a court of their own")
}
