// Which court the game picks for the player. Saves and links rely on each number's court never
// changing, so a crowded court is passed over, and not dealt differently.
import time { Date }

import ./chart { Circle }
import ./court { CourtNumber, deal }
import ./realm { Realm }

// Random courts have short numbers, which also keeps them apart from the daily ones.
const last_random_number = 99_999

// There's a draw for every short number but the one that's sitting.
pub const draw_count = last_random_number - 1

// The rule as the owner gives it: any two ideals are at least two steps apart, in tax or in days.
pub spec fn is_roomy(circles: [Circle]) -> Bool {
  every i, a in circles {
    every j, b in circles {
      i == j
        or (a.center.tax - b.center.tax).abs() >= 2
        or (a.center.festivals - b.center.festivals).abs() >= 2
    }
  }
}

fn has_elbow_room(realm: Realm, number: CourtNumber) -> Bool {
  claim result == is_roomy(deal(realm, number).circles)

  circles = deal(realm, number).circles
  for seat, circle in circles {
    if circles[..seat].any(other => other.center.is_neighbor_of(circle.center)) { return false }
  }

  true
}

// Turns a random draw into a court's number, going on to the next draw while the court is crowded.
pub fn random_number(realm: Realm, sitting: CourtNumber, draw: Int) -> CourtNumber {
  require 0 <= draw < draw_count
  claim is_roomy(deal(realm, result).circles)
  claim result != sitting and result <= last_random_number

  for passed_over in 0..draw_count {
    number = number_other_than(sitting, (draw + passed_over) % draw_count)
    if has_elbow_room(realm, number) { return number }
  }

  panic("every realm has thousands of courts with elbow room")
}

// A player who asks for another court has to get one.
fn number_other_than(sitting: CourtNumber, draw: Int) -> CourtNumber {
  require 0 <= draw < draw_count
  claim result != sitting and result <= last_random_number

  if draw + 1 == sitting { last_random_number } else { draw + 1 }
}

// The number of a date's kingdom is that date, such as 20270113, unless its court is crowded. The
// spare numbers have days and months that no calendar does, so they're no other date's.
pub fn daily_number(date: Date) -> CourtNumber {
  spec plain = date.year * 10_000 + date.month * 100 + date.day
  claim is_roomy(deal(:kingdom, result).circles)
  claim date_behind(result) == (date.year, date.month, date.day)
  claim if is_roomy(deal(:kingdom, plain).circles) { result == plain }

  for extra_months in 0..=84 by 12 {
    for extra_days in 0..=62 by 31 {
      number = date.year * 10_000 + (date.month + extra_months) * 100 + date.day + extra_days
      if has_elbow_room(:kingdom, number) { return number }
    }
  }

  panic("slow/elbow_room.stet finds a court for every date")
}

// A daily number tells its year, month and day, so no two dates can share one.
pub spec fn date_behind(number: Int) -> (Int, Int, Int) {
  (number / 10_000, (number / 100 % 100 - 1) % 12 + 1, (number % 100 - 1) % 31 + 1)
}
