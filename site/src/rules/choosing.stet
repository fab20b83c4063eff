// Which court the game picks for the player. Saves and links rely on each number's court never
// changing, so a crowded court is passed over, and not dealt differently.
import ./chart { Circle }
import ./court { CourtNumber, deal }
import ./realm { Realm }

// Random courts have short numbers, which also keeps them apart from the daily ones.
const last_random_number = 99_999

// There's a draw for every short number but the one that's sitting.
pub const draw_count = last_random_number - 1

// The rule as the owner gives it: any two ideals are at least two steps apart, in tax or in days.
pub spec fn is_roomy(circles: [Circle]) -> Bool {
  every i, a in circles {
    every j, b in circles {
      i == j
        or (a.center.tax - b.center.tax).abs() >= 2
        or (a.center.festivals - b.center.festivals).abs() >= 2
    }
  }
}

fn has_elbow_room(realm: Realm, number: CourtNumber) -> Bool {
  claim result == is_roomy(deal(realm, number).circles)

  circles = deal(realm, number).circles
  for seat, circle in circles {
    if circles[..seat].any(other => other.center.is_neighbor_of(circle.center)) { return false }
  }

  true
}

// Turns a random draw into a court's number, going on to the next draw while the court is crowded.
pub fn random_number(realm: Realm, sitting: CourtNumber, draw: Int) -> CourtNumber {
  require 0 <= draw < draw_count
  claim is_roomy(deal(realm, result).circles)
  claim result != sitting and result <= last_random_number

  for passed_over in 0..draw_count {
    number = number_other_than(sitting, (draw + passed_over) % draw_count)
    if has_elbow_room(realm, number) { return number }
  }

  panic("every realm has thousands of courts with elbow room")
}

// A player who asks for another court has to get one.
fn number_other_than(sitting: CourtNumber, draw: Int) -> CourtNumber {
  require 0 <= draw < draw_count
  claim result != sitting and result <= last_random_number

  if draw + 1 == sitting { last_random_number } else { draw + 1 }
}
