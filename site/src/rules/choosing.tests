import ./samples { is_crowded }
import ./saved { Saved }

fn is_crowded_court(realm: Realm, number: CourtNumber) -> Bool {
  is_crowded(deal(realm, number).circles.map(circle => circle.center))
}

fn day(text: Str) -> Date { Date.parse(text) else panic("that's no date") }

type Draw = Int where 0 <= it < draw_count

test "a random court has elbow room, and isn't the one that's sitting" (realm: Realm, draw: Draw) {
  first = random_number(realm, 20_270_109, draw)
  second = random_number(realm, first, draw)
  expect first != second
  expect not is_crowded_court(realm, first) and not is_crowded_court(realm, second)
}

test "the draws reach every court with elbow room, and no other" {
  set_time_limit(120s)
  realm = each(Realm.barony, Realm.duchy, Realm.kingdom, Realm.empire)
  numbers: List<CourtNumber> = List.filled_by(100, i => i + 1)
  drawn = Set.of(numbers.map(number => random_number(realm, 20_270_109, number - 1)))
  for number in numbers {
    expect drawn.has(number) == not is_crowded_court(realm, number)
  }

  expect 20 < drawn.size < 90
}

test "the last draw goes round to the first courts" {
  expect is_crowded_court(:empire, 99_999)
  expect random_number(:empire, 99_998, 99_997) == random_number(:empire, 99_998, 0)
}

test "any date's kingdom has elbow room" (date: Date) {
  expect not is_crowded_court(:kingdom, daily_number(date))
}

test "each day of two years has a kingdom of its own, which is never a random one" {
  set_time_limit(120s)
  numbers = day("2027-01-01").through(day("2028-12-31")).map(daily_number)
  expect Set.of(numbers).size == 731
  expect numbers.all(number => number > last_random_number)
}

// Releases must agree on these, or friends would get different kingdoms on the same date.
test "a date keeps its number, which is the date itself unless that court is crowded" {
  dates = ["2027-01-13", "2027-03-01", "2027-01-12", "2027-02-05", "2027-03-02"]
  expect dates.map(date => daily_number(day(date)))
    == [20_270_113, 20_270_332, 20_270_174, 20_271_405, 20_271_564]
  expect [20_270_301, 20_270_112, 20_270_143].all(number => is_crowded_court(:kingdom, number))
}

// The game picks a newcomer's court too.
expect not is_crowded_court(Saved {}.realm, Saved {}.number)

test number_other_than {
  7, 5           => 6
  7, 6           => 99_999
  99_999, 99_997 => 99_998
  20_270_109, 0  => 1
}
