import ./chart { height_at }
import ./court { CourtNumber, deal }
import ./samples { at }

fn example_of(courts: Courts) -> List<Circle>? {
  var patience = Patience { looks: 10_000_000 }
  courts.example(edit patience)
}

test "a court is found that gives the heights of any that's dealt" (
  realm: Realm,
  number: CourtNumber,
  decrees: List<Point>,
) {
  truth = deal(realm, number).circles
  trials = decrees.map(decree => Trial { decree, height: height_at(truth, decree) })
  court = example_of(Courts.fitting(realm, trials)) else panic("the true court fits")
  expect court.map(circle => circle.width) == truth.map(circle => circle.width)
  expect court.all(circle => circle.center.is_inland())
  expect trials.all(trial => height_at(court, trial.decree) == trial.height)
}

test "courtiers may share a dot, but nobody is on the rim" {
  var courts = Courts.fitting(:barony, [Trial { decree: at(6, 6), height: 3 }])
  expect example_of(courts.with_ideal(:jester, at(0, 6))) is none
  for courtier in Realm.barony.courtiers() { courts = courts.with_ideal(courtier, at(5, 5)) }
  expect example_of(courts)?.map(circle => circle.center) == [at(5, 5), at(5, 5), at(5, 5)]
}

// Only the Jester reaches both of these, and only from halfway between them.
const far_apart: List<Trial> = [
  Trial { decree: at(2, 6), height: 2 },
  Trial { decree: at(10, 6), height: 2 },
]

test "sifting leaves just the places that some court uses" {
  var courts = Courts.fitting(:barony, far_apart), patience = Patience { looks: 1_000_000 }
  courts.sift(edit patience)
  expect courts.places[0] == Places.of([at(6, 6)])
  expect courts.places[2].has(at(5, 6)) and not courts.places[2].has(at(6, 6))
}

test "a height or a draft narrows the courts" {
  courts = Courts.fitting(:barony, far_apart)
  expect example_of(courts.with_height(at(6, 2), 0, 0)) is none
  expect example_of(courts.with_height(at(6, 1), 0, 0)) is not none
  expect example_of(courts.leaving_out(:jester, [at(0, 0), at(6, 2)])) is none
  expect example_of(courts.leaving_out(:jester, [at(0, 0), at(6, 1)])) is not none
}

test "a search that runs out of patience gives no answer" {
  var patience = Patience { looks: 3 }
  expect Courts.fitting(:barony, far_apart).example(edit patience) fails TooLong {}
}
