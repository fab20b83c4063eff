import crc

import ./pinned { pinned_checksum, pinned_courts, pinned_numbers }

// This measures with floats, and so shares nothing with the rule that it checks.
fn is_near(circle: Circle, point: Point) -> Bool {
  F64(point.tax - circle.center.tax).hypot(F64(point.festivals - circle.center.festivals))
    <= F64(circle.width) / 2.0 + 0.000001
}

test "three decrees please any court that's dealt" (realm: Realm, number: CourtNumber) {
  court = deal(realm, number)
  expect court.solution.size == 3 and court.circles.size == realm.seats
  expect court.circles.all(circle => court.solution.any(decree => is_near(circle, decree)))
  expect court == deal(realm, number)
}

test "the first courts of each realm are fun, and all differ" {
  realm = each(Realm.barony, Realm.duchy, Realm.kingdom, Realm.empire)
  var seen = Set<List<Circle>>()
  for number in 1..=25 {
    court = deal(realm, number)
    expect court.is_fun()
    expect court.circles.all(a => court.circles.count(b => a.center == b.center) == 1)
    seen.add(court.circles)
  }

  expect seen.size == 25
}

test "there's room for every courtier around every decree" {
  var rng = random.new(1)
  for decree in all_points {
    for courtier in Courtier.all {
      expect is_near(random_circle_around(decree, courtier, edit rng), decree)
    }
  }
}

test "no two decrees please a large court" {
  court = deal(:kingdom, each(1, 2, 3))
  expect not all_points.any(
    first => all_points.any(second => covers([first, second], court.circles))
  )
}

test "the decrees that a court needs are counted" {
  small = [2, 6, 10].map(tax => Circle {
    center: Point { tax: tax.clamp(0, 12), festivals: 2 },
    width: 4,
  })

  apart = Circle { center: Point { tax: 6, festivals: 10 }, width: 4 }
  expect decrees_needed(small[..2]) == 1
  expect decrees_needed(small) == 2
  expect decrees_needed(small + [apart]) == 3
}

test "the pinned courts are dealt as they always were" {
  for pinned in pinned_courts {
    expect deal(pinned.realm, pinned.number).circles.map(circle => circle.center) == pinned.ideals
  }
}

test "hundreds of courts in each realm are dealt as they always were" {
  set_time_limit(120s)
  realm = each(Realm.barony, Realm.duchy, Realm.kingdom, Realm.empire)
  var listing = ""
  for number in pinned_numbers() {
    court = deal(realm, number)
    for circle in court.circles {
      listing.add("{circle.center.tax},{circle.center.festivals},{circle.width} ")
    }

    for decree in court.solution { listing.add("{decree.tax},{decree.festivals} ") }
  }

  expect crc.crc32(0, listing) == pinned_checksum(realm)
}
