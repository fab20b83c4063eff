// Saved reigns and links hold only a court's realm and number, so the dealer must go on dealing
// what it always has. If a test fails against these, undo the change, and don't update them.
import ./chart { Point }
import ./court { CourtNumber }
import ./realm { Realm }
import ./samples { at }

pub data Pinned { realm: Realm, number: CourtNumber, ideals: List<Point> }

// There's a court from each realm, with the last random number, a daily one and the largest.
pub const pinned_courts: List<Pinned> = [
  Pinned { realm: :barony, number: 99_999, ideals: [at(10, 3), at(1, 11), at(2, 10)] },
  Pinned { realm: :duchy, number: 77, ideals: [at(1, 11), at(4, 10), at(9, 10), at(1, 2)] },
  Pinned {
    realm: :kingdom,
    number: 20_270_109,
    ideals: [at(3, 10), at(10, 10), at(11, 6), at(2, 1), at(6, 10)],
  },
  Pinned {
    realm: :empire,
    number: 99_999_999,
    ideals: [at(7, 10), at(7, 5), at(1, 6), at(8, 4), at(2, 10), at(9, 8)],
  },
]

// A change might move one court in a hundred, so this covers 400 in each realm: the first ones,
// others spread over the random numbers, the first of each month, and some that only a link gives.
pub fn pinned_numbers() -> List<CourtNumber> {
  var numbers = List<CourtNumber>()
  for i in 0..100 {
    first_of_month = (2027 + i / 12) * 10_000 + (i % 12 + 1) * 100 + 1
    for number in [1 + i, 1000 + 997 * i, first_of_month, 99_999_999 - 999_983 * i] {
      numbers.push(CourtNumber.of(number) else panic("that's no court's number"))
    }
  }

  numbers
}

// The CRC-32 of those courts' circles and solutions.
pub table pinned_checksum(realm: Realm) -> u32 {
  :barony  => 3608425024
  :duchy   => 18749882
  :kingdom => 1079597633
  :empire  => 50745241
}
