// Who sits at court, and how hard each realm is to rule.
import json { Json }

import ./chart { Width }

// The size of a courtier's circle is common knowledge. Only its place is secret.
pub table Courtier | title: Str   | width: Width {
  jester           | "Jester"     | 8
  duchess          | "Duchess"    | 7
  bishop           | "Bishop"     | 6
  treasurer        | "Treasurer"  | 5
  astrologer       | "Astrologer" | 9
  general          | "General"    | 4
}

// A reign has `trial_limit` trial decrees, and earns a crown by using no more than `par`.
pub table Realm | title: Str | seats: Size | par: Size | trial_limit: Size {
  barony        | "Barony"   | 3           | 24        | 36
  duchy         | "Duchy"    | 4           | 30        | 44
  kingdom       | "Kingdom"  | 5           | 36        | 52
  empire        | "Empire"   | 6           | 42        | 60
}

pub Courtier is Json
pub Realm is Json

claim every realm: Realm {
  realm.seats <= Courtier.all.size and realm.par < realm.trial_limit
}

// A courtier's seat is their position in this list, and is the same in every realm.
pub fn Realm.courtiers(self) -> List<Courtier> { Courtier.all[..@seats] }

pub fn Realm.next(self) -> Realm? { Realm.all.get(Int(self) + 1) }

pub fn Courtier.seat(self) -> Int { Int(self) }
