// The player's record over all their reigns.
import json { Json }

import ./realm { Realm }
import ./verdict { Crowns }

pub data Record { reigns: u32 = 0, wins: u32 = 0, best: Crowns = 0 }
Record is Json

pub data Annals { records: Map<Realm, Record> = Map() }
Annals is Json

pub fn Annals.record_in(self, realm: Realm) -> Record { @records.get(realm) else Record {} }

// Only a count that was edited by hand can reach its limit.
pub fn Annals.add(edit self, realm: Realm, crowns: Crowns) {
  spec before = old @record_in(realm)
  claim @record_in(realm).reigns == min(before.reigns + 1, u32.max_value())
  claim @record_in(realm).wins
    == min(before.wins + (if crowns == 0 { 0 } else { 1 }), u32.max_value())
  claim @record_in(realm).best == max(before.best, crowns)
  claim every other: Realm {
    other == realm or @record_in(other) == (old self).record_in(other)
  }

  claim never panics

  edit record = @records.get_or_insert(realm, Record {})
  if record.reigns < u32.max_value() { record.reigns += 1 }
  if crowns > 0 and record.wins < u32.max_value() { record.wins += 1 }
  record.best = max(record.best, crowns)
}

test "each realm keeps its own count, and its best result" {
  var annals = Annals {}
  annals.add(:duchy, 2)
  annals.add(:duchy, 0)
  annals.add(:duchy, 1)
  expect annals.record_in(:duchy) == Record { reigns: 3, wins: 2, best: 2 }
  expect annals.record_in(:barony) == Record {}
}

test "a record that was edited up to its limit stays there" {
  var annals = Annals {}
  annals.records[:duchy] = Record { reigns: u32.max_value(), wins: u32.max_value() }
  annals.add(:duchy, 2)
  expect annals.record_in(:duchy)
    == Record { reigns: u32.max_value(), wins: u32.max_value(), best: 2 }
}
