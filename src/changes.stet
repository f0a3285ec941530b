// Compares an elevator's charges before and after a correction or a withdrawal.
import json { Json }
import ./history { Charge, History }

// `after` is none if the visit's report was withdrawn.
pub data ChargeChange { visit: Text, before: Charge, after: Charge? }
pub ChargeChange is Json { writes_null = true }

// Lists the visits of `earlier` whose charges are different in `later`.
pub fn between(earlier: History, later: History) -> List<ChargeChange> {
  claim every change in result {
    earlier.charge_of(change.visit) == some(change.before)
      and later.charge_of(change.visit) == change.after
      and change.after != some(change.before)
  }

  claim every entry in earlier.entries {
    if later.charge_of(entry.id) != earlier.charge_of(entry.id) {
      any change in result { change.visit == entry.id }
    }
  }

  var current = Map<Text, Charge>(), changes = List<ChargeChange>()
  for position, entry in later.entries {
    invariant every id: Text {
      current.get(id)
        == if later.position(id) is some(at) and at < position { later.charge_of(id) } else { none }
    }

    prove later.position(entry.id) == some(position)
    current[entry.id] = later.charge(position)
  }

  for position, entry in earlier.entries {
    before = earlier.charge(position)
    after = current.get(entry.id)
    prove earlier.position(entry.id) == some(position)
    prove earlier.charge_of(entry.id) == some(before)
    prove later.charge_of(entry.id) == after
    if after != before {
      changes.push(ChargeChange { visit: entry.id, before, after })
    }
  }

  changes
}
