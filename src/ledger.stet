// The estimated deposit in each pressure vessel of one train.

must not panic

import maps
import ./deposit { Deposit, Kind }

// Why the ledger refused an event. A refused event changes nothing.
pub type Refusal = duplicate_vessel(Text)

// The vessels are kept by name, in the order in which they were added.
pub type Ledger { pub readonly vessels: Map<Text, Deposit>, pub readonly total: Deposit }
  // For each kind, the vessels add up to the train's recorded total.
  claim every kind: Kind { @total.mass(kind) == sum_of(@vessels, kind) }

pub fn sum_of(vessels: Map<Text, Deposit>, kind: Kind) -> i128 {
  maps.sum(vessels, deposit => deposit.mass(kind))
}

// Returns a train with no vessels.
pub fn Ledger.new() -> Ledger {
  claim result.vessels.is_empty()

  Ledger { vessels: Map(), total: Deposit {} }
}

// Adds a clean vessel to the train.
pub fn Ledger.add_vessel(edit self, name: Str) {
  claim fails == (old @vessels).has(name)
  claim if fails { identical(self, old self) } else { @vessels.get(name) == Deposit {} }
  claim every other: Text {
    other == name or @vessels.get(other) == (old @vessels).get(other)
  }

  if @vessels.has(name) { fail Refusal.duplicate_vessel(name) }
  @vessels[name] = Deposit {}
}
