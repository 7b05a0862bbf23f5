// The estimated deposit in each pressure vessel of one train.

must not panic

import maps
import ./cleaning { Cleaning }
import ./deposit { Deposit, Kind }
import ./filtration { Day }

// Why the ledger refused an event. A refused event changes nothing.
pub type Refusal =
  | duplicate_vessel(Text)
  | unknown_vessel(Text)
  | too_large  // A day's liters, or the train's milligrams of one kind, wouldn't fit in an Int.

Refusal is Shown {
  fn text(self) -> Text {
    match self {
      :duplicate_vessel(name) => "there's already a vessel called \"{name}\""
      :unknown_vessel(name) => "there's no vessel called \"{name}\""
      :too_large => "the day's flow or the train's deposit is too large to count"
    }
  }
}

// The vessels are kept by name, in the order in which they were added.
pub type Ledger { pub readonly vessels: Map<Text, Deposit>, pub readonly total: Deposit }
  // For each kind, the vessels add up to the train's recorded total.
  claim every kind: Kind { @total.mass(kind) == sum_of(@vessels, kind) }

pub fn sum_of(vessels: Map<Text, Deposit>, kind: Kind) -> i128 {
  claim result == vessels.values().sum(deposit => deposit.mass(kind))

  maps.sum(vessels, deposit => deposit.mass(kind))
}

// The milligrams of one kind in a vessel, which is 0 if the train has no such vessel.
pub spec fn Ledger.held(self, name: Text, kind: Kind) -> Int {
  if @vessels.get(name) is some(deposit) { deposit.mass(kind) } else { 0 }
}

// Returns a train with no vessels.
pub fn Ledger.new() -> Ledger {
  claim result.vessels.is_empty()

  Ledger { vessels: Map(), total: Deposit {} }
}

// Adds a clean vessel to the train.
pub fn Ledger.add_vessel(edit self, name: Str) fails Refusal {
  claim fails == (old @vessels).has(name)
  claim if fails { identical(self, old self) } else { @vessels.get(name) == Deposit {} }
  claim if succeeds { @vessels.keys() == (old @vessels).keys() + [name] }
  claim every other: Text {
    other == name or @vessels.get(other) == (old @vessels).get(other)
  }

  if @vessels.has(name) { fail Refusal.duplicate_vessel(name) }
  @vessels[name] = Deposit {}
}

fn Ledger.check_has(self, names: [Text]) {
  claim succeeds == every name in names { @vessels.has(name) }

  for name in names {
    if not @vessels.has(name) { fail Refusal.unknown_vessel(name) }
  }
}

// Adds a day's estimate to the vessels that had flow, and returns that estimate.
pub fn Ledger.record_day(edit self, day: Day) -> Deposit fails Refusal {
  spec before = old self

  claim succeeds
    == ((every name, _ in day.flows { before.vessels.has(name) })
      and day.can_be_counted()
      and every kind: Kind {
        before.total.mass(kind) + day.estimate(kind) <= Int.max_value()
      })

  claim if fails { identical(self, before) }
  claim @vessels.keys() == before.vessels.keys()

  // Across all vessels, the day adds exactly its estimate.
  claim if succeeds {
    every kind: Kind {
      sum_of(@vessels, kind) - sum_of(before.vessels, kind) == day.estimate(kind)
        and result.mass(kind) == day.estimate(kind)
    }
  }

  // Each vessel gains the share of its own flow, and one that was offline gains nothing.
  claim if succeeds {
    every name, flow in day.flows {
      every kind: Kind {
        day.feed.is_fair_share(
          kind,
          flow,
          @vessels[name].mass(kind) - before.vessels[name].mass(kind),
        )
      }
    }
  }

  claim if succeeds {
    every name, deposit in before.vessels {
      every kind: Kind {
        @vessels[name].mass(kind) == deposit.mass(kind) + day.share(name, kind)
      }
    }
  }

  claim every name: Text {
    day.flows.has(name) or @vessels.get(name) == before.vessels.get(name)
  }

  @check_has(day.flows.keys())
  split = day.split() else fail Refusal.too_large
  total = @total.plus(split.estimate) else fail Refusal.too_large

  for name, share in split.shares {
    invariant every kind: Kind {
      sum_of(@vessels, kind) + _rest.entry_list().sum(entry => entry.value.mass(kind))
        == total.mass(kind)
    }

    invariant every each: Text { @vessels.has(each) == before.vessels.has(each) }
    invariant @vessels.keys() == before.vessels.keys()
    invariant every each: Text {
      if split.shares.has(each) and not _rest.has(each) {
        @vessels.get(each) == before.vessels[each].plus(split.shares[each])
      } else {
        @vessels.get(each) == before.vessels.get(each)
      }
    }

    // No vessel holds more than the train, whose new total fits.
    prove every kind: Kind { @vessels[name].mass(kind) <= sum_of(@vessels, kind) }
    prove every kind: Kind {
      sum_of(@vessels, kind) + share.mass(kind) <= total.mass(kind)
    }

    @vessels[name] = @vessels[name].plus(share) else never
  }

  @total = total
  split.estimate
}

// Cleans the vessels that `cleaning` names, and returns what was removed from them all.
pub fn Ledger.clean(edit self, cleaning: Cleaning) -> Deposit fails Refusal {
  spec before = old self

  claim succeeds == every name in cleaning.vessels { before.vessels.has(name) }
  claim if fails { identical(self, before) }
  claim @vessels.keys() == before.vessels.keys()
  claim if succeeds {
    every name in cleaning.vessels {
      every kind: Kind {
        @vessels[name].mass(kind) == cleaning.leaves(kind, before.vessels[name].mass(kind))
      }
    }
  }

  claim if succeeds {
    every kind: Kind {
      result.mass(kind) == before.total.mass(kind) - @total.mass(kind)
    }
  }

  // No vessel gets dirtier, and those that aren't named don't change.
  claim every name, deposit in before.vessels { deposit.covers(@vessels[name]) }
  claim every name: Text {
    cleaning.vessels.has(name) or @vessels.get(name) == before.vessels.get(name)
  }

  @check_has(cleaning.vessels.keys())
  total_before = @total
  for name in cleaning.vessels {
    invariant every kind: Kind { @total.mass(kind) == sum_of(@vessels, kind) }
    invariant total_before.covers(@total)
    invariant every each: Text { @vessels.has(each) == before.vessels.has(each) }
    invariant @vessels.keys() == before.vessels.keys()
    invariant every each, deposit in before.vessels {
      if cleaning.vessels.has(each) and not _rest.has(each) {
        @vessels[each] == deposit.minus(cleaning.removed_from(deposit))
      } else {
        @vessels[each] == deposit
      }
    }

    removed = cleaning.removed_from(@vessels[name])
    @total = @total.minus(removed)
    @vessels[name] = @vessels[name].minus(removed)
  }

  total_before.minus(@total)
}

// Puts a new vessel in the place of the one with this name, and returns what the old one held.
pub fn Ledger.swap_vessel(edit self, name: Str) -> Deposit fails Refusal {
  claim succeeds == (old @vessels).has(name)
  claim if fails { identical(self, old self) }
  claim @vessels.keys() == (old @vessels).keys()
  claim if succeeds {
    @vessels.get(name) == Deposit {} and (old @vessels).get(name) == result
  }

  claim every other: Text {
    other == name or @vessels.get(other) == (old @vessels).get(other)
  }

  removed = @vessels.get(name) else fail Refusal.unknown_vessel(name)
  @total = @total.minus(removed)
  @vessels[name] = Deposit {}
  removed
}
