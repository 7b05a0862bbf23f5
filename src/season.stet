// The state of a train, and how one entry of its log changes that.

part proofs/season

must not panic

import time { Date }
import ./deposit { Kind }
import ./due { Limit, Limits, Measure }
import ./entry { Entry, Event }
import ./history {
  are_new, date_after, fits, limit_after, limit_after_entry, mass_after, mass_after_event,
  names_only, train_after,
}
import ./ledger { Ledger }

// Where a log ends up. `limits` is none if no limit is left. `last_date` is the date of the last
// event of any kind, or none if there was no event.
pub data Season { ledger: Ledger, limits: Limits? = none, last_date: Date? = none }

spec fn Season.limit_on(self, measure: Measure) -> Limit? {
  if @limits is some(limits) { limits.on(measure) } else { none }
}

// Whether this is the season that the entries should come to.
internal spec fn Season.results_from(self, entries: [Entry]) -> Bool {
  @ledger.vessels.keys() == train_after(entries)
    and (every measure: Measure { @limit_on(measure) == limit_after(entries, measure) })
    and (@limits is none) == (every measure: Measure { limit_after(entries, measure) is none })
    and @last_date == date_after(entries)
    and every name: Text {
      every kind: Kind { @ledger.held(name, kind) == mass_after(entries, name, kind) }
    }
}

pub spec fn Season.is_due(self, name: Text) -> Bool {
  @limits is some(limits)
    and @ledger.vessels.get(name) is some(deposit)
    and not limits.allow(deposit)
}

// The limits that this vessel has reached.
internal fn Season.reached_by(self, name: Str) -> List<Measure> {
  limits = @limits else return []
  deposit = @ledger.vessels.get(name) else return []
  limits.reached_by(deposit)
}

// Whether the entry cleans or swaps this vessel, or raises or removes a limit that it has reached.
spec fn Season.may_relieve(self, entry: Entry, name: Text) -> Bool {
  match entry {
    :limits(changes) => any measure, limit in changes {
      @limits is some(limits)
        and @ledger.vessels.get(name) is some(deposit)
        and limits.reached_by(deposit).has(measure)
        and limits.on(measure) is some(was)
        and if limit is some(now) { now > was } else { true }
    }
    :event(_, :clean(cleaning)) => cleaning.vessels.has(name)
    :event(_, :swap(swapped)) => name == swapped
    else => false
  }
}

internal fn Season.apply(edit self, entry: Entry) {
  spec before = old self
  spec train = before.ledger.vessels.keys()

  claim succeeds == match entry {
    :vessels(names) => are_new(names, train)
    :limits(_) => true
    :event(_, event) => can_record(before.ledger, event)
  }

  // An event that's refused changes nothing.
  claim if fails and entry is :event(_, _) { identical(self, before) }

  // Only a line that names a limit changes it, and only an event changes the date or a deposit.
  claim every measure: Measure {
    @limit_on(measure) == limit_after_entry(entry, measure, before.limit_on(measure))
  }

  claim if entry is :limits(_) { @limits != Limits {} } else { @limits == before.limits }
  claim if succeeds {
    @last_date == if entry is :event(date, _) { date } else { before.last_date }
  }

  claim if succeeds {
    @ledger.vessels.keys() == if entry is :vessels(names) { train + names } else { train }
  }

  claim if succeeds {
    every name: Text {
      every kind: Kind {
        @ledger.held(name, kind)
          == if entry is :event(_, event) {
            mass_after_event(event, name, kind, before.ledger.held(name, kind))
          } else {
            before.ledger.held(name, kind)
          }
      }
    }
  }

  // A fouled vessel is never forgotten: once it's due, it stays due until something is done about
  // it.
  claim if succeeds {
    every name: Text {
      if before.is_due(name) and not before.may_relieve(entry, name) { @is_due(name) }
    }
  }

  match entry {
    :vessels(names) => for at, name in names {
      invariant @ledger.vessels.keys() == train + names[..at]

      // Every name so far was new.
      invariant are_new(names[..at], train)

      // Adding them changed no deposit.
      invariant every each: Text {
        every kind: Kind { @ledger.held(each, kind) == before.ledger.held(each, kind) }
      }

      @ledger.add_vessel(name)
    }
    :limits(changes) => {
      limits = (@limits else Limits {}).changed_by(changes)
      @limits = if limits == Limits {} { none } else { limits }
    }
    :event(date, event) => {
      record(edit @ledger, event)
      @last_date = date
    }
  }
}

spec fn can_record(ledger: Ledger, event: Event) -> Bool {
  names_only(event, ledger.vessels.keys())
    and every kind: Kind { fits(event, kind, ledger.total.mass(kind)) }
}

fn record(edit ledger: Ledger, event: Event) {
  spec before = old ledger

  claim succeeds == can_record(before, event)
  claim if fails { identical(ledger, before) }
  claim ledger.vessels.keys() == before.vessels.keys()
  claim if succeeds {
    every name: Text {
      every kind: Kind {
        ledger.held(name, kind) == mass_after_event(event, name, kind, before.held(name, kind))
      }
    }
  }

  _ = match event {
    :day(day) => ledger.record_day(day)
    :clean(cleaning) => ledger.clean(cleaning)
    :swap(name) => ledger.swap_vessel(name)
  }
}
