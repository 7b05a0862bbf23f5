// Which vessels are due for cleaning.

must not panic

import ./deposit { Deposit, Kind }
import ./ledger { Ledger }

// In milligrams. It can't be 0, at which even a new vessel would be due.
pub type Limit = Int where it >= 1

// What one vessel may hold of each kind, and of the three combined. Each limit is optional.
pub data Limits {
  scale: Limit? = none,
  silt: Limit? = none,
  biofilm: Limit? = none,
  combined: Limit? = none,
}

// What a limit is set on.
pub type Measure = scale | silt | biofilm | combined

pub spec fn Limits.on(self, measure: Measure) -> Limit? {
  match measure {
    :scale => @scale
    :silt => @silt
    :biofilm => @biofilm
    :combined => @combined
  }
}

// The new value of each limit that's named, which is none for one that's removed.
pub type LimitChanges = Map<Measure, Limit?>

pub fn Limits.changed_by(self, changes: LimitChanges) -> Limits {
  var limits = self
  for measure, limit in changes {
    match measure {
      :scale => limits.scale = limit
      :silt => limits.silt = limit
      :biofilm => limits.biofilm = limit
      :combined => limits.combined = limit
    }
  }

  limits
}

fn Limits.is_reached(self, measure: Measure, deposit: Deposit) -> Bool {
  match measure {
    :scale => @scale is some(limit) and deposit.scale >= limit
    :silt => @silt is some(limit) and deposit.silt >= limit
    :biofilm => @biofilm is some(limit) and deposit.biofilm >= limit
    :combined => @combined is some(limit) and deposit.combined() >= limit
  }
}

// The limits that a vessel with this deposit has reached.
pub fn Limits.reached_by(self, deposit: Deposit) -> List<Measure> {
  claim result.is_empty() == @allow(deposit)
  claim result.has(:scale) == not is_under(deposit.scale, @scale)
  claim result.has(:silt) == not is_under(deposit.silt, @silt)
  claim result.has(:biofilm) == not is_under(deposit.biofilm, @biofilm)
  claim result.has(:combined)
    == not is_under(deposit.scale + deposit.silt + deposit.biofilm, @combined)

  Measure.all.filter(measure => @is_reached(measure, deposit))
}

spec fn is_under(mass: Int, limit: Limit?) -> Bool {
  if limit is some(most) { mass < most } else { true }
}

pub spec fn Limits.allow(self, deposit: Deposit) -> Bool {
  is_under(deposit.scale, @scale)
    and is_under(deposit.silt, @silt)
    and is_under(deposit.biofilm, @biofilm)
    and is_under(deposit.scale + deposit.silt + deposit.biofilm, @combined)
}

// The vessels that have reached a limit, in the train's order, each with the limits it has reached.
pub fn Limits.due_vessels(self, ledger: Ledger) -> Map<Text, List<Measure>> {
  claim every name: Text {
    result.has(name) == (ledger.vessels.get(name) is some(deposit) and not @allow(deposit))
  }

  claim result.keys() == ledger.vessels.keys().filter(name => not @allow(ledger.vessels[name]))
  claim every name, reached in result { reached == @reached_by(ledger.vessels[name]) }

  // Nobody is sent to clean a vessel that's clean.
  claim every name, _ in result { ledger.vessels[name] != Deposit {} }

  var due = Map<Text, List<Measure>>()
  for name, deposit in ledger.vessels {
    invariant _rest.size() <= ledger.vessels.size
    invariant due.keys() == ledger.vessels.keys()[..ledger.vessels.size - _rest.size()]
      .filter(each => not @allow(ledger.vessels[each]))

    reached = @reached_by(deposit)
    if not reached.is_empty() { due[name] = reached }
  }

  due
}
