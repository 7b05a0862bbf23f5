// What a day of filtration adds to the train, and how that's split among its vessels.

must not panic

import maps
import ./deposit { Deposit, Kind, Milligrams }

pub type CubicMeters = Decimal(3)  // Its units are liters.
pub type Flow = CubicMeters where it >= 0

pub type MilligramsPerLiter = Decimal(6)  // Its units are nanograms per liter.
pub type Concentration = MilligramsPerLiter where it >= 0

// The claims below count in those units, so they're tied to the numbers that a user gives.
claim CubicMeters.units(1000) == 1, MilligramsPerLiter.units(1_000_000) == 1

const nanograms_per_milligram = 1_000_000

// The feed analysis: how much of each kind a liter of feed leaves behind in a vessel.
pub data Feed { scale: Concentration = 0, silt: Concentration = 0, biofilm: Concentration = 0 }

// `flows` has the day's feed through each vessel, by name. One that's left out was offline.
pub data Day { feed: Feed, flows: Map<Text, Flow> }

// Divides one metered flow among these vessels, to the liter. So that none of it is lost, the first
// vessels each get one of the liters that are left over.
pub fn equal_parts(whole: Flow, names: Set<Text>) -> Map<Text, Flow> {
  require not names.is_empty()

  claim result.keys() == names.keys()
  claim every at, entry in result.entry_list() {
    entry.value.units
      == whole.units / names.size + if at < whole.units % names.size { 1 } else { 0 }
  }

  (least, left_over) = (whole.units / names.size, whole.units % names.size)
  var parts = Map<Text, Flow>()
  for name in names {
    parts[name] = CubicMeters.units(if parts.size < left_over { least + 1 } else { least })
  }

  parts
}

// The exact mass that so many liters leave behind.
pub spec fn Feed.nanograms(self, kind: Kind, liters: Int) -> Int {
  match kind {
    :scale => @scale.units * liters
    :silt => @silt.units * liters
    :biofilm => @biofilm.units * liters
  }
}

// A half is rounded up.
pub spec fn nearest_milligram(nanograms: Int) -> Int { (nanograms + 500_000) / 1_000_000 }

pub spec fn Day.liters(self) -> Int { maps.sum(@flows, flow => flow.units) }

// The day's estimate: its whole flow times the feed analysis, to the nearest milligram.
pub spec fn Day.estimate(self, kind: Kind) -> Int {
  nearest_milligram(@feed.nanograms(kind, @liters()))
}

// The rounded running total: what the first `count` of the day's flows leave behind.
spec fn Day.running_total(self, kind: Kind, count: Int) -> Int {
  require 0 <= count <= @flows.size

  liters = @flows.entry_list()[..count].sum(entry => entry.value.units)
  nearest_milligram(@feed.nanograms(kind, liters))
}

// A vessel's share is the step in the running total, in the order in which the day lists its flows.
pub spec fn Day.share(self, name: Text, kind: Kind) -> Int {
  at = @flows.keys().find(name) else return 0
  @running_total(kind, at + 1) - @running_total(kind, at)
}

// Whether the day's liters and masses each fit in an Int.
pub spec fn Day.can_be_counted(self) -> Bool {
  @liters() <= Int.max_value() and every kind: Kind { @estimate(kind) <= Int.max_value() }
}

// Whether `share` is less than a milligram from what `flow` leaves behind.
pub spec fn Feed.is_fair_share(self, kind: Kind, flow: Flow, share: Int) -> Bool {
  -1_000_000 < share * 1_000_000 - @nanograms(kind, flow.units) < 1_000_000
}

fn mass_left(concentration: Concentration, liters: Int) -> Milligrams? {
  require liters >= 0

  concentration.units.mul_div(liters, nanograms_per_milligram, :half_up)
}

// What so many liters leave behind. Returns none if a mass would be too large for an Int.
fn Feed.left_by(self, liters: Int) -> Deposit? {
  require liters >= 0

  claim if result is some(left) {
    every kind: Kind {
      left.mass(kind) == nearest_milligram(@nanograms(kind, liters))
    }
  }

  Deposit {
    scale: try mass_left(@scale, liters),
    silt: try mass_left(@silt, liters),
    biofilm: try mass_left(@biofilm, liters),
  }
}

// The day's estimate, and each vessel's share of it.
pub data Split { estimate: Deposit, shares: Map<Text, Deposit> }

// Returns none if the day's liters or a mass would be too large for an Int.
pub fn Day.split(self) -> Split? {
  claim (result is not none) == @can_be_counted()
  claim if result is some(split) {
    every kind: Kind {
      split.estimate.mass(kind) == @estimate(kind)
        and maps.sum(split.shares, share => share.mass(kind)) == @estimate(kind)
    }
  }

  claim if result is some(split) {
    every name: Text { split.shares.has(name) == @flows.has(name) }
  }

  claim if result is some(split) {
    every name, flow in @flows {
      every kind: Kind {
        @feed.is_fair_share(kind, flow, split.shares[name].mass(kind))
      }
    }
  }

  claim if result is some(split) {
    every name, share in split.shares {
      every kind: Kind { share.mass(kind) == @share(name, kind) }
    }
  }

  // Each share is the step between two rounded running totals, so no rounding error piles up.
  var liters = 0, estimate = Deposit {}, shares = Map<Text, Deposit>()
  for name, flow in @flows {
    invariant liters >= 0
      and liters + _rest.entry_list().sum(entry => entry.value.units) == @liters()
    invariant every kind: Kind {
      estimate.mass(kind) == nearest_milligram(@feed.nanograms(kind, liters))
        and maps.sum(shares, share => share.mass(kind)) == estimate.mass(kind)
    }

    invariant every each: Text {
      shares.has(each) == (@flows.has(each) and not _rest.has(each))
    }

    invariant every each, share in shares {
      every kind: Kind { @feed.is_fair_share(kind, @flows[each], share.mass(kind)) }
    }

    invariant _rest.size() <= @flows.size
    invariant liters
      == @flows.entry_list()[..@flows.size - _rest.size()].sum(entry => entry.value.units)
    invariant every each, share in shares {
      every kind: Kind { share.mass(kind) == @share(each, kind) }
    }

    liters = try liters.checked_add(flow.units)
    prove liters <= @liters()
    prove every kind: Kind {
      @feed.nanograms(kind, liters) <= @feed.nanograms(kind, @liters())
    }

    so_far = try @feed.left_by(liters)
    shares[name] = so_far.minus(estimate)
    estimate = so_far
  }

  Split { estimate, shares }
}
