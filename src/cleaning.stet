// What a cleaning removes from one vessel.

must not panic

import ./deposit { Deposit, Kind, Milligrams }

pub table Chemistry | target: Kind {
  acid              | :scale
  alkaline          | :silt
  biocide           | :biofilm
}

// The claims below go by this table, so it's tied to what README.md promises.
claim Chemistry.acid.target == :scale,
  Chemistry.alkaline.target == :silt,
  Chemistry.biocide.target == :biofilm

pub type Ratio = Decimal(4)
pub type Fraction = Ratio where 0 <= it <= 1

const whole = 10_000  // The units in a Ratio of 1.

// The claims below count in ten-thousandths, so that's tied to the fraction that a user gives.
claim Ratio.units(10_000) == 1

pub data Cleaning { chemistry: Chemistry, fraction: Fraction, kinds: Set<Kind>, vessels: Set<Text> }

// The stated fraction of `mass`, rounded down so that the estimate errs toward dirty.
fn washed_once(mass: Milligrams, fraction: Fraction) -> Milligrams {
  claim result == mass * fraction.units / 10_000
  claim result <= mass

  mass.mul_div(fraction.units, whole, :floor) else never
}

// The stated fraction of `mass`, and then that fraction of what's left.
fn washed_twice(mass: Milligrams, fraction: Fraction) -> Milligrams {
  first = washed_once(mass, fraction)
  first + washed_once(mass - first, fraction)
}

fn Cleaning.removes(self, kind: Kind, mass: Milligrams) -> Milligrams {
  if not @kinds.has(kind) { return 0 }
  if kind == @chemistry.target { return washed_twice(mass, @fraction) }
  washed_once(mass, @fraction)
}

// What should be left of `mass` milligrams of one kind, in a vessel that's cleaned.
pub spec fn Cleaning.leaves(self, kind: Kind, mass: Int) -> Int {
  after_one = mass - mass * @fraction.units / 10_000
  after_two = after_one - after_one * @fraction.units / 10_000
  if not @kinds.has(kind) {
    mass
  } else if kind == @chemistry.target {
    after_two
  } else {
    after_one
  }
}

// What this cleaning takes out of a vessel that holds `deposit`.
pub fn Cleaning.removed_from(self, deposit: Deposit) -> Deposit {
  claim every kind: Kind {
    deposit.mass(kind) - result.mass(kind) == @leaves(kind, deposit.mass(kind))
  }

  // It never removes more than was there.
  claim every kind: Kind { result.mass(kind) <= deposit.mass(kind) }

  // From equal masses, it never removes less of its target than of another kind.
  claim every kind: Kind {
    if @kinds.has(@chemistry.target) and deposit.mass(kind) == deposit.mass(@chemistry.target) {
      result.mass(@chemistry.target) >= result.mass(kind)
    }
  }

  Deposit {
    scale: @removes(:scale, deposit.scale),
    silt: @removes(:silt, deposit.silt),
    biofilm: @removes(:biofilm, deposit.biofilm),
  }
}
