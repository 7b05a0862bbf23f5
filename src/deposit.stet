// An amount of each kind of foulant.
//
// Masses are whole milligrams, so that sums are exact. That's also why a Deposit has `plus` and
// `minus` in place of a vector's operators, which are only for floats.

must not panic

pub type Kind = scale | silt | biofilm
pub type Milligrams = Int where it >= 0

pub data Deposit { scale: Milligrams = 0, silt: Milligrams = 0, biofilm: Milligrams = 0 }

pub fn Deposit.mass(self, kind: Kind) -> Milligrams {
  // Every claim about each kind reads it through here, so none may be left out or mixed up.
  claim if kind == :scale { result == @scale }
  claim if kind == :silt { result == @silt }
  claim if kind == :biofilm { result == @biofilm }

  match kind {
    :scale => @scale
    :silt => @silt
    :biofilm => @biofilm
  }
}

// The three kinds together, which may not fit in an Int.
pub fn Deposit.combined(self) -> i128 { i128(@scale) + @silt + @biofilm }

// Returns none if a mass would be too large for an Int.
pub fn Deposit.plus(self, other: Deposit) -> Deposit? {
  some(Deposit {
    scale: try @scale.checked_add(other.scale),
    silt: try @silt.checked_add(other.silt),
    biofilm: try @biofilm.checked_add(other.biofilm),
  })
}

// Whether there's at least as much of each kind here as in `other`.
pub fn Deposit.covers(self, other: Deposit) -> Bool {
  claim result == every kind: Kind { @mass(kind) >= other.mass(kind) }

  @scale >= other.scale and @silt >= other.silt and @biofilm >= other.biofilm
}

pub fn Deposit.minus(self, other: Deposit) -> Deposit {
  require @covers(other)

  Deposit {
    scale: @scale - other.scale,
    silt: @silt - other.silt,
    biofilm: @biofilm - other.biofilm,
  }
}
