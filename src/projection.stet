// When a vessel that keeps up its pace will reach a limit.

must not panic

import ./deposit { Deposit }
import ./due { Limit, Limits, Measure }
import ./pace { Pace }

// How many days from now a vessel first reaches a limit, and all those that it reaches on that day.
pub data Crossing { days: i128, reached: List<Measure> }

// The days that it takes to go from `held` to `limit`, by gaining `gain` every `dates` days.
fn days_to_reach(limit: Limit?, held: i128, gain: i128, dates: Int) -> i128? {
  room = (try limit) - held
  if gain == 0 { return none }
  (room * dates).div_round(gain, :ceiling) else never
}

// Returns none if the measure has no limit, or doesn't grow.
fn days_until(measure: Measure, limits: Limits, deposit: Deposit, pace: Pace) -> i128? {
  Pace { gain, dates } = pace
  match measure {
    :scale => days_to_reach(limits.scale, deposit.scale, gain.scale, dates)
    :silt => days_to_reach(limits.silt, deposit.silt, gain.silt, dates)
    :biofilm => days_to_reach(limits.biofilm, deposit.biofilm, gain.biofilm, dates)
    :combined => days_to_reach(limits.combined, deposit.combined(), gain.combined(), dates)
  }
}

// For a vessel that isn't due yet. Returns none if it never will be.
pub fn first_crossing(limits: Limits, deposit: Deposit, pace: Pace) -> Crossing? {
  days = try Measure.all.filter_map(measure => days_until(measure, limits, deposit, pace)).min()
  reached = Measure.all.filter(measure => days_until(measure, limits, deposit, pace) == days)
  Crossing { days, reached }
}
