// When a vessel that keeps up its pace will reach a limit.

must not panic

import ./deposit { Deposit }
import ./due { Limit, Limits, Measure }
import ./pace { Pace, RecentDates }
import ./plan_rules { measured }

// How many days from now a vessel first reaches a limit, and all those that it reaches on that day.
pub data Crossing { days: i128, reached: List<Measure> }

// Whether a vessel that holds `deposit` will have reached this limit after `days` at this pace.
pub spec fn reaches(
  measure: Measure,
  limits: Limits,
  deposit: Deposit,
  pace: Pace,
  days: Int,
) -> Bool {
  held = measured(measure, deposit.scale, deposit.silt, deposit.biofilm)
  gain = measured(measure, pace.gain.scale, pace.gain.silt, pace.gain.biofilm)
  limits.on(measure) is some(limit) and held * pace.dates + gain * days >= limit * pace.dates
}

// The days that it takes to go from `held` to `limit`, by gaining `gain` every `dates` days.
fn days_to_reach(limit: Limit?, held: i128, gain: i128, dates: RecentDates) -> i128? {
  proved require held >= 0 and gain >= 0 and if limit is some(most) { held < most }

  room = (try limit) - held
  if gain == 0 { return none }
  (room * dates).div_round(gain, :ceiling) else never
}

// Returns none if the measure has no limit, or doesn't grow.
fn days_until(measure: Measure, limits: Limits, deposit: Deposit, pace: Pace) -> i128? {
  proved require limits.allow(deposit)
  claim every days: Int {
    reaches(measure, limits, deposit, pace, days) == (result is some(first) and days >= first)
  }

  claim if result is some(first) { first >= 1 }

  Pace { gain, dates } = pace
  match measure {
    :scale => days_to_reach(limits.scale, deposit.scale, gain.scale, dates)
    :silt => days_to_reach(limits.silt, deposit.silt, gain.silt, dates)
    :biofilm => days_to_reach(limits.biofilm, deposit.biofilm, gain.biofilm, dates)
    :combined => days_to_reach(limits.combined, deposit.combined(), gain.combined(), dates)
  }
}

// For a vessel that isn't due yet. Returns none if it never will be.
pub fn first_crossing(limits: Limits, deposit: Deposit, pace: Pace) -> Crossing? {
  proved require limits.allow(deposit)

  // It's never a day late.
  claim every measure: Measure {
    every days: Int {
      if reaches(measure, limits, deposit, pace, days) {
        result is some(first) and first.days <= days
      }
    }
  }

  // It's never a day early.
  claim if result is some(first) {
    first.days >= 1 and not first.reached.is_empty() and every measure: Measure {
      first.reached.has(measure) == reaches(measure, limits, deposit, pace, first.days)
    }
  }

  var soonest: Crossing? = none
  for at, measure in Measure.all {
    invariant every each in Measure.all[..at] {
      every day: Int {
        if reaches(each, limits, deposit, pace, day) {
          soonest is some(first) and first.days <= day
        }
      }
    }

    invariant if soonest is some(first) {
      first.days >= 1 and not first.reached.is_empty() and every each: Measure {
        first.reached.has(each)
          == (Measure.all[..at].has(each) and reaches(each, limits, deposit, pace, first.days))
      }
    }

    days = days_until(measure, limits, deposit, pace) else continue
    prove if not (soonest is some(first) and first.days <= days) {
      every each in Measure.all[..at] { not reaches(each, limits, deposit, pace, days) }
    }

    if edit soonest is some(crossing) and crossing.days <= days {
      if crossing.days == days { crossing.reached.push(measure) }
    } else {
      soonest = Crossing { days, reached: [measure] }
    }
  }

  soonest
}
