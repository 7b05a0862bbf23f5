// Estimates the foulant in each pressure vessel of a reverse-osmosis train.
//
// This is what other projects import. README.md has an example.

pub module

must not panic

import ./src/cleaning
import ./src/deposit
import ./src/due
import ./src/entry
import ./src/filtration
import ./src/ledger
import ./src/pace
import ./src/plan as planning
import ./src/problem
import ./src/replay as replaying
import ./src/season
import ./src/trends

pub type Ledger = ledger.Ledger
pub type Refusal = ledger.Refusal

pub type Deposit = deposit.Deposit
pub type Kind = deposit.Kind
pub type Milligrams = deposit.Milligrams

pub type Day = filtration.Day
pub type Feed = filtration.Feed
pub type Split = filtration.Split
pub type Flow = filtration.Flow
pub type CubicMeters = filtration.CubicMeters
pub type Concentration = filtration.Concentration
pub type MilligramsPerLiter = filtration.MilligramsPerLiter

pub type Cleaning = cleaning.Cleaning
pub type Chemistry = cleaning.Chemistry
pub type Fraction = cleaning.Fraction
pub type Ratio = cleaning.Ratio

pub type Limits = due.Limits
pub type Limit = due.Limit
pub type Measure = due.Measure

pub type Season = season.Season
pub type LogError = problem.LogError
pub type Problem = problem.Problem
pub type SyntaxError = entry.SyntaxError

pub type Plan = planning.Plan
pub type VesselPlan = planning.VesselPlan
pub type Forecast = planning.Forecast
pub type PlanDays = planning.PlanDays
pub type RecentDates = pace.RecentDates

// Replays a season's log, and stops at its first mistake.
pub fn replay(log: [u8]) -> Season fails LogError {
  claim succeeds == replaying.replay(log) returns _
  claim if succeeds { identical(result, replaying.replay(log)) }

  replaying.replay(log)
}

// Replays a season's log, and says when each vessel will be due in the `days` after its last event.
// A vessel's pace comes from the last `recent` dates on which it was fed. Returns none if no limit
// is in force, or the log has no event.
pub fn plan(log: [u8], days: PlanDays, recent: RecentDates = pace.default_recent) -> Plan?
    fails LogError {
  claim succeeds == trends.replay_trends(log, recent) returns _
  claim if succeeds {
    identical(result, planning.plan(trends.replay_trends(log, recent), days))
  }

  planning.plan(trends.replay_trends(log, recent), days)
}
