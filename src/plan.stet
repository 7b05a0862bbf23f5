// When each vessel will be due, if it runs every day at its recent pace.

part proofs/plan

must not panic

import time { Date }
import ./due { Limits, Measure }
import ./history { date_after, limit_after, train_after }
import ./plan_rules { is_right, shares_after, will_reach }
import ./projection { first_crossing, reaches }
import ./trends { Trends }

// How many calendar days a plan looks ahead.
pub type PlanDays = Int where 1 <= it <= 3650

pub type Forecast =
  | due_since(date: Date, reached: List<Measure>)  // With the limits that it has reached now.
  | due_on(date: Date, reached: List<Measure>)  // With all the limits that it reaches on that day.
  | not_due  // By the plan's end.
  | never_fed

pub data VesselPlan { name: Text, forecast: Forecast, last_fed: Date? }

// `as_of` is the last event's date. The vessels are in the order of Forecast's cases, then by their
// forecast's date, and then in the train's order.
pub data Plan { as_of: Date, end: Date, vessels: List<VesselPlan> }

const end_of_calendar = Date { year: 9999, month: 12, day: 31 }

// Returns none if no limit is in force, or the log had no event.
pub fn plan(trends: Trends, days: PlanDays) -> Plan? {
  spec entries = trends.entries

  claim (result is none)
    == (date_after(entries) is none
      or every measure: Measure { limit_after(entries, measure) is none })
  claim if result is some(made) {
    made.as_of == date_after(entries)
      and made.end.day_number()
        == min(made.as_of.day_number() + days, Date { year: 9999, month: 12, day: 31 }.day_number())
  }

  // Each vessel has one line, which is right.
  claim if result is some(made) {
    is_permutation(made.vessels.map(vessel => vessel.name), train_after(entries))
  }

  claim if result is some(made) {
    every vessel in made.vessels {
      is_right(vessel.forecast, entries, vessel.name, trends.recent, made.as_of, made.end)
        and vessel.last_fed == shares_after(entries, vessel.name).last()?.date
    }
  }

  // It agrees with the report on who is due now.
  claim if result is some(made) {
    every vessel in made.vessels {
      (vessel.forecast is :due_since(_, _)) == trends.season.is_due(vessel.name)
    }
  }

  limits = try trends.season.limits
  as_of = try trends.season.last_date
  end = as_of.plus_days(days) else end_of_calendar

  var vessels = List<VesselPlan>()
  for name, _ in trends.season.ledger.vessels {
    vessels.push(VesselPlan {
      name,
      forecast: forecast(trends, name, limits, as_of, end),
      last_fed: trends.feedings.get(name)?.last_fed(),
    })
  }

  vessels.sort_by(vessel => vessel.forecast.rank())
  Plan { as_of, end, vessels }
}

fn forecast(trends: Trends, name: Str, limits: Limits, as_of: Date, end: Date) -> Forecast {
  proved require trends.season.ledger.vessels.has(name)
  proved require trends.season.limits == limits and trends.season.last_date == as_of
  claim is_right(result, trends.entries, name, trends.recent, as_of, end)

  deposit = trends.season.ledger.vessels[name]
  if trends.due_since.get(name) is some(date) {
    return :due_since(date, limits.reached_by(deposit))
  }

  pace = trends.feedings.get(name)?.pace() else return :never_fed
  prove every measure: Measure {
    every days: Int {
      reaches(measure, limits, deposit, pace, days)
        == will_reach(trends.entries, name, trends.recent, measure, days)
    }
  }

  crossing = first_crossing(limits, deposit, pace) else return :not_due
  if crossing.days > end.day_number() - as_of.day_number() { return :not_due }
  :due_on(Date.from_day_number(as_of.day_number() + Int(crossing.days)), crossing.reached)
}

fn Forecast.rank(self) -> (Int, Int) {
  match self {
    :due_since(date, _) => (1, date.day_number())
    :due_on(date, _) => (2, date.day_number())
    :not_due => (3, 0)
    :never_fed => (4, 0)
  }
}
