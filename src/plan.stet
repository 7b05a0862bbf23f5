// When each vessel will be due, if it runs every day at its recent pace.

must not panic

import time { Date }
import ./deposit { Kind }
import ./due { Limits, Measure }
import ./entry { Entry }
import ./history { date_after, limit_after, mass_after, may_follow, train_after }
import ./plan_rules { due_since_after, has_reached, is_due_after, shares_after, will_reach }
import ./projection { first_crossing, reaches }
import ./trends { Trends, run_is_known }

// How many calendar days a plan looks ahead.
pub type PlanDays = Int where 1 <= it <= 3650

pub type Forecast =
  | due_since(date: Date, reached: List<Measure>)  // With the limits that it has reached now.
  | due_on(date: Date, reached: List<Measure>)  // With all the limits that it reaches on that day.
  | not_due  // By the plan's end.
  | never_fed

pub data VesselPlan { name: Text, forecast: Forecast, last_fed: Date? }

// `as_of` is the last event's date. The vessels are in the order of Forecast's cases, then by their
// forecast's date, and then in the train's order.
pub data Plan { as_of: Date, end: Date, vessels: List<VesselPlan> }

const last_date = Date { year: 9999, month: 12, day: 31 }

// Whether this is the right forecast for a vessel, in a plan from `as_of` to `end`.
pub spec fn is_right(
  forecast: Forecast,
  entries: [Entry],
  name: Text,
  recent: Int,
  as_of: Date,
  end: Date,
) -> Bool {
  is_fed = not shares_after(entries, name).is_empty()
  since = due_since_after(entries, name)
  match forecast {
    :due_since(date, reached) => since == date
      and every measure: Measure { reached.has(measure) == has_reached(entries, name, measure) }
    :due_on(date, reached) => {
      days = date.day_number() - as_of.day_number()
      since is none
        and is_fed
        and as_of < date <= end
        and not reached.is_empty()
        and is_clear_for(days - 1, entries, name, recent)
        and every measure: Measure {
          reached.has(measure) == will_reach(entries, name, recent, measure, days)
        }
    }
    :not_due => since is none
      and is_fed
      and is_clear_for(end.day_number() - as_of.day_number(), entries, name, recent)
    :never_fed => since is none and not is_fed
  }
}

// Whether a vessel reaches no limit on any of the next `days`.
spec fn is_clear_for(days: Int, entries: [Entry], name: Text, recent: Int) -> Bool {
  every measure: Measure {
    every day in 0..=days { not will_reach(entries, name, recent, measure, day) }
  }
}

// Returns none if no limit is in force, or the log had no event.
pub fn plan(trends: Trends, days: PlanDays) -> Plan? {
  spec entries = trends.entries

  claim (result is none)
    == (date_after(entries) is none
      or every measure: Measure { limit_after(entries, measure) is none })
  claim if result is some(made) {
    made.as_of == date_after(entries)
      and made.end.day_number()
        == min(made.as_of.day_number() + days, Date { year: 9999, month: 12, day: 31 }.day_number())
  }

  // Each vessel has one line, which is right.
  claim if result is some(made) {
    is_permutation(made.vessels.map(vessel => vessel.name), train_after(entries))
  }

  claim if result is some(made) {
    every vessel in made.vessels {
      is_right(vessel.forecast, entries, vessel.name, trends.recent, made.as_of, made.end)
        and vessel.last_fed == shares_after(entries, vessel.name).last()?.date
    }
  }

  // It agrees with the report on who is due now.
  claim if result is some(made) {
    every vessel in made.vessels {
      (vessel.forecast is :due_since(_, _)) == trends.season.is_due(vessel.name)
    }
  }

  limits = try trends.season.limits
  as_of = try trends.season.last_date
  end = as_of.plus_days(days) else last_date

  var vessels = List<VesselPlan>()
  for name, _ in trends.season.ledger.vessels {
    vessels.push(VesselPlan {
      name,
      forecast: forecast(trends, name, limits, as_of, end),
      last_fed: trends.feedings.get(name)?.last_date(),
    })
  }

  vessels.sort_by(vessel => vessel.forecast.rank())
  Plan { as_of, end, vessels }
}

fn forecast(trends: Trends, name: Str, limits: Limits, as_of: Date, end: Date) -> Forecast {
  proved require trends.season.ledger.vessels.has(name)
  proved require trends.season.limits == limits and trends.season.last_date == as_of
  claim is_right(result, trends.entries, name, trends.recent, as_of, end)

  deposit = trends.season.ledger.vessels[name]
  if trends.due_since.get(name) is some(date) {
    return :due_since(date, limits.reached_by(deposit))
  }

  pace = trends.feedings.get(name)?.pace() else return :never_fed
  prove every measure: Measure {
    every days: Int {
      reaches(measure, limits, deposit, pace, days)
        == will_reach(trends.entries, name, trends.recent, measure, days)
    }
  }

  crossing = first_crossing(limits, deposit, pace) else return :not_due
  if crossing.days > end.day_number() - as_of.day_number() { return :not_due }
  :due_on(Date.from_day_number(as_of.day_number() + Int(crossing.days)), crossing.reached)
}

spec fn Forecast.due_date(self) -> Date? {
  match self {
    :due_since(date, _) | :due_on(date, _) => date
    :not_due | :never_fed => none
  }
}

// Whether `after` comes from the same log as `before`, with a cleaning or a swap added.
spec fn adds_relief(before: Trends, relief: Entry, after: Trends) -> Bool {
  relief is :event(_, :clean(_) | :swap(_))
    and may_follow(before.entries, relief)
    and identical(after.entries, before.entries + [relief])
    and after.recent == before.recent
}

// If there's a date now, then there was one before, which was no later.
spec fn is_no_sooner(now: Forecast, was: Forecast) -> Bool {
  if now.due_date() is some(date) {
    was.due_date() is some(old_date) and old_date <= date
  } else {
    true
  }
}

// Logging a cleaning or a swap never brings a vessel's due date forward.
pub proof fn relief_never_hastens(before: Trends, relief: Entry, after: Trends, days: PlanDays) {
  require adds_relief(before, relief, after)

  claim if plan(before, days) is some(old_plan) and plan(after, days) is some(new_plan) {
    every was in old_plan.vessels {
      every now in new_plan.vessels {
        if was.name == now.name { is_no_sooner(now.forecast, was.forecast) }
      }
    }
  }

  if plan(before, days) is some(old_plan) and plan(after, days) is some(new_plan) {
    prove every was in old_plan.vessels {
      every now in new_plan.vessels {
        if was.name == now.name { is_no_sooner(now.forecast, was.forecast) }
      }
    } by {
      relief_only_helps(before, relief, after, was.name)
      if was.name == now.name and now.forecast is :due_on(date, reached) {
        spec wait = date.day_number() - new_plan.as_of.day_number()
        prove will_reach(after.entries, was.name, after.recent, reached[0], wait)
        prove will_reach(before.entries, was.name, before.recent, reached[0], wait)
      }
    }
  }
}

// A vessel keeps its pace and holds no more, so it can't reach a limit in fewer days.
proof fn relief_only_helps(before: Trends, relief: Entry, after: Trends, name: Text) {
  require adds_relief(before, relief, after)

  claim shares_after(after.entries, name) == shares_after(before.entries, name)
  claim every measure: Measure {
    every day: Int {
      if will_reach(after.entries, name, after.recent, measure, day) {
        will_reach(before.entries, name, before.recent, measure, day)
      }
    }
  }

  claim if due_since_after(after.entries, name) is some(date) {
    due_since_after(before.entries, name) == date
  }

  prove identical(after.entries[..after.entries.size - 1], before.entries)
  prove every kind: Kind {
    mass_after(after.entries, name, kind) <= mass_after(before.entries, name, kind)
  }

  prove every measure: Measure {
    if has_reached(after.entries, name, measure) { has_reached(before.entries, name, measure) }
  }

  run_is_known(before, name)
}

fn Forecast.rank(self) -> (Int, Int) {
  match self {
    :due_since(date, _) => (1, date.day_number())
    :due_on(date, _) => (2, date.day_number())
    :not_due => (3, 0)
    :never_fed => (4, 0)
  }
}
