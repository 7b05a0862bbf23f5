part of plan

import ../deposit { Kind }
import ../entry { Entry }
import ../history { mass_after, may_follow }
import ../plan_rules { due_since_after, has_reached }
import ../trends { due_since_is_known }

spec fn Forecast.due_date(self) -> Date? {
  match self {
    :due_since(date, _) | :due_on(date, _) => date
    :not_due | :never_fed => none
  }
}

// Whether `after` comes from the same log as `before`, with a cleaning or a swap added.
spec fn adds_relief(before: Trends, relief: Entry, after: Trends) -> Bool {
  relief is :event(_, :clean(_) | :swap(_))
    and may_follow(before.entries, relief)
    and identical(after.entries, before.entries + [relief])
    and after.recent == before.recent
}

// If there's a date now, then there was one before, which was no later.
spec fn is_no_sooner(now: Forecast, was: Forecast) -> Bool {
  if now.due_date() is some(date) {
    was.due_date() is some(old_date) and old_date <= date
  } else {
    true
  }
}

// Logging a cleaning or a swap never brings a vessel's due date forward.
pub proof fn relief_never_hastens(before: Trends, relief: Entry, after: Trends, days: PlanDays) {
  require adds_relief(before, relief, after)

  claim if plan(before, days) is some(old_plan) and plan(after, days) is some(new_plan) {
    every was in old_plan.vessels {
      every now in new_plan.vessels {
        if was.name == now.name { is_no_sooner(now.forecast, was.forecast) }
      }
    }
  }

  if plan(before, days) is some(old_plan) and plan(after, days) is some(new_plan) {
    prove every was in old_plan.vessels {
      every now in new_plan.vessels {
        if was.name == now.name { is_no_sooner(now.forecast, was.forecast) }
      }
    } by {
      relief_only_helps(before, relief, after, was.name)
      if was.name == now.name and now.forecast is :due_on(date, reached) {
        spec wait = date.day_number() - new_plan.as_of.day_number()
        prove will_reach(after.entries, was.name, after.recent, reached[0], wait)
        prove will_reach(before.entries, was.name, before.recent, reached[0], wait)
      }
    }
  }
}

// A vessel keeps its pace and holds no more, so it can't reach a limit in fewer days.
proof fn relief_only_helps(before: Trends, relief: Entry, after: Trends, name: Text) {
  require adds_relief(before, relief, after)

  claim shares_after(after.entries, name) == shares_after(before.entries, name)
  claim every measure: Measure {
    every day: Int {
      if will_reach(after.entries, name, after.recent, measure, day) {
        will_reach(before.entries, name, before.recent, measure, day)
      }
    }
  }

  claim if due_since_after(after.entries, name) is some(date) {
    due_since_after(before.entries, name) == date
  }

  prove identical(after.entries[..after.entries.size - 1], before.entries)
  prove every kind: Kind {
    mass_after(after.entries, name, kind) <= mass_after(before.entries, name, kind)
  }

  prove every measure: Measure {
    if has_reached(after.entries, name, measure) { has_reached(before.entries, name, measure) }
  }

  due_since_is_known(before, name)
}
