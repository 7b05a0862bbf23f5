import ./model { DaysLater, Liters, Model, Step, Vessel, plain_lines }
import ./pace { RecentDates }
import ./replay { replay }
import ./report { plan_report, report }
import ./trends { replay_trends }

// Each cubic meter leaves 1 mg of scale.
const feed = "day scale=0.001 silt=0 biofilm=0 flows"

fn plan_of(log: Str, days: PlanDays) -> Plan {
  plan(replay_trends(log, 14), days) else panic("the log has a limit and an event")
}

fn date(text: Str) -> Date { Date.parse(text) else panic("the date exists") }

test "a plan needs a limit that's still in force, and an event" {
  log = each(
    "",
    "vessels A\nlimits scale=1",
    "vessels A\n2027-01-01 swap A",
    "vessels A\nlimits scale=1\n2027-01-01 {feed} A=1\nlimits scale=none",
  )
  expect plan(replay_trends(log, 14), 30) is none
}

test "a plan includes its last day" {
  log = "vessels A\nlimits scale=4\n2028-02-27 {feed} A=1"
  expect plan_of(log, 3).vessels[0].forecast == :due_on(date("2028-03-01"), [:scale])
  expect plan_of(log, 2).vessels[0].forecast == :not_due
  expect plan_of(log, 2).end == date("2028-02-29")
}

test "a plan ends on 9999-12-31 at the latest" {
  log = "vessels A B\nlimits scale=6\n9999-12-29 {feed} A=2 B=1.4\n"
  near_the_end = plan_of(log, each(2, 3, 3650))
  expect near_the_end.end == date("9999-12-31")
  expect near_the_end.vessels.map(vessel => vessel.forecast)
    == [:due_on(date("9999-12-31"), [:scale]), :not_due]

  at_the_end = plan_of("{log}9999-12-31 {feed} A=2", 1)
  expect at_the_end.end == date("9999-12-31")
  expect at_the_end.vessels.all(vessel => vessel.forecast == :not_due)
}

test "vessels go by their form, then by their date, and then by the train's order" {
  log = """
    vessels New Slow Idle Later Z Soon Y Due First
    limits scale=100
    2027-01-01 {feed} First=100 Idle=1
    2027-01-02 {feed} Slow=1 Later=20 Y=40 Z=34 Soon=50 Due=100
    """
  expect plan_of(log, 10).vessels.map(vessel => vessel.name)
    == ["First", "Due", "Soon", "Z", "Y", "Later", "Slow", "Idle", "New"]
}

test "a date's gains count in full, even if swaps let them pass an Int" {
  // A gains 1.8e19 mg over two dates, so it reaches 9e18 in just one day.
  most = "2027-01-02 day scale=1e6 silt=0 biofilm=0 flows A=9e9\n2027-01-02 swap A\n"
  log = "vessels A\n2027-01-01 day scale=0 silt=0 biofilm=0 flows A=1\n{most}{most}"
  expect plan_of("{log}limits combined=9000000000000000000", 9).vessels[0].forecast
    == :due_on(date("2027-01-03"), [:combined])
  expect plan_of("{log}limits combined=9000000000000000001", 9).vessels[0].forecast
    == :due_on(date("2027-01-04"), [:combined])
}

type FewDays = Int where 1 <= it <= 60
type FewDates = Int where 1 <= it <= 4

fn expect_plans_match(steps: [(Step, DaysLater)], days: PlanDays, recent: RecentDates) {
  var model = Model {}
  for (step, days_later) in steps {
    model.advance(step, days_later)
    trends = replay_trends(model.log, recent)
    printed = plan_report(plan(trends, days))
    expect plain_lines(printed) == model.plan(days, recent)
    expect report(trends.season) == report(replay(model.log))
  }
}

test "a season's plan matches a plain model's after each step" (
  steps: List<(Step, DaysLater)>,
  days: FewDays,
  recent: FewDates,
) {
  expect_plans_match(steps, days, recent)
}

type Digit = Int where 0 <= it <= 9

// Most generated seasons are far from their limits, and seldom feed a vessel twice on a date. In
// this one, each step comes with a day that leaves a few milligrams, on the same date or the next.
test "a busy season's plan matches the model's too" (
  rounds: List<([Digit; 4], Bool, Step?)>,
  recent: FewDates,
) {
  var steps: List<(Step, DaysLater)> = [(:limits([:set(30), :set(20), :unnamed, :set(55)]), 0)]
  for (liters, is_next_date, other) in rounds {
    flows: List<(Vessel, Liters)> = [(0, liters[0]), (1, liters[1]), (2, liters[2]), (3, liters[3])]
    steps.push((:day([1_000_000, 650_000, 200_000], flows), if is_next_date { 1 } else { 0 }))
    if other is some(step) { steps.push((step, 0)) }
  }

  expect_plans_match(steps, 10, recent)
}

// The date since which or on which each vessel is due, for those that have one.
fn due_dates(log: Str, recent: RecentDates) -> Map<Text, Date> {
  var dates = Map<Text, Date>()
  planned = plan(replay_trends(log, recent), 3650) else return dates
  for vessel in planned.vessels {
    if vessel.forecast is :due_since(date, _) | :due_on(date, _) { dates[vessel.name] = date }
  }

  dates
}

test "logging a cleaning or a swap never brings a due date forward" (
  steps: List<(Step, DaysLater)>,
  recent: FewDates,
) {
  var model = Model {}
  for (step, days_later) in steps {
    before = due_dates(model.log, recent)
    model.advance(step, days_later)
    if step is not :clean(_, _, _, _) | :swap(_) { continue }

    for name, date in due_dates(model.log, recent) {
      expect before.get(name) is some(was) and was <= date
    }
  }
}
