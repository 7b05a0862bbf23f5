// These tests import the library by name, so they see only what another project would.
import foulant {
  Cleaning, Day, Deposit, Feed, Flow, Kind, Ledger, Limits, LogError, Plan, VesselPlan,
}
import time { Date }

test "another project can drive a ledger, as README.md shows" {
  var ledger = Ledger()
  for name in ["A1", "A2"] { ledger.add_vessel(name) }

  flows: List<(Text, Flow)> = [("A1", 300), ("A2", 100)]
  added = ledger.record_day(Day { feed: Feed { scale: 0.04 }, flows: Map.of_pairs(flows) })
  expect added == Deposit { scale: 16_000 }

  vessels: Set<Text> = Set.of(["A1"])
  wash = Cleaning { chemistry: :acid, fraction: 0.5, kinds: Set.of(Kind.all), vessels }
  expect ledger.clean(wash) == Deposit { scale: 9000 }
  expect Limits { scale: 4000 }.due_vessels(ledger).keys() == ["A2"]

  expect ledger.swap_vessel("A2") == Deposit { scale: 4000 }
  expect ledger.swap_vessel("Z") fails :unknown_vessel("Z")
  expect ledger.total == Deposit { scale: 3000 }
}

test "another project can replay a log, and tell what its mistake is" {
  log = "vessels A\n2027-01-01 day scale=1 silt=0 biofilm=0 flows A=2\n"
  expect foulant.replay(log).ledger.vessels["A"] == Deposit { scale: 2000 }
  expect foulant.replay(log + "vessels A") fails LogError {
    line_number: 3,
    problem: :refused(:duplicate_vessel("A")),
  }
}

fn january(day: Int) -> Date { Date.of(2027, 1, day) else panic("January has that day") }

test "another project can get a plan as data" {
  log = """
    vessels Spare A B
    limits scale=10000
    2027-01-01 day scale=1 silt=0 biofilm=0 flows A=1 B=10
    2027-01-02 day scale=1 silt=0 biofilm=0 flows A=3

    """
  vessels: List<VesselPlan> = [
    VesselPlan { name: "B", forecast: :due_since(january(1), [:scale]), last_fed: january(1) },
    VesselPlan { name: "A", forecast: :due_on(january(5), [:scale]), last_fed: january(2) },
    VesselPlan { name: "Spare", forecast: :never_fed, last_fed: none },
  ]
  expect foulant.plan(log, 7) == Plan { as_of: january(2), end: january(9), vessels }

  by_one_date = foulant.plan(log, 7, recent: 1) else panic("the log has a limit and an event")
  expect by_one_date.vessels[1].forecast == :due_on(january(4), [:scale])

  expect foulant.plan("vessels A", 7) is none
  expect foulant.plan(log + "vessels A", 7) fails LogError { line_number: 5, .. }
}

test "another project can replay and plan a log with a shared flow" {
  log = "vessels A B C\nlimits scale=200000\n2027-01-01 day scale=1 silt=0 biofilm=0"
  season = foulant.replay("{log} shared 100 B C A")
  expect season.ledger.vessels.values().map(deposit => deposit.scale) == [33_333, 33_334, 33_333]
  expect season.ledger.total == Deposit { scale: 100_000 }

  planned = foulant.plan("{log} shared 100 B C A", 7) else panic("the log has a limit and an event")
  expect planned == foulant.plan("{log} flows B=33.334 C=33.333 A=33.333", 7)
}

test "another project's log is refused if a reading was forgotten" {
  log = "vessels 1 2 3\nlimits scale=8000\n2027-01-01 day scale=1 silt=0 biofilm=0 shared 1 2 3"
  expect foulant.replay(log) fails LogError { line_number: 3, problem: :reading_or_name("1") }
  expect foulant.plan(log, 7) fails LogError { line_number: 3, problem: :reading_or_name("1") }
}

test "a name with = is refused in a log, though a ledger takes any name" {
  log = "vessels A\nvessels B limits scale=8000"
  expect foulant.replay(log) fails LogError {
    line_number: 2,
    problem: :syntax(:equals_in_name("scale=8000")),
  }

  expect foulant.plan(log, 7) fails LogError { line_number: 2, .. }

  var ledger = Ledger()
  ledger.add_vessel("scale=8000")
  expect ledger.vessels.keys() == ["scale=8000"]
}
