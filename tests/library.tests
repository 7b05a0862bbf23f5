// These tests import the library by name, so they see only what another project would.
import foulant { Cleaning, Day, Deposit, Feed, Flow, Kind, Ledger, Limits, LogError }

test "another project can drive a ledger, as README.md shows" {
  var ledger = Ledger()
  for name in ["A1", "A2"] { ledger.add_vessel(name) }

  flows: List<(Text, Flow)> = [("A1", 300), ("A2", 100)]
  added = ledger.record_day(Day { feed: Feed { scale: 0.04 }, flows: Map.of_pairs(flows) })
  expect added == Deposit { scale: 16_000 }

  vessels: Set<Text> = Set.of(["A1"])
  wash = Cleaning { chemistry: :acid, fraction: 0.5, kinds: Set.of(Kind.all), vessels }
  expect ledger.clean(wash) == Deposit { scale: 9000 }
  expect Limits { scale: 4000 }.due_vessels(ledger).keys() == ["A2"]

  expect ledger.swap_vessel("A2") == Deposit { scale: 4000 }
  expect ledger.swap_vessel("Z") fails :unknown_vessel("Z")
  expect ledger.total == Deposit { scale: 3000 }
}

test "another project can replay a log, and tell what its mistake is" {
  log = "vessels A\n2027-01-01 day scale=1 silt=0 biofilm=0 flows A=2\n"
  expect foulant.replay(log).ledger.vessels["A"] == Deposit { scale: 2000 }
  expect foulant.replay(log + "vessels A") fails LogError {
    line_number: 3,
    problem: :refused(:duplicate_vessel("A")),
  }
}
