import ./filtration { Feed }
import ./helpers { day_of }

test "a limit is reached at its exact value" {
  limits = Limits { scale: 10, silt: 20, biofilm: 30, combined: 58 }
  expect limits.reached_by(Deposit { scale: 9, silt: 19, biofilm: 29 }).is_empty()
  expect limits.reached_by(Deposit { scale: 10 }) == [:scale]
  expect limits.reached_by(Deposit { silt: 20 }) == [:silt]
  expect limits.reached_by(Deposit { scale: 9, silt: 19, biofilm: 30 }) == [:biofilm, :combined]
}

test "a limit that isn't set is never reached" (deposit: Deposit) {
  expect Limits {}.reached_by(deposit).is_empty()
}

test "the kinds are combined without overflow" {
  most = Int.max_value()
  expect Limits { combined: most }.reached_by(Deposit { scale: most, silt: most }) == [:combined]
}

test "due vessels are listed in the train's order" {
  var ledger = Ledger()
  for name in ["C", "B", "A"] { ledger.add_vessel(name) }
  _ = ledger.record_day(day_of(Feed { silt: 1 }, [("A", 3), ("B", 1), ("C", 2)]))
  expect Limits { silt: 2000 }.due_vessels(ledger).keys() == ["C", "A"]
}
