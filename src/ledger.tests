import ./filtration { Feed }
import ./helpers { day_of }

fn train_of(names: [Str]) -> Ledger {
  var ledger = Ledger()
  for name in names { ledger.add_vessel(name) }
  ledger
}

test "vessels start clean, and keep their order" {
  ledger = train_of(["B", "A"])
  expect ledger.vessels.keys() == ["B", "A"]
  expect ledger.vessels.values() == [Deposit {}, Deposit {}]
  expect ledger.total == Deposit {}
}

test "two vessels can't share a name" { expect train_of(["A", "A"]) fails :duplicate_vessel("A") }

test "days build up in the vessels that had flow" {
  var ledger = train_of(["A", "B", "C"])
  added = ledger.record_day(day_of(Feed { scale: 1, silt: 0.1 }, [("B", 1), ("A", 3)]))
  expect added == Deposit { scale: 4000, silt: 400 }

  _ = ledger.record_day(day_of(Feed { scale: 1, biofilm: 0.01 }, [("B", 2)]))
  expect ledger.vessels.values() == [
    Deposit { scale: 3000, silt: 300 },
    Deposit { scale: 3000, silt: 100, biofilm: 20 },
    Deposit {},
  ]
  expect ledger.total == Deposit { scale: 6000, silt: 400, biofilm: 20 }
}

test "a day that names an unknown vessel adds nothing to the others" {
  var ledger = train_of(["A"])
  expect ledger.record_day(day_of(Feed { scale: 1 }, [("A", 1), ("Z", 1)])) fails :unknown_vessel(
    "Z"
  )
  expect ledger == train_of(["A"])
}

test "a day is refused if the train's total couldn't hold it" {
  var ledger = train_of(["A", "B"])
  _ = ledger.record_day(day_of(Feed { silt: 1 }, [("A", 9_223_372_036_854_775.807)]))
  full = ledger
  expect ledger.record_day(day_of(Feed { scale: 1, silt: 1 }, [("B", 0.001)])) fails :too_large
  expect ledger == full
}

// Each vessel holds 1,000 mg of each kind.
fn fouled_train() -> Ledger {
  var ledger = train_of(["A", "B", "C"])
  feed = Feed { scale: 1, silt: 1, biofilm: 1 }
  _ = ledger.record_day(day_of(feed, [("A", 1), ("B", 1), ("C", 1)]))
  ledger
}

fn acid_wash(vessels: [Text]) -> Cleaning {
  Cleaning {
    chemistry: :acid,
    fraction: 0.5,
    kinds: Set.of([Kind.scale, Kind.silt]),
    vessels: Set.of(vessels),
  }
}

test "a cleaning changes only the vessels that it names" {
  var ledger = fouled_train()
  expect ledger.clean(acid_wash(["C", "A"])) == Deposit { scale: 1500, silt: 1000 }

  cleaned = Deposit { scale: 250, silt: 500, biofilm: 1000 }
  expect ledger.vessels.values() == [cleaned, fouled_train().vessels["B"], cleaned]
  expect ledger.total == Deposit { scale: 1500, silt: 2000, biofilm: 3000 }
}

test "a cleaning that names an unknown vessel cleans none" {
  var ledger = fouled_train()
  expect ledger.clean(acid_wash(["A", "Z"])) fails :unknown_vessel("Z")
  expect ledger == fouled_train()
}

test "a swapped vessel is clean, keeps its place, and takes its deposit out of the total" {
  var ledger = fouled_train()
  fouled = Deposit { scale: 1000, silt: 1000, biofilm: 1000 }
  expect ledger.swap_vessel("A") == fouled
  expect ledger.vessels.values() == [Deposit {}, fouled, fouled]
  expect ledger.total == Deposit { scale: 2000, silt: 2000, biofilm: 2000 }
  expect ledger.swap_vessel("Z") fails :unknown_vessel("Z")
}
