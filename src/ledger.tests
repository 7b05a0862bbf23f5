fn train_of(names: [Str]) -> Ledger {
  var ledger = Ledger()
  for name in names { ledger.add_vessel(name) }
  ledger
}

test "vessels start clean, and keep their order" {
  ledger = train_of(["B", "A"])
  expect ledger.vessels.keys() == ["B", "A"]
  expect ledger.vessels.values() == [Deposit {}, Deposit {}]
  expect ledger.total == Deposit {}
}

test "two vessels can't share a name" { expect train_of(["A", "A"]) fails :duplicate_vessel("A") }
