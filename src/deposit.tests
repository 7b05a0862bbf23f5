const small = Deposit { scale: 1, silt: 20, biofilm: 300 }
const large = Deposit { scale: 5, silt: 20, biofilm: 700 }

test "deposits are added and removed kind by kind" {
  expect small.plus(large) == Deposit { scale: 6, silt: 40, biofilm: 1000 }
  expect large.minus(small) == Deposit { scale: 4, biofilm: 400 }
  expect Kind.all.map(kind => small.mass(kind)) == [1, 20, 300]
  expect small.combined() == 321
}

test "a deposit covers another only if it does in every kind" {
  expect large.covers(small)
  expect not large.covers(Deposit { silt: 21 })
}

test "a sum that's too large is none" {
  expect Deposit { silt: Int.max_value() }.plus(small) is none
}
