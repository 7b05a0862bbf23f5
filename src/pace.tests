fn january(day: Int) -> Date { Date.of(2027, 1, day) else panic("January has that day") }

test "a vessel that was never fed has no pace" {
  expect Feedings(14).pace() is none
  expect Feedings(14).last_fed() is none
}

test "a pace goes by the last few dates, however far apart they are" {
  var feedings = Feedings(2)
  feedings.add(january(1), Deposit { scale: 100, silt: 200, biofilm: 300 })
  expect feedings.pace() == Pace { gain: Gain { scale: 100, silt: 200, biofilm: 300 }, dates: 1 }

  feedings.add(january(2), Deposit { scale: 1, silt: 2, biofilm: 3 })
  feedings.add(january(30), Deposit {})
  expect feedings.pace() == Pace { gain: Gain { scale: 1, silt: 2, biofilm: 3 }, dates: 2 }
  expect feedings.last_fed() == january(30)
}

test "several lines on one date are one date, with all their gains" {
  var feedings = Feedings(2)
  for day in [1, 2, 2, 2] { feedings.add(january(day), Deposit { silt: 10 }) }
  expect feedings.pace() == Pace { gain: Gain { silt: 40 }, dates: 2 }
}

test "one date's gain may be too large for an Int" {
  var feedings = Feedings(1)
  for _ in 0..3 { feedings.add(january(1), Deposit { scale: Int.max_value() }) }
  expect feedings.pace() == Pace { gain: Gain { scale: i128(Int.max_value()) * 3 }, dates: 1 }
}
