import ./pace { Gain }

test "a limit is reached on the day that the unrounded pace comes to it" {
  third = Pace { gain: Gain { silt: 1 }, dates: 3 }
  expect first_crossing(Limits { silt: 10 }, Deposit { silt: 8 }, third)
    == Crossing { days: 6, reached: [:silt] }

  two_thirds = Pace { gain: Gain { silt: 2 }, dates: 3 }
  expect first_crossing(Limits { silt: 10 }, Deposit { silt: 9 }, two_thirds)
    == Crossing { days: 2, reached: [:silt] }
}

test "only the limits that are reached on the first day are named" {
  pace = Pace { gain: Gain { scale: 10, silt: 10, biofilm: 10 }, dates: 1 }
  expect first_crossing(Limits { scale: 21, silt: 20, biofilm: 11, combined: 60 }, Deposit {}, pace)
    == Crossing { days: 2, reached: [:silt, :biofilm, :combined] }
}

test "fractions of a milligram add up toward the combined limit" {
  pace = Pace { gain: Gain { scale: 1, silt: 1, biofilm: 1 }, dates: 3 }
  expect first_crossing(Limits { combined: 1 }, Deposit {}, pace)
    == Crossing { days: 1, reached: [:combined] }
}

test "a limit on a kind that doesn't grow is never reached" {
  pace = Pace { gain: Gain { scale: 5 }, dates: 1 }
  expect first_crossing(Limits { silt: 10 }, Deposit { silt: 9 }, pace) is none
}

test "one milligram in the largest masses moves the day" {
  most = Int.max_value()
  half = Pace { gain: Gain { scale: i128(most / 2) * 365 }, dates: 365 }
  expect first_crossing(Limits { scale: most }, Deposit { scale: 1 }, half)?.days == 2
  expect first_crossing(Limits { scale: most }, Deposit {}, half)?.days == 3

  slowest = Pace { gain: Gain { scale: 1 }, dates: 365 }
  expect first_crossing(Limits { scale: most }, Deposit {}, slowest)?.days == i128(most) * 365
}
