const even = Deposit { scale: 1000, silt: 1000, biofilm: 1000 }

fn wash(chemistry: Chemistry, fraction: Fraction, kinds: [Kind]) -> Cleaning {
  Cleaning { chemistry, fraction, kinds: Set.of(kinds), vessels: Set() }
}

test "each chemistry removes more of its target" {
  expect wash(:acid, 0.6, Kind.all).removed_from(even)
    == Deposit { scale: 840, silt: 600, biofilm: 600 }
  expect wash(:alkaline, 0.6, Kind.all).removed_from(even)
    == Deposit { scale: 600, silt: 840, biofilm: 600 }
  expect wash(:biocide, 0.6, Kind.all).removed_from(even)
    == Deposit { scale: 600, silt: 600, biofilm: 840 }
}

test "a kind that isn't chosen stays, even if it's the target" {
  expect wash(:acid, 0.5, [:silt]).removed_from(even) == Deposit { silt: 500 }
}

test "a fraction of 0 removes nothing, and 1 removes everything" (
  deposit: Deposit,
  chemistry: Chemistry,
) {
  expect wash(chemistry, 0, Kind.all).removed_from(deposit) == Deposit {}
  expect wash(chemistry, 1, Kind.all).removed_from(deposit) == deposit
}

test "a part of a milligram stays in the vessel" {
  expect wash(:acid, 0.9999, Kind.all).removed_from(Deposit { scale: 1, silt: 3 })
    == Deposit { silt: 2 }
}
