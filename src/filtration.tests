import ./helpers { day_of }

fn split_of(day: Day) -> Split { day.split() else panic("the day is small") }

test "a day's mass is its flow times its analysis, split by flow" {
  split = split_of(day_of(Feed { scale: 0.5, silt: 0.02, biofilm: 0.001 }, [("A", 30), ("B", 10)]))
  expect split.estimate == Deposit { scale: 20_000, silt: 800, biofilm: 40 }
  expect split.shares["A"] == Deposit { scale: 15_000, silt: 600, biofilm: 30 }
  expect split.shares["B"] == Deposit { scale: 5000, silt: 200, biofilm: 10 }
}

test "a milligram that doesn't divide evenly isn't lost, or given to an idle vessel" {
  split = split_of(day_of(Feed { silt: 0.000333 }, [("A", 10), ("B", 10), ("idle", 0), ("C", 10)]))
  expect split.estimate.silt == 10
  expect split.shares.values().map(share => share.silt) == [3, 4, 0, 3]
}

test "half a milligram is rounded up" {
  expect split_of(day_of(Feed { scale: 0.5, silt: 0.499999 }, [("A", 0.001)])).estimate
    == Deposit { scale: 1 }
}

test "a day with no flow adds nothing" {
  expect split_of(day_of(Feed { scale: 9 }, [("A", 0)])).estimate == Deposit {}
  expect split_of(day_of(Feed { scale: 9 }, [])).estimate == Deposit {}
}

test "a day that's too large to count is none" {
  most: Flow = CubicMeters.units(Int.max_value())
  expect split_of(day_of(Feed { scale: 1 }, [("A", most)])).estimate.scale == Int.max_value()
  expect day_of(Feed { scale: 1.000001 }, [("A", most)]).split() is none
  expect day_of(Feed {}, [("A", most), ("B", 0.001)]).split() is none
}

fn parts_of(whole: Flow) -> List<Flow> {
  names: List<Text> = ["C", "A", "B"]
  parts = equal_parts(whole, Set.of(names))
  expect parts.keys() == names
  parts.values()
}

test "a metered flow is divided equally" {
  expect parts_of(600) == [200, 200, 200]
  expect parts_of(0) == [0, 0, 0]
}

test "the liters that are left over go to the first vessels" {
  expect parts_of(100) == [33.334, 33.333, 33.333]
  expect parts_of(200) == [66.667, 66.667, 66.666]
  expect parts_of(0.002) == [0.001, 0.001, 0]
}

test "the largest flow is divided with no liter lost" {
  names: List<Text> = ["A", "B", "C"]
  parts = equal_parts(CubicMeters.units(Int.max_value()), Set.of(names[..each(1..=3)]))
  expect maps.sum(parts, part => part.units) == Int.max_value()
}
