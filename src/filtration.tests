fn day_of(feed: Feed, take flows: List<(Text, Flow)>) -> Day {
  Day { feed, flows: Map.of_pairs(flows) }
}

fn split_of(day: Day) -> Split { day.split() else panic("the day is small") }

test "a day's mass is its flow times its analysis, split by flow" {
  split = split_of(day_of(Feed { scale: 0.5, silt: 0.02, biofilm: 0.001 }, [("A", 30), ("B", 10)]))
  expect split.estimate == Deposit { scale: 20_000, silt: 800, biofilm: 40 }
  expect split.shares["A"] == Deposit { scale: 15_000, silt: 600, biofilm: 30 }
  expect split.shares["B"] == Deposit { scale: 5000, silt: 200, biofilm: 10 }
}

test "a milligram that doesn't divide evenly isn't lost, or given to an idle vessel" {
  split = split_of(day_of(Feed { silt: 0.000333 }, [("A", 10), ("B", 10), ("idle", 0), ("C", 10)]))
  expect split.estimate.silt == 10
  expect split.shares.values().map(share => share.silt) == [3, 4, 0, 3]
}

test "half a milligram is rounded up" {
  expect split_of(day_of(Feed { scale: 0.5, silt: 0.499999 }, [("A", 0.001)])).estimate
    == Deposit { scale: 1 }
}

test "a day with no flow adds nothing" {
  expect split_of(day_of(Feed { scale: 9 }, [("A", 0)])).estimate == Deposit {}
  expect split_of(day_of(Feed { scale: 9 }, [])).estimate == Deposit {}
}

test "a day that's too large to count is none" {
  most: Flow = CubicMeters.units(Int.max_value())
  expect split_of(day_of(Feed { scale: 1 }, [("A", most)])).estimate.scale == Int.max_value()
  expect day_of(Feed { scale: 1.000001 }, [("A", most)]).split() is none
  expect day_of(Feed {}, [("A", most), ("B", 0.001)]).split() is none
}
