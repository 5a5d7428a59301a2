fn trial(reorder_at: u8, supplied: Int, cost: Int) -> Trial {
  Trial {
    policy: Policy { reorder_at, top_up_to: 1000 },
    tally: Tally { demand: 100, supplied },
    cost,
  }
}

test "the cheapest policy that meets the target wins" {
  trials = [trial(0, supplied: 94, cost: 1), trial(1, 99, 7), trial(2, 95, 5)]
  expect cheapest(trials, 94) == trials[0]
  expect cheapest(trials, 95) == trials[2]
  expect cheapest(trials, 95.01) == trials[1]
  expect cheapest(trials, 100) is none
  expect cheapest([], 0) is none
}

test "a tie goes to the better service, and then to the first" {
  trials = [trial(0, supplied: 95, cost: 5), trial(1, 96, 5), trial(2, 96, 5)]
  expect cheapest(trials, 90) == trials[1]
}

test "no demand meets any target" { expect meets(Tally {}, 100) }

test "one unit short of a trillion misses a target of 100" {
  expect not meets(Tally { demand: 1_000_000_000_000, supplied: 999_999_999_999 }, 100)
}

test "orders, stock and shortages all cost money" {
  costs = Costs { per_order: 20, per_unit_day: 0.000_5, per_unit_short: 1.5 }
  expect costs.total(Tally { demand: 10, supplied: 8, orders: 3, unit_days: 100 }) == 63_050_000
}
