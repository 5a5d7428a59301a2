import ./samples

const costs = Costs { per_order: 10, per_unit_day: 0.05, per_unit_short: 0 }

expect spread<3>(0, 10) == [0, 5, 10]
expect spread<4>(4, 5) == [4, 5, 6, 7]
expect worst_demand(samples.days([9, 0, 5, 6, 1], delay: 0), 2) == 11

test "there are always 512 different policies" (
  case_size: CaseSize,
  any_costs: Costs,
  first: Day,
  rest: List<Day>,
) {
  tried = policies(case_size, any_costs, [first] + rest)
  expect tried.size == 512
  expect Set.of(tried).size == 512
}

test "steady demand spans the delay and twice the economic order" {
  tried = policies(10, costs, samples.days(List.filled(60, u32(100)), delay: 4))
  expect tried[0] == Policy { reorder_at: 0, top_up_to: 1 }
  expect tried[511] == Policy { reorder_at: 500, top_up_to: 901 }
}

test "one freak day leaves most reorder points near the usual demand" {
  points = reorder_points(samples.days(List.filled(999, u32(10)) + [10_000], delay: 4))
  expect points.count(point => point <= 200) == 24
  expect points.last() == 10_040
}
