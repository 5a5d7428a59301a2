import sim
import ./model
import ./samples
import ./shelf { daily }

const costs = Costs { per_order: 10, per_unit_day: 0.05, per_unit_short: 0 }

expect spread<3>(0, 10) == [0, 5, 10]
expect spread<4>(4, 5) == [4, 5, 6, 7]
expect worst_demand(samples.days([9, 0, 5, 6, 1], delay: 0), 2) == 11

test "there are always 512 different policies" (
  case_size: CaseSize,
  min_order: u32,
  any_costs: Costs,
  first: Day,
  rest: List<Day>,
) {
  tried = Grid.of(case_size, each(0, min_order), any_costs, daily, [first] + rest).policies()
  expect tried.size == 512
  expect Set.of(tried).size == 512
}

test "steady demand spans the delay and twice the economic order" {
  tried = Grid.of(10, 0, costs, daily, samples.days(List.filled(60, u32(100)), delay: 4)).policies()
  expect tried[0] == Policy { reorder_at: 0, top_up_to: 1 }
  expect tried[511] == Policy { reorder_at: 500, top_up_to: 901 }
}

// With 100 a day, twice the economic order is 400 units.
fn order_sizes(case_size: CaseSize, min_order: u32) -> List<Int> {
  tried =
    Grid.of(case_size, min_order, costs, daily, samples.days(List.filled(60, u32(100)), delay: 4))
  tried.extra_cases.map(extra => (extra + 1) * case_size)
}

test "the order sizes start at the fewest cases that reach the minimum" {
  expect [u32(0), 1, 12, 13, 96, 100, 108].map(least => order_sizes(12, least)[0])
    == [12, 12, 12, 24, 96, 108, 108]
  expect order_sizes(12, 100)
    == [108, 120, 144, 168, 180, 204, 228, 240, 264, 288, 300, 324, 348, 360, 384, 408]
}

test "near the goal or past it, the order sizes rise a case at a time" {
  least = each(240, 408, 6000, 4_294_967_292)
  expect order_sizes(12, u32(least)) == List.filled_by(16, at => least + 12 * at)
}

test "one freak day leaves most reorder points near the usual demand" {
  points = reorder_points(daily, samples.days(List.filled(999, u32(10)) + [10_000], delay: 4))
  expect points.count(point => point <= 200) == 24
  expect points.last() == 10_040
}

// The most that's asked for from one morning until the next morning's order arrives.
fn plain_worst(days: [Day], delay: Int) -> Int {
  var worst = 0
  for start in 0..days.size {
    worst = max(worst, days[start..].first_items(delay + 1).sum(day => Int(day.demand)))
  }

  worst
}

// They go past `goal` only as far as they must to differ.
fn expect_even_rise(points: [Int], goal: Int) {
  steps = points.size - 1
  expect points[steps] == max(goal, points[0] + steps)
  for step, point in points {
    expect ((point - points[0]) * steps - (points[steps] - points[0]) * step).abs() < steps
  }
}

test "the average delay sets all but four reorder points" (day_count: u8) {
  scale = sim.one_of([2, 9, 400, 1 << 32])
  usual_delay = Sim.below(10)
  odd_one_in = sim.one_of([1, 3, 50])
  days = List.filled_by(1 + Int(day_count), _ => {
    odd_delay = sim.one_of([0, usual_delay + 1, Sim.below(100), 65_535])
    delay = if Sim.below(odd_one_in) == 0 { odd_delay } else { usual_delay }
    Day { demand: u32(Sim.below(sim.one_of([1, scale]))), delay: u32(delay) }
  })

  delays = days.map(day => Int(day.delay))
  average = (delays.sum() + days.size - 1) / days.size
  longest = delays.max() else panic("there's a day")
  points = reorder_points(daily, days)
  if average < longest {
    steady = samples.days(days.map(day => day.demand), delay: u16(average))
    expect points[..24] == reorder_points(daily, steady)[..24]
    expect_even_rise(points[23..28], plain_worst(days, average))
    expect_even_rise(points[27..], plain_worst(days, longest))
  } else {
    expect_even_rise(points[23..], plain_worst(days, longest))
  }

  demand = days.sum(day => Int(day.demand))
  twice_usual = 2 * demand * min(average + 1, days.size) / days.size
  expect points[0] == 0
  expect_even_rise(points[..24], min(twice_usual, plain_worst(days, average) * 3 / 4))
}

test "the reorder points cover each order day's full delay, and the wait for an order day" (
  day_count: u8,
) {
  calendar = samples.any_calendar()
  usual_delay = Sim.below(10)
  days = List.filled_by(7 + Int(day_count), _ => Day {
    demand: u32(Sim.below(400)),
    delay: u32(if Sim.below(9) == 0 { Sim.below(40) } else { usual_delay }),
  })

  two_weeks = List.filled_by(14, day => model.is_on(calendar.order_days, day))
  gap = two_weeks.split_where(is_open => is_open).map(run => run.size).max() else 0
  var figures = List<Int>()
  for today, day in days {
    var arrival = today + day.delay
    while not model.is_on(calendar.delivery_days, arrival) { arrival += 1 }
    if two_weeks[today % 7] { figures.push(arrival - today + gap) }
  }

  average = (figures.sum() + figures.size - 1) / figures.size
  longest = figures.max() else panic("a week has an order day")
  points = reorder_points(calendar, days)
  steady = reorder_points(daily, samples.days(days.map(day => day.demand), delay: u16(average)))
  if average < longest {
    expect points[..24] == steady[..24]
    expect_even_rise(points[23..28], plain_worst(days, average))
    expect_even_rise(points[27..], plain_worst(days, longest))
  } else {
    expect points == steady
  }

  expect Set.of(Grid.of(6, 50, costs, calendar, days).policies()).size == 512
}
