import sim
import ./model
import ./samples
import ./shelf { MaxOrder, daily }

fn expect_like_the_model(shelf: Shelf, policies: [Policy], days: [Day]) {
  tallies = sweep(shelf, policies, days)
  expect tallies == policies.map(policy => model.tally(shelf, policy, days))
  if days.is_empty() { return }
  for tally in tallies {
    expect shelf.opening_stock + tally.delivered - tally.supplied == tally.closing
    expect tally.delivered % shelf.case_size == 0
  }
}

// The larger scales make the lanes empty their sums every few days, or don't fit in a lane at all.
test "every lane agrees with the model" (day_count: u8, policy_count: u8) {
  scale = sim.one_of([3, 20, 1000, 30_000_000, 500_000_000, 4_000_000_000])
  longest_delay = sim.one_of([0, 1, 3, 4, 8, 300])
  shelf = Shelf {
    case_size: u32(1 + Sim.below(sim.one_of([1, 12, scale]))),
    opening_stock: Sim.below(scale),
    calendar: each(daily, samples.any_calendar()),
  }

  days = List.filled_by(day_count % 64, _ => Day {
    demand: u32(Sim.below(sim.one_of([1, scale / 3, scale]))),
    delay: u16(Sim.below(longest_delay + 1)),
  })

  policies = List.filled_by(policy_count % 40, _ => {
    reorder_at = Sim.below(2 * scale)
    Policy { reorder_at, top_up_to: reorder_at + 1 + Sim.below(scale) }
  })

  expect_like_the_model(shelf, policies, days)

  max_order = samples.any_maximum(shelf.case_size, scale)
  expect_like_the_model(Shelf { ..shelf, max_order }, policies, days)
}

test "every small policy, after each day" {
  var policies = List<Policy>()
  for top_up_to in 1..=8 {
    for reorder_at in 0..top_up_to { policies.push(Policy { reorder_at, top_up_to }) }
  }

  shelf = Shelf {
    case_size: u32(each(1, 3, 5)),
    opening_stock: each(0, 4),
    max_order: each(none, some(MaxOrder(5))),
  }

  days = samples.days([2, 0, 7, 1, 3, 3, 5, 1], delay: u16(each(0, 1, 2)))
  for count in 0..=days.size { expect_like_the_model(shelf, policies, days[..count]) }
}

test "levels and demand on both sides of a lane's limit" {
  top_up_to = lane_max - 7 + each(-1, 0, 1)
  most = u32(lane_max + each(0, 1))
  expect_like_the_model(
    Shelf { case_size: 7, opening_stock: each(0, lane_max, lane_max + 1) },
    [Policy { reorder_at: top_up_to - 1, top_up_to }, Policy { reorder_at: 0, top_up_to }],
    samples.days([0, 0, 1, 6, most, most, 3, most, 0, 0], delay: u16(each(0, 1))),
  )
}

test "a maximum on both sides of a lane's limit" {
  max_order = each(lane_max - 15, lane_max - 8, lane_max, lane_max + 7, (1 << 32) - 1)
  expect_like_the_model(
    Shelf { case_size: 7, opening_stock: 0, max_order },
    [Policy { reorder_at: lane_max - 8, top_up_to: lane_max - 7 }],
    samples.days([0, 1, 6, u32(lane_max), 3, 0], delay: u16(each(0, 1))),
  )
}

test "sums that outgrow a lane" {
  expect_like_the_model(
    Shelf { case_size: 1000, opening_stock: 0 },
    [Policy { reorder_at: 80_000_000, top_up_to: 90_000_001 }],
    samples.days(List.filled(1000, u32(9_000_001)), delay: 5),
  )
}

test "an order with the longest delay never arrives" {
  expect_like_the_model(
    Shelf { case_size: 2, opening_stock: 3 },
    [Policy { reorder_at: 5, top_up_to: 9 }],
    samples.days([1, 1, 1, 1], delay: u16.max_value()),
  )
}

test "orders that arrive together are counted separately" {
  shelf = Shelf { case_size: 1, opening_stock: 9, calendar: samples.calendar("mon tue wed", "fri") }
  days = samples.days([1, 1, 1, 1, 1], delay: 0)
  expect sweep(shelf, [Policy { reorder_at: 9, top_up_to: 10 }], days)
    == [Tally { demand: 5, supplied: 5, delivered: 3, orders: 3, unit_days: 33, closing: 7 }]
}

// Day 65,535 is a Tuesday, so the first order takes the longest that any can.
test "the longest delay can still wait for a delivery day" {
  shelf = Shelf { case_size: 2, opening_stock: 0, calendar: samples.calendar("", "mon") }
  days = samples.days(List.filled(65_542, u32(0)), delay: u16.max_value())
  count = each(65_541, 65_542)
  [tally] = sweep(shelf, [Policy { reorder_at: 5, top_up_to: 9 }], days[..count])
    else panic("there's one policy")
  expect tally.delivered == if count == 65_542 { 10 } else { 0 }
}

// The claims only cover calls that return, so this is also a search for a panic.
test "any input gives the plain replay's totals" (
  any_shelf: Shelf,
  policies: List<Policy>,
  days: List<Day>,
) {
  shelf = Shelf {
    ..any_shelf,
    calendar: each(any_shelf.calendar, daily),
    max_order: each(any_shelf.max_order, none),
  }

  (some_policies, some_days) = (policies.first_items(40), days.first_items(100))
  expect sweep(shelf, some_policies, some_days) == one_at_a_time(shelf, some_policies, some_days)
}
