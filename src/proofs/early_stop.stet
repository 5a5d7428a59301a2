// Why a policy that would clear the bar is never stopped early, whatever the floats round to.
part of narrow

// If it ran to the last day, this lane's policy would supply enough and cost little enough.
spec fn Heat.clears(self, lane: Int, bar: Bar) -> Bool {
  opaque

  books = @replay(lane).books(@demands.size)
  books.supplied >= bar.least_supplied
    and bar.allows(cost_of(bar.costs, books.orders, books.unit_days, books.demand - books.supplied))
}

spec fn Bar.allows(self, cost: Int) -> Bool {
  if @most_cost is some(most) { cost <= most } else { true }
}

spec fn Heat.has_contenders(self, bar: Bar, contenders: u32) -> Bool {
  every lane in 0..lanes {
    if @clears(lane, bar) { has_bit(contenders, lane) }
  }
}

// No order after the first day is larger.
spec fn Heat.largest_order(self, lane: Int) -> Int {
  order_step(@replay(lane)) + rounded_down(@highest_demand, @case_size())
}

spec fn Heat.has_order_costs(self, bar: Bar, per_unit_ordered: [F32; lanes]) -> Bool {
  every k in 0..lanes {
    i32.of(@largest_order(k)) is some(largest)
      and identical(per_unit_ordered[k], bar.per_unit_ordered(largest))
  }
}

proof fn order_is_limited(heat: Heat, lane: Int, day: Int) {
  require heat.is_sound(), 0 <= lane < lanes, 1 <= day <= heat.demands.size
  claim heat.replay(lane).ordered(day) <= heat.largest_order(lane)
  claim 1 <= heat.largest_order(lane) <= u16.max_value()

  spec replay = heat.replay(lane)
  lane_suits(heat, lane)

  // A cut order could leave the position further below the reorder point than a day's demand does.
  order_is_not_cut(heat, lane, day - 1)
  rules.keeps_its_promises(replay, day - 1)
  rules.multiples_differ_by_a_case(replay.ordered(day), heat.largest_order(lane), heat.case_size())
}

// So a number of units takes at least so many orders.
proof fn units_take_orders(heat: Heat, lane: Int, today: Int, end: Int) {
  require heat.is_sound(), 0 <= lane < lanes, 1 <= today <= end <= heat.demands.size

  spec replay = heat.replay(lane)
  claim supply(replay, end) - supply(replay, today)
    <= (replay.books(end).orders - replay.books(today).orders) * heat.largest_order(lane)

  if today < end {
    units_take_orders(heat, lane, today, end - 1)
    order_is_limited(heat, lane, end - 1)
    supply_grows(replay, end - 1)
  }
}

const rate_max = 1_000_000_000_000_000

proof fn free_stays_free(count: i32, rate: Int) {
  require count >= 0, 0 <= rate <= rate_max
  claim count * rate >= 0 and if count * rate == 0 { F32(count) * F32(rate) == 0.0 }

  if count == 0 {
    prove F32(count) == 0.0
  } else if rate == 0 {
    prove F32(rate) == 0.0
  } else {
    prove count * rate >= 1
  }
}

// The margin is wide enough.
proof fn estimate_is_low(
  bar: Bar,
  orders: i32,
  unit_days: i32,
  short: i32,
  to_order: i32,
  largest: i32,
  more_orders: i32,
) {
  require orders >= 0, unit_days >= 0, short >= 0, more_orders >= 0
  require 0 <= to_order <= more_orders * largest, 1 <= largest <= u16.max_value()
  require bar.allows(cost_of(bar.costs, Int(orders) + more_orders, unit_days, short))
  claim bar.may_afford(orders, unit_days, short, to_order, bar.per_unit_ordered(largest))

  // A margin in proportion to a cost of 0 is no margin, but then nothing is rounded either.
  if bar.most_cost is some(most) and most < 1 { free_stays_free(orders, bar.costs.per_order.units) }
}

proof fn cost_grows(
  costs: Costs,
  orders: Int,
  unit_days: Int,
  more_unit_days: Int,
  short: Int,
  more_short: Int,
) {
  require unit_days <= more_unit_days, short <= more_short
  claim cost_of(costs, orders, unit_days, short)
    <= cost_of(costs, orders, more_unit_days, more_short)
}

proof fn is_never_dropped(
  heat: Heat,
  lane: Int,
  start: Int,
  today: Int,
  shelves: Shelves,
  bar: Bar,
  demand_so_far: i32,
  most_short: i32,
) {
  spec end = heat.demands.size

  require heat.is_stretch(start, today),
    0 <= lane < lanes,
    heat.clears(lane, bar),
    bar.least_supplied >= 0
  require heat.has_levels(start, today, shelves),
    heat.has_supplied(today, shelves),
    heat.has_unit_days(today, shelves)
  require demand_so_far == demand_before(heat.demands, today)
  require most_short == demand_before(heat.demands, end) - bar.least_supplied

  claim i32.of(heat.largest_order(lane)) is some(largest)
    and shelves.may_clear(lane, bar, bar.per_unit_ordered(largest), demand_so_far, most_short)

  spec replay = heat.replay(lane)
  spec (now, last) = (replay.books(today), replay.books(end))
  spec short = now.demand - now.supplied
  spec to_order = max(bar.least_supplied - now.supplied - replay.position(today), 0)
  demand_agrees(heat, lane, today)
  demand_agrees(heat, lane, end)
  totals_fit(heat, lane, today)
  levels_fit(heat, lane, start, today, today)
  rules.totals_grow(replay, 0, today)
  rules.totals_grow(replay, today, end)
  rules.is_never_negative(replay, end)
  order_is_limited(heat, lane, today)
  units_take_orders(heat, lane, today, end)
  cost_grows(
    bar.costs,
    last.orders,
    now.unit_days,
    last.unit_days,
    short,
    last.demand - last.supplied,
  )
  estimate_is_low(
    bar,
    i32(now.orders),
    i32(now.unit_days),
    i32(short),
    i32(to_order),
    i32(heat.largest_order(lane)),
    i32(last.orders - now.orders),
  )
}
