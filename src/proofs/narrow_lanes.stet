// Why each 16-bit lane has a plain replay's figures.
part of narrow

// One tile, run through a course.
spec data Heat { source: Source, tile: Tile, delay: Int, highest_demand: Int, demands: List<u16> }

spec fn Course.heat(self, tile: Tile) -> Heat {
  Heat { source: @source, tile, delay: @delay, highest_demand: @highest_demand, demands: @demands }
}

spec fn Heat.is_sound(self) -> Bool {
  opaque

  @source.suits(@delay, @highest_demand) and has_demands(@source.days, @demands)
}

spec fn Heat.case_size(self) -> Int { @source.shelf.case_size }
spec fn Heat.peak(self) -> Int { @source.peak() }

// The place of a lane's policy in the grid's order.
spec fn Tile.place(self, lane: Int) -> Int {
  point_in(@point_band, lane) * size_count + size_in(@size_band, lane)
}

spec fn Heat.replay(self, lane: Int) -> Replay {
  opaque

  claim result.shelf == @source.shelf and result.days == @source.days

  Replay {
    shelf: @source.shelf,
    policy: @source.grid.policy_at(@tile.place(lane)),
    days: @source.days,
  }
}

spec fn rounded_down(units: Int, case_size: Int) -> Int {
  opaque

  if case_size >= 1 { units - units % case_size } else { units }
}

spec fn rounds_down(whole_cases: fn(u16) -> u16, case_size: Int) -> Bool {
  every units: u16 {
    if units <= level_max { whole_cases(units) == rounded_down(units, case_size) }
  }
}

proof fn mask_rounds(units: u16, case_size: u16) {
  require case_size.is_power_of_two()
  claim units & ~(case_size - 1) == units - units % case_size
}

proof fn reciprocal_rounds(units: u16, case_size: u16, reciprocal: u16, shift: Int) {
  require units <= level_max, is_reciprocal(reciprocal, shift, case_size)
  claim by_reciprocal(units, case_size, reciprocal, shift) == units - units % case_size

  quotient_is_exact(units, case_size, reciprocal, 1 << shift)
}

proof fn quotient_is_exact(units: Int, case_size: Int, reciprocal: Int, scale: Int) {
  spec whole = 65_536 * scale

  require 0 <= units <= level_max, 1 <= case_size <= 2 * scale
  require 0 <= reciprocal * case_size - whole < case_size

  claim units * reciprocal / whole == units / case_size

  spec (quotient, excess) = (units / case_size, reciprocal * case_size - whole)
  spec rest = units * reciprocal - quotient * whole
  prove 0 <= rest * case_size < whole * case_size
}

// The opening stock, and all that has been ordered before `day`.
spec fn supply(replay: Replay, day: Int) -> Int {
  opaque

  replay.position(day) + replay.books(day).supplied
}

// What has been taken off a lane's running totals, in a stretch that starts on `start`.
spec fn taken_off(replay: Replay, start: Int) -> Int {
  opaque

  supplied = replay.books(start).supplied
  supplied - (supplied - replay.shelf.opening_stock).floor_mod(replay.shelf.case_size)
}

spec fn Heat.bought(self, lane: Int, start: Int, day: Int) -> Int {
  supply(@replay(lane), day) - taken_off(@replay(lane), start)
}

spec fn Heat.sold(self, lane: Int, start: Int, day: Int) -> Int {
  @replay(lane).books(day).supplied - taken_off(@replay(lane), start)
}

// How much of `bought` is there to be sold on `day`.
spec fn Heat.arrived(self, lane: Int, start: Int, day: Int) -> Int {
  opaque

  @bought(lane, start, day + 1 - @delay)
}

spec fn order_step(replay: Replay) -> Int {
  replay.policy.top_up_to - replay.policy.reorder_at - 1 + replay.shelf.case_size
}

spec fn Heat.has_levels(self, start: Int, today: Int, shelves: Shelves) -> Bool {
  every k in 0..lanes {
    shelves.reorder_at[k] == @replay(k).policy.reorder_at
      and shelves.step[k] == order_step(@replay(k))
      and shelves.bought[k] == @bought(k, start, today)
      and shelves.sold[k] == @sold(k, start, today)
      and shelves.orders[k] == @replay(k).books(today).orders
  }
}

// The first `count` rows are for the days from `first` on.
spec fn Heat.has_log(self, start: Int, first: Int, count: Int, rows: [Row]) -> Bool {
  count <= rows.size and every at in 0..count {
    every k in 0..lanes { rows[at][k] == @arrived(k, start, first + at) }
  }
}

spec fn Heat.is_at(self, start: Int, today: Int, shelves: Shelves, log: [Row]) -> Bool {
  @has_levels(start, today, shelves)
    and @has_log(start, start, today - start + @delay, log)
    and @has_unit_days(today, shelves)
}

spec fn Heat.has_unit_days(self, today: Int, shelves: Shelves) -> Bool {
  every k in 0..lanes { shelves.unit_days[k] == @replay(k).books(today).unit_days }
}

spec fn Heat.has_supplied(self, today: Int, shelves: Shelves) -> Bool {
  every k in 0..lanes { shelves.supplied[k] == @replay(k).books(today).supplied }
}

spec fn Heat.has_closing(self, today: Int, closing: Row) -> Bool {
  every k in 0..lanes { closing[k] == @replay(k).stock(today) }
}

spec fn Heat.has_held(self, first: Int, end: Int, held: Row) -> Bool {
  every k in 0..lanes {
    held[k] == @replay(k).books(end).unit_days - @replay(k).books(first).unit_days
  }
}

spec fn Heat.has_totals(self, totals: Totals) -> Bool {
  every k in 0..lanes {
    books = @replay(k).books(@demands.size)
    totals.supplied[k] == books.supplied
      and totals.unit_days[k] == books.unit_days
      and totals.orders[k] == books.orders
      and totals.closing[k] == books.stock
  }
}

// These days have little enough demand for the running totals to stay in their lanes.
spec fn Heat.is_stretch(self, start: Int, end: Int) -> Bool {
  @is_sound()
    and 0 <= start < end <= @demands.size
    and demand_before(@demands, end) - demand_before(@demands, start) <= @source.room()
}

// The days from `first` on are few enough for the sum of their stocks to fit.
spec fn Heat.is_block(self, start: Int, first: Int, end: Int) -> Bool {
  @is_stretch(start, end) and start <= first < end and (end - first) * @peak() <= u16.max_value()
}

proof fn lane_suits(heat: Heat, lane: Int) {
  require heat.is_sound(), 0 <= lane < lanes

  spec replay = heat.replay(lane)
  spec grid = heat.source.grid
  spec point = point_in(heat.tile.point_band, lane)
  spec size = size_in(heat.tile.size_band, lane)
  claim replay.policy.reorder_at == grid.reorder_points[point]
  claim order_step(replay) == step_of(grid, size) and order_step(replay) % heat.case_size() == 0
  claim replay.stays_within(heat.peak()) and 1 <= heat.peak() <= level_max
  claim replay.allows(replay.policy.top_up_to + heat.case_size() - 1)
  claim 0 <= heat.highest_demand <= heat.source.room()
  claim heat.source.room() + replay.policy.reorder_at + heat.case_size() <= level_max
  claim replay.days.size == heat.demands.size and 1 <= replay.days.size <= days_max
  claim heat.delay >= 0
    and has_one_delay(replay.days, heat.delay)
    and replay.shelf.calendar == daily
}

proof fn demand_agrees(heat: Heat, lane: Int, day: Int) {
  require heat.is_sound(), 0 <= day <= heat.demands.size
  claim heat.replay(lane).books(day).demand == demand_before(heat.demands, day)
  claim day == heat.demands.size or heat.replay(lane).day(day).demand == heat.demands[day]
  claim heat.replay(lane).day(day).demand <= heat.highest_demand

  if day == 0 {} else { demand_agrees(heat, lane, day - 1) }
}

proof fn totals_fit(heat: Heat, lane: Int, day: Int) {
  require heat.is_sound(), 0 <= lane < lanes, 0 <= day <= heat.demands.size

  spec books = heat.replay(lane).books(day)
  claim 0 <= books.orders <= days_max
  claim 0 <= books.supplied <= days_max * level_max and 0 <= books.unit_days <= days_max * level_max

  rules.totals_are_limited(heat.replay(lane), 0, day, level_max)
}

proof fn block_fits(heat: Heat, start: Int, first: Int, next: Int, end: Int, days_per_sum: Int) {
  require heat.is_stretch(start, end), start <= first < next <= min(first + days_per_sum, end)
  require days_per_sum * heat.peak() <= u16.max_value()
  claim heat.is_block(start, first, next)
}

proof fn supply_grows(replay: Replay, day: Int) {
  claim supply(replay, day) == replay.position(day) + replay.books(day).supplied
  claim supply(replay, day + 1)
    == supply(replay, day) + (if day < 0 { 0 } else { replay.ordered(day) })
  claim day > 0 or supply(replay, day) == replay.shelf.opening_stock

  if day < 0 { rules.starts(replay, day + 1) } else { rules.day_passes(replay, day) }
}

proof fn supply_is_whole_cases(replay: Replay, first: Int, last: Int) {
  require first <= last
  decreases last - first
  claim supply(replay, first) <= supply(replay, last)
  claim (supply(replay, last) - supply(replay, first)) % replay.shelf.case_size == 0

  if first < last {
    supply_is_whole_cases(replay, first, last - 1)
    supply_grows(replay, last - 1)
  }
}

// With one delay, only one day's order can be due on a day.
proof fn one_order_is_due(replay: Replay, delay: Int, count: Int, day: Int) {
  require replay.shelf.calendar == daily
  require has_one_delay(replay.days, delay), 0 <= count <= replay.days.size, day < replay.days.size
  claim replay.due(count, day)
    == if 0 <= day - delay < count { replay.ordered(day - delay) } else { 0 }

  if count == 0 {} else { one_order_is_due(replay, delay, count - 1, day) }
}

// What has arrived is what had been bought `delay` days ago.
proof fn supply_arrives(replay: Replay, delay: Int, day: Int) {
  require replay.shelf.calendar == daily
  require delay >= 0, has_one_delay(replay.days, delay), 0 <= day <= replay.days.size
  claim replay.stock(day) + replay.books(day).supplied == supply(replay, day - delay)

  if day == 0 {} else {
    supply_arrives(replay, delay, day - 1)
    one_order_is_due(replay, delay, day, day - 1)
    supply_grows(replay, day - 1 - delay)
  }
}

proof fn bought_is_whole_cases(heat: Heat, lane: Int, start: Int, day: Int) {
  require day >= 0
  claim heat.bought(lane, start, day) % heat.case_size() == 0

  spec replay = heat.replay(lane)
  supply_is_whole_cases(replay, 0, day)
}

proof fn rounding_is_unique(units: Int, whole: Int, case_size: Int) {
  require case_size >= 1, units >= 0, whole % case_size == 0, 0 <= units - whole < case_size
  claim rounded_down(units, case_size) == whole
}

proof fn order_is_not_cut(heat: Heat, lane: Int, day: Int) {
  spec replay = heat.replay(lane)

  require heat.is_sound(), 0 <= lane < lanes, day >= 0

  claim if replay.position(day) <= replay.policy.reorder_at {
    0 <= replay.position(day) + replay.ordered(day) - replay.policy.top_up_to < heat.case_size()
  }

  rules.keeps_its_promises(replay, day)
}

// Rounding `bought` rounds the order.
proof fn order_raises_bought(heat: Heat, lane: Int, start: Int, today: Int) {
  spec replay = heat.replay(lane)
  spec needed = heat.sold(lane, start, today) + replay.policy.reorder_at

  require heat.is_sound(), 0 <= lane < lanes, today >= 0
  require needed >= 0, replay.position(today) <= replay.policy.reorder_at

  claim heat.bought(lane, start, today + 1)
    == rounded_down(needed, heat.case_size()) + order_step(replay)

  lane_suits(heat, lane)
  order_is_not_cut(heat, lane, today)
  supply_grows(replay, today)
  bought_is_whole_cases(heat, lane, start, today + 1)
  rounding_is_unique(
    needed,
    heat.bought(lane, start, today + 1) - order_step(replay),
    heat.case_size(),
  )
}

// A lane's running totals stay in range throughout a stretch.
proof fn levels_fit(heat: Heat, lane: Int, start: Int, today: Int, end: Int) {
  require heat.is_stretch(start, end), 0 <= lane < lanes, start <= today <= end

  spec replay = heat.replay(lane)
  spec sold = heat.sold(lane, start, today)
  claim sold >= 0 and sold + replay.policy.reorder_at <= level_max
  claim today == end or sold + heat.demands[today] <= level_max
  claim heat.bought(lane, start, today) == sold + replay.position(today)
  claim 0 <= replay.stock(today) <= replay.position(today)
  claim 0 <= replay.ordered(today) <= level_max - replay.position(today)
  claim heat.arrived(lane, start, today - 1) == sold + replay.stock(today)

  lane_suits(heat, lane)
  rules.totals_grow(replay, start, today)
  if today < end { rules.totals_grow(replay, today + 1, end) }

  demand_agrees(heat, lane, start)
  demand_agrees(heat, lane, end)
  supply_arrives(replay, heat.delay, today)
  rules.keeps_its_promises(replay, today)
  rules.position_is_limited(replay, today, heat.peak())
}

// All that a lane has to know about a day: what it does to each figure, and that each fits.
spec fn day_fits(heat: Heat, lane: Int, start: Int, first: Int, today: Int) -> Bool {
  replay = heat.replay(lane)
  (was, now) = (replay.books(today), replay.books(today + 1))
  (bought, raised) = (heat.bought(lane, start, today), heat.bought(lane, start, today + 1))
  (sold, arrived) = (heat.sold(lane, start, today), heat.arrived(lane, start, today))
  needed = sold + replay.policy.reorder_at
  demand = Int(heat.demands.get(today) else 0)
  needed <= level_max
    and sold + demand <= level_max
    and raised
      == (if bought <= needed {
        rounded_down(needed, heat.case_size()) + order_step(replay)
      } else {
        bought
      })
    and raised <= u16.max_value()
    and heat.arrived(lane, start, today + heat.delay) == raised
    and now.orders == was.orders + (if bought <= needed { 1 } else { 0 })
    and now.orders <= u16.max_value()
    and heat.sold(lane, start, today + 1) == min(sold + demand, arrived)
    and now.unit_days == was.unit_days + arrived - heat.sold(lane, start, today + 1)
    and now.unit_days - replay.books(first).unit_days <= u16.max_value()
}

proof fn nothing_wraps(heat: Heat, lane: Int, start: Int, first: Int, today: Int, end: Int) {
  require heat.is_block(start, first, end), 0 <= lane < lanes, first <= today < end
  claim day_fits(heat, lane, start, first, today)

  spec replay = heat.replay(lane)
  lane_suits(heat, lane)
  levels_fit(heat, lane, start, today, end)
  levels_fit(heat, lane, start, today + 1, end)
  totals_fit(heat, lane, today + 1)
  demand_agrees(heat, lane, today)
  rules.day_passes(replay, today)
  rules.totals_are_limited(replay, first, today + 1, heat.peak())
  if replay.position(today) <= replay.policy.reorder_at {
    order_raises_bought(heat, lane, start, today)
  }
}

// The same, for the end of a stretch.
spec fn end_fits(heat: Heat, lane: Int, start: Int, end: Int) -> Bool {
  replay = heat.replay(lane)
  sold = heat.sold(lane, start, end)
  sold <= level_max
    and 0 <= heat.sold(lane, end, end) <= heat.bought(lane, end, end)
    and rounded_down(sold, heat.case_size()) == taken_off(replay, end) - taken_off(replay, start)
    and replay.stock(end) >= 0
    and heat.arrived(lane, start, end - 1) == sold + replay.stock(end)
}

proof fn stretch_ends(heat: Heat, lane: Int, start: Int, end: Int) {
  require heat.is_stretch(start, end), 0 <= lane < lanes
  claim end_fits(heat, lane, start, end)

  spec replay = heat.replay(lane)
  levels_fit(heat, lane, start, end, end)
  rounding_is_unique(
    heat.sold(lane, start, end),
    taken_off(replay, end) - taken_off(replay, start),
    heat.case_size(),
  )
}

proof fn pending_moves(heat: Heat, lane: Int, start: Int, end: Int, day: Int) {
  require heat.is_stretch(start, end), 0 <= lane < lanes, day >= end

  spec replay = heat.replay(lane)
  claim heat.arrived(lane, end, day) >= 0
  claim heat.arrived(lane, end, day)
    == heat.arrived(lane, start, day) - (taken_off(replay, end) - taken_off(replay, start))

  supply_arrives(replay, heat.delay, end)
  supply_is_whole_cases(replay, end - heat.delay, day + 1 - heat.delay)
}

proof fn lane_starts(heat: Heat, lane: Int, day: Int, opening_cases: Int) {
  spec opening = heat.source.shelf.opening_stock

  require opening_cases % heat.case_size() == 0, 0 <= opening_cases - opening < heat.case_size()

  claim heat.replay(lane).books(0) == rules.Books { stock: opening }
  claim heat.sold(lane, 0, 0) == opening_cases - opening
    and heat.bought(lane, 0, 0) == opening_cases
  claim day >= heat.delay or heat.arrived(lane, 0, day) == opening_cases
}

proof fn heat_starts(course: Course, tile: Tile, shelves: Shelves, log: [Row]) {
  spec heat = course.heat(tile)
  spec opening_cases = Int(shelves.bought[0])

  require opening_cases % course.case_size == 0
    and 0 <= opening_cases - course.opening_stock < course.case_size
  require shelves.reorder_at == course.reorder_points[tile.point_band]
  require shelves.step == course.steps[tile.size_band]
  require every k in 0..lanes {
    shelves.bought[k] == opening_cases
      and shelves.sold[k] == opening_cases - course.opening_stock
      and shelves.orders[k] == 0
      and shelves.supplied[k] == 0
      and shelves.unit_days[k] == 0
  }

  require course.delay <= log.size and every at in 0..course.delay { log[at] == shelves.bought }

  claim heat.is_sound() and heat.is_at(0, 0, shelves, log) and heat.has_supplied(0, shelves)

  prove every k in 0..lanes {
    shelves.reorder_at[k] == heat.replay(k).policy.reorder_at
      and shelves.step[k] == order_step(heat.replay(k))
      and heat.replay(k).books(0) == rules.Books { stock: course.opening_stock }
      and heat.sold(k, 0, 0) == shelves.sold[k]
      and heat.bought(k, 0, 0) == opening_cases
  } by {
    lane_starts(heat, k, 0, opening_cases)
  }

  prove every at in 0..course.delay {
    every k in 0..lanes { heat.arrived(k, 0, at) == opening_cases }
  } by {
    lane_starts(heat, k, at, opening_cases)
  }
}
