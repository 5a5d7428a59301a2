// Why each 32-bit lane has a plain replay's figures.
part of sweep

// What one row of lanes is given. No stock, order or demand is above `peak`.
spec data LaneGroup {
  shelf: Shelf,
  policies: List<Policy>,
  days: List<Day>,
  peak: Int,
  ring_size: Int,
}

// The rows of `run_lanes`, gathered up.
spec data Shelves {
  case_size: i32,
  reorder_at: Row,
  top_up_to: Row,
  refill_if_empty: Row,
  refill: Row,
  stock: Row,
  position: Row,
}

spec data Sums { supplied: Row, delivered: Row, orders: Row, unit_days: Row }

spec fn LaneGroup.replay(self, lane: Int) -> Replay {
  policy = @policies.get(lane) else Policy { reorder_at: 0, top_up_to: 1 }
  Replay { shelf: @shelf, policy, days: @days }
}

spec fn LaneGroup.fits(self) -> Bool {
  1 <= @policies.size <= lanes
    and @shelf.opening_stock <= @peak <= lane_max
    and (every policy in @policies { policy.top_up_to + @shelf.case_size <= @peak })
    and (every day in @days { day.demand <= @peak })
    and (every today in 0..@days.size { @replay(0).due_day(today) - today < @ring_size })
}

spec fn is_step(shelf: Shelf, today: Int, day: Day, step: Step) -> Bool {
  step.demand == day.demand
    and step.loose_demand == day.demand % shelf.case_size
    and today + step.full_delay
      == rules.first_among(shelf.calendar.delivery_days, today + day.delay)
    and step.is_order_day == rules.is_among(shelf.calendar.order_days, today)
}

spec fn LaneGroup.has_step(self, today: Int, step: Step) -> Bool {
  @days.get(today) is some(day) and is_step(@shelf, today, day, step)
}

spec fn LaneGroup.has_steps(self, steps: [Step]) -> Bool {
  steps.size == @days.size and every today, step in steps { @has_step(today, step) }
}

// The first level from `top_up_to` on that's whole cases away from `stock`.
spec fn refill_for(replay: Replay, stock: Int) -> Int {
  opaque

  replay.policy.top_up_to + (stock - replay.policy.top_up_to).floor_mod(replay.shelf.case_size)
}

spec fn has_shelf(replay: Replay, today: Int, shelves: Shelves, lane: Int) -> Bool {
  0 <= lane < lanes
    and shelves.case_size == replay.shelf.case_size
    and shelves.reorder_at[lane] == replay.policy.reorder_at
    and shelves.top_up_to[lane] == replay.policy.top_up_to
    and shelves.refill_if_empty[lane] == refill_for(replay, 0)
    and shelves.refill[lane] == refill_for(replay, replay.stock(today))
    and shelves.stock[lane] == replay.stock(today)
    and shelves.position[lane] == replay.position(today)
}

spec fn LaneGroup.has_shelves(self, today: Int, shelves: Shelves) -> Bool {
  every lane in 0..@policies.size { has_shelf(@replay(lane), today, shelves, lane) }
}

spec fn slot_of(day: Int, ring_size: Int) -> Int {
  opaque

  if ring_size > 0 { day % ring_size } else { 0 }
}

// The first day from `today` on that has this slot.
spec fn day_in(slot: Int, today: Int, ring_size: Int) -> Int {
  ahead = slot - slot_of(today, ring_size)
  today + (if ahead >= 0 { ahead } else { ahead + ring_size })
}

spec fn has_ring(replay: Replay, today: Int, ring: [Row], lane: Int) -> Bool {
  0 <= lane < lanes and every slot, row in ring {
    row[lane] == replay.due(today, day_in(slot, today, ring.size))
  }
}

spec fn LaneGroup.is_at(self, today: Int, shelves: Shelves, ring: [Row]) -> Bool {
  ring.size == @ring_size
    and @has_shelves(today, shelves)
    and every lane in 0..@policies.size { has_ring(@replay(lane), today, ring, lane) }
}

spec fn LaneGroup.has_sums(self, start: Int, end: Int, sums: Sums) -> Bool {
  every lane in 0..min(@policies.size, lanes) {
    was = @replay(lane).books(start)
    now = @replay(lane).books(end)
    sums.supplied[lane] == now.supplied - was.supplied
      and sums.delivered[lane] == now.delivered - was.delivered
      and sums.orders[lane] == now.orders - was.orders
      and sums.unit_days[lane] == now.unit_days - was.unit_days
  }
}

spec fn has_so_far(replay: Replay, count: Int, tally: Tally) -> Bool {
  books = replay.books(count)
  tally.supplied == books.supplied
    and tally.delivered == books.delivered
    and tally.orders == books.orders
    and tally.unit_days == books.unit_days
    and (count == 0 or tally.closing == books.stock)
}

proof fn starts_empty(group: LaneGroup, ring: [Row]) {
  require group.policies.size <= lanes, every row in ring { row == [0; lanes] }
  claim every lane in 0..group.policies.size {
    has_ring(group.replay(lane), 0, ring, lane)
      and group.replay(lane).books(0) == rules.Books { stock: group.shelf.opening_stock }
  }
}

proof fn slots(today: Size, delay: Int, ring_size: Size) {
  require ring_size.is_power_of_two(), 0 <= delay < ring_size

  spec now = slot_of(today, ring_size)
  claim 0 <= now < ring_size and today & (ring_size - 1) == now
  claim (today + delay) & (ring_size - 1)
    == if now + delay < ring_size { now + delay } else { now + delay - ring_size }
}

// Today's slot is emptied, and stands for the day one lap later.
proof fn ring_turns(replay: Replay, today: Int, was: [Row], ring: [Row], lane: Int) {
  spec due_day = replay.due_day(today)

  require today >= 0, ring.size == was.size, ring.size >= 1, has_ring(replay, today, was, lane)
  require every day in 0..=today { replay.due_day(day) - day < ring.size }
  require every slot, row in ring {
    day = day_in(slot, today, ring.size)
    row[lane]
      == if day == today {
        0
      } else if day == due_day {
        replay.due(today + 1, day)
      } else {
        was[slot][lane]
      }
  }

  claim every slot, row in ring {
    row[lane] == replay.due(today + 1, day_in(slot, today + 1, ring.size))
  } by {
    rules.nothing_is_due_after(replay, today + 1, today + ring.size)
  }
}

proof fn refill_is(replay: Replay, stock: Int, level: Int, cases: Int) {
  require 0 <= level - replay.policy.top_up_to < replay.shelf.case_size
  require level == stock + cases * replay.shelf.case_size
  claim refill_for(replay, stock) == level
}

spec fn cases_to_refill(replay: Replay, stock: Int) -> Int {
  opaque

  claim 0 <= refill_for(replay, stock) - replay.policy.top_up_to < replay.shelf.case_size
  claim refill_for(replay, stock) == stock + result * replay.shelf.case_size

  -(stock - replay.policy.top_up_to).floor_div(replay.shelf.case_size)
}

proof fn first_refills(replay: Replay) {
  spec top_up_to = replay.policy.top_up_to
  spec case_size = replay.shelf.case_size
  spec opening = replay.shelf.opening_stock
  claim replay.stock(0) == opening and replay.position(0) == opening
  claim refill_for(replay, opening) == top_up_to + (opening - top_up_to).floor_mod(case_size)
  claim refill_for(replay, 0) == top_up_to.round_up(case_size)
}

spec fn is_ordering(replay: Replay, today: Int) -> Bool {
  replay.is_order_day(today) and replay.position(today) <= replay.policy.reorder_at
}

// The position that an order would bring it to, after any cut.
spec fn reach_of(replay: Replay, today: Int) -> Int {
  refill = refill_for(replay, replay.stock(today))
  if replay.shelf.max_order is none { return refill }
  min(refill, replay.position(today) + replay.shelf.largest_order())
}

proof fn order_reaches_refill(replay: Replay, today: Int) {
  require today >= 0, is_ordering(replay, today)
  claim replay.position(today) + replay.ordered(today) == reach_of(replay, today)

  spec case_size = replay.shelf.case_size
  spec position = replay.position(today)
  spec cases = (replay.policy.top_up_to - position + case_size - 1) / case_size
  rules.moves_whole_cases(replay, today)
  refill_is(
    replay,
    replay.stock(today),
    position + cases * case_size,
    replay.on_order(today) / case_size + cases,
  )
}

spec fn next_refill(replay: Replay, today: Int) -> Int {
  lowered =
    refill_for(replay, replay.stock(today)) - replay.day(today).demand % replay.shelf.case_size
  if lowered < replay.policy.top_up_to { lowered + replay.shelf.case_size } else { lowered }
}

proof fn refill_follows_demand(replay: Replay, today: Int) {
  require today >= 0, replay.stock(today + 1) != 0
  claim refill_for(replay, replay.stock(today + 1)) == next_refill(replay, today)

  spec case_size = replay.shelf.case_size
  spec demand = Int(replay.day(today).demand)
  spec cases = cases_to_refill(replay, replay.stock(today))
    - replay.delivered(today) / case_size
    + demand / case_size
  rules.moves_whole_cases(replay, today)
  if refill_for(replay, replay.stock(today)) - demand % case_size < replay.policy.top_up_to {
    refill_is(replay, replay.stock(today + 1), next_refill(replay, today), cases + 1)
  } else {
    refill_is(replay, replay.stock(today + 1), next_refill(replay, today), cases)
  }
}

// All that a lane has to know about a day: what it does to each figure, and that each fits.
spec fn day_fits(replay: Replay, start: Int, today: Int, peak: Int) -> Bool {
  (first, was, now) = (replay.books(start), replay.books(today), replay.books(today + 1))
  (position, ordered) = (replay.position(today), replay.ordered(today))
  (delivered, supplied) = (replay.delivered(today), replay.supplied(today))
  refill = refill_for(replay, was.stock)
  due_day = replay.due_day(today)
  0 <= was.stock <= position
    and 0 <= ordered <= peak - position
    and 0 <= delivered <= position + ordered - was.stock
    and 0 <= replay.due(today, due_day) <= position
    and replay.due(today + 1, due_day) == replay.due(today, due_day) + ordered
    and replay.policy.top_up_to <= refill < replay.policy.top_up_to + replay.shelf.case_size
    and position + ordered
      == (if is_ordering(replay, today) { reach_of(replay, today) } else { position })
    and now.stock == was.stock + delivered - supplied
    and replay.position(today + 1) == position + ordered - supplied
    and (now.stock == 0 or refill_for(replay, now.stock) == next_refill(replay, today))
    and now.orders == was.orders + (if is_ordering(replay, today) { 1 } else { 0 })
    and now.supplied == was.supplied + supplied
    and now.delivered == was.delivered + delivered
    and now.unit_days == was.unit_days + now.stock
    and 0 <= now.orders - first.orders <= lane_max
    and 0 <= now.supplied - first.supplied <= lane_max
    and 0 <= now.delivered - first.delivered <= lane_max
    and 0 <= now.unit_days - first.unit_days <= lane_max
}

proof fn nothing_wraps(replay: Replay, start: Int, today: Int, peak: Int) {
  require 0 <= start <= today, (today + 1 - start) * peak <= lane_max
  require replay.stays_within(peak)
  claim day_fits(replay, start, today, peak)

  rules.keeps_its_promises(replay, today)
  rules.position_is_limited(replay, today, peak)
  rules.totals_are_limited(replay, start, today + 1, peak)
  rules.due_is_on_order(replay, today, replay.due_day(today))
  rules.order_falls_due(replay, today, replay.due_day(today))
  mul_monotonic(1, peak, today + 1 - start)
  if is_ordering(replay, today) { order_reaches_refill(replay, today) }
  if replay.stock(today + 1) != 0 { refill_follows_demand(replay, today) }
}
