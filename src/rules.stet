// What a replay has to work out, in the README's words and with exact numbers. The claims on the
// plain replay, the lanes, the check and the trace all measure their figures against this.
//
// None of it is compiled, and it calls none of the code that it judges.
part proofs/rules

import ./shelf { Calendar, Day, Entry, Policy, Shelf }
import ./tally { Tally }
import ./week { Weekdays }

// One policy, run through one history.
pub spec data Replay { shelf: Shelf, policy: Policy, days: List<Day> }

pub spec data Order { units: Int, due_day: Int }

// How things stand after some days. `placed` has each day's order, which may be of no units.
pub spec data Books {
  stock: Int,
  placed: List<Order> = [],
  demand: Int = 0,
  supplied: Int = 0,
  delivered: Int = 0,
  orders: Int = 0,
  unit_days: Int = 0,
}

pub spec fn units_due_on(placed: [Order], day: Int) -> Int {
  placed.sum(order => if order.due_day == day { order.units } else { 0 })
}

pub spec fn units_due_from(placed: [Order], day: Int) -> Int {
  placed.sum(order => if order.due_day >= day { order.units } else { 0 })
}

// Days past the end have no demand, so that every day has a meaning.
pub spec fn Replay.day(self, at: Int) -> Day { @days.get(at) else Day { demand: 0, delay: 0 } }

pub spec fn is_among(days: Weekdays, day: Int) -> Bool {
  opaque

  claim result or days.bits != 127

  (days.bits >> day.floor_mod(7)) & 1 == 1
}

// The first of `days` that's on or after `day`.
pub spec fn first_among(days: Weekdays, day: Int) -> Int {
  opaque

  claim day <= result < day + 7 and is_among(days, result)
  claim every earlier in day..result { not is_among(days, earlier) }

  day + ([0, 1, 2, 3, 4, 5, 6].find_where(wait => is_among(days, day + wait)) else 0)
}

pub spec fn Replay.is_order_day(self, day: Int) -> Bool {
  is_among(@shelf.calendar.order_days, day)
}

// When an order that's placed on `day` arrives.
pub spec fn Replay.due_day(self, day: Int) -> Int {
  first_among(@shelf.calendar.delivery_days, day + @day(day).delay)
}

// The first day on which an order from any order day among `days` would arrive.
pub spec fn earliest_arrival(calendar: Calendar, days: [Day]) -> Int {
  opaque

  claim result >= 0
  claim every at, day in days {
    if is_among(calendar.order_days, at) {
      result <= first_among(calendar.delivery_days, at + day.delay)
    }
  }

  claim (every at in 0..days.size { not is_among(calendar.order_days, at) })
    or any at, day in days {
      is_among(calendar.order_days, at)
        and result == first_among(calendar.delivery_days, at + day.delay)
    }

  range_list(0, days.size)
      .filter(at => is_among(calendar.order_days, at))
      .map(at => first_among(calendar.delivery_days, at + (days.get(at)?.delay else 0)))
      .min()
    else 0
}

// What's asked for on those of `days` that come before the earliest arrival.
pub spec fn early_demand(calendar: Calendar, days: [Day]) -> Int {
  days[..min(earliest_arrival(calendar, days), days.size)].sum(day => day.demand)
}

// One order may have this many units.
pub spec fn Replay.allows(self, units: Int) -> Bool {
  @shelf.max_order is not some(most) or units <= most
}

// An order of these whole cases is within the maximum, and has no case to spare. It reaches the
// top-up level, unless one more case would be too many.
pub spec fn Replay.is_right_size(self, position: Int, units: Int) -> Bool {
  excess = position + units - @policy.top_up_to
  @allows(units)
    and excess < @shelf.case_size
    and (excess >= 0 or not @allows(units + @shelf.case_size))
}

// The order that's placed on an order day, when `position` units are on hand or on order.
pub spec fn Replay.order_at(self, position: Int) -> Int {
  opaque

  if position > @policy.reorder_at { return 0 }
  case_size = @shelf.case_size
  wanted = (@policy.top_up_to - position + case_size - 1) / case_size * case_size
  if @shelf.max_order is some(most) and wanted > most {
    most / case_size * case_size
  } else {
    wanted
  }
}

// The books after `count` days.
pub spec fn Replay.books(self, count: Int) -> Books {
  opaque

  if count <= 0 { return Books { stock: @shelf.opening_stock } }
  today = count - 1
  was = @books(today)
  position = was.stock + units_due_from(was.placed, today)
  ordered = if @is_order_day(today) { @order_at(position) } else { 0 }
  placed = was.placed + [Order { units: ordered, due_day: @due_day(today) }]
  delivered = units_due_on(placed, today)
  supplied = min(Int(@day(today).demand), was.stock + delivered)
  stock = was.stock + delivered - supplied
  Books {
    stock,
    placed,
    demand: was.demand + @day(today).demand,
    supplied: was.supplied + supplied,
    delivered: was.delivered + delivered,
    orders: was.orders + (if ordered > 0 { 1 } else { 0 }),
    unit_days: was.unit_days + stock,
  }
}

// These three are as they stand on the morning of `day`, before any order.
pub spec fn Replay.stock(self, day: Int) -> Int { @books(day).stock }

pub spec fn Replay.on_order(self, day: Int) -> Int {
  opaque

  units_due_from(@books(day).placed, day)
}

pub spec fn Replay.position(self, day: Int) -> Int { @stock(day) + @on_order(day) }

// These three are what happens on `day`.
pub spec fn Replay.ordered(self, day: Int) -> Int {
  if @is_order_day(day) { @order_at(@position(day)) } else { 0 }
}

pub spec fn Replay.delivered(self, day: Int) -> Int { @due(day + 1, day) }

pub spec fn Replay.supplied(self, day: Int) -> Int {
  min(Int(@day(day).demand), @stock(day) + @delivered(day))
}

// What the first `count` days' orders bring on `day`.
pub spec fn Replay.due(self, count: Int, day: Int) -> Int {
  opaque

  units_due_on(@books(count).placed, day)
}

pub spec fn Replay.has_entry(self, day: Int, entry: Entry) -> Bool {
  entry.opening == @stock(day)
    and entry.ordered == @ordered(day)
    and entry.due_day == @due_day(day)
    and entry.delivered == @delivered(day)
    and entry.demand == @day(day).demand
    and entry.supplied == @supplied(day)
    and entry.closing == @stock(day + 1)
    and entry.on_order == @on_order(day + 1)
}

// `tally` has the totals of the days from `start` up to `end`.
pub spec fn Replay.has_totals(self, start: Int, end: Int, tally: Tally) -> Bool {
  (was, now) = (@books(start), @books(end))
  tally.demand == now.demand - was.demand
    and tally.supplied == now.supplied - was.supplied
    and tally.delivered == now.delivered - was.delivered
    and tally.orders == now.orders - was.orders
    and tally.unit_days == now.unit_days - was.unit_days
    and tally.closing == if start == end { 0 } else { now.stock }
}

// `tally` has the totals of all of `days`, under `policy`.
pub spec fn is_tally(shelf: Shelf, policy: Policy, days: [Day], tally: Tally) -> Bool {
  Replay { shelf, policy, days }.has_totals(0, days.size, tally)
}

// No policy at all, tested or not, can make up for an opening stock that runs out too soon.
pub proof fn early_demand_needs_opening_stock(replay: Replay) {
  require replay.days.size <= Size.max_items()

  spec books = replay.books(replay.days.size)
  claim books.demand - books.supplied
    >= early_demand(replay.shelf.calendar, replay.days) - replay.shelf.opening_stock

  spec count = min(earliest_arrival(replay.shelf.calendar, replay.days), replay.days.size)
  nothing_arrives_early(replay, count)
  totals_balance(replay, count)
  demand_adds_up(replay, 0, count)
  totals_grow(replay, count, replay.days.size)
}

// The rules above keep the spec's promises, on every day of every history.
pub proof fn keeps_its_promises(replay: Replay, day: Int) {
  require day >= 0

  spec (opening, closing) = (replay.stock(day), replay.stock(day + 1))
  spec (ordered, supplied) = (replay.ordered(day), replay.supplied(day))
  spec (position, case_size) = (replay.position(day), replay.shelf.case_size)

  // No stock appears or vanishes, whether on the shelf or on its way there.
  claim opening + replay.delivered(day) - supplied == closing
  claim replay.on_order(day) + ordered - replay.delivered(day) == replay.on_order(day + 1)
  claim opening >= 0 and closing >= 0 and replay.delivered(day) >= 0
  claim replay.on_order(day) >= 0 and replay.on_order(day + 1) >= 0

  // Nobody is turned away while there's stock, or given more than they asked for.
  claim 0 <= supplied <= replay.day(day).demand
  claim supplied == replay.day(day).demand or closing == 0

  // It orders just when the policy says to on an order day, and then the fewest whole cases that
  // reach the level, or the most that the maximum allows.
  claim ordered >= 0 and ordered % case_size == 0
  claim (ordered > 0) == (replay.is_order_day(day) and position <= replay.policy.reorder_at)
  claim if ordered > 0 { replay.is_right_size(position, ordered) }

  is_never_negative(replay, day)
}
