// One product's shelf under one restocking policy, replayed plainly, a day at a time.
//
// Each morning, any order is placed first, then deliveries arrive, and then customers are served.
part proofs/shelf

import ./rules { Replay }
import ./week { Weekdays, every_day }

pub type CaseSize = u32 where it >= 1

// Returns the fewest whole cases that reach a supplier's minimum, and one at least.
pub fn fewest_cases(case_size: CaseSize, min_order: u32) -> Int {
  max(Int(min_order).ceil_div(case_size), 1)
}

// The most units that a supplier takes in one order. It needn't be whole cases.
pub type MaxOrder = Int where 1 <= it <= 4_294_967_295, "must be from 1 to 4294967295"

// A day of history. An order that's placed on it arrives after `delay` days, or on the next
// delivery day after that.
pub data Day { demand: u32, delay: Delay }

// As wide as the demand, since loops over days are only vectorized if their fields are alike.
pub type Delay = u32 where it <= 65_535

pub simd fn total_demand(days: [Day]) -> Int {
  claim result == days.sum(day => day.demand)

  var total = 0
  for day in days { total += day.demand }
  total
}

// A supplier's days, in weeks that start on the history's first day.
pub data Calendar { order_days: Weekdays = every_day, delivery_days: Weekdays = every_day }

pub const daily = Calendar {}

fn Calendar.first_order_day(self) -> Size { @order_days.wait_from(0) }

// Returns whether any of a history's first days is an order day.
pub fn Calendar.can_order(self, days: [Day]) -> Bool {
  claim result == any day in 0..days.size { rules.is_among(@order_days, day) }

  @first_order_day() < days.size
}

// Returns how many days an order that's placed `today` takes, with the wait for a delivery day.
pub inline fn Calendar.full_delay(self, today: Size, delay: Delay) -> Size {
  @delivery_days.wait_from(today + delay) + delay
}

// Returns the first day on which an order from any order day among `days` would arrive.
fn Calendar.earliest_arrival(self, days: [Day]) -> Size {
  require @can_order(days)
  claim result == rules.earliest_arrival(self, days)

  first = @first_order_day()
  var earliest = first + @full_delay(first, days[first].delay)
  for today in first + 1..days.size {
    // No order arrives before it's placed.
    if today >= earliest { break }
    delay = days[today].delay
    if today + delay < earliest and @order_days.has(today) {
      earliest = min(earliest, today + @full_delay(today, delay))
    }
  }

  earliest
}

// Returns the demand on those of `days` that come before the earliest arrival. Under any policy,
// only the opening stock can supply it.
pub fn Calendar.early_demand(self, days: [Day]) -> Int {
  require @can_order(days)
  claim result == rules.early_demand(self, days)

  total_demand(days.first_items(@earliest_arrival(days)))
}

// What every policy for a product has in common. Nothing is on order at the start.
pub data Shelf {
  case_size: CaseSize,
  opening_stock: Size,
  calendar: Calendar = daily,
  max_order: MaxOrder? = none,
} where max_order is not some(most) or most >= case_size

// Returns the units in the most whole cases that one order may have. With no maximum, that's more
// than any policy calls for.
pub inline fn Shelf.largest_order(self) -> Int {
  most: Int = @max_order else Int.max_value()
  most - most % @case_size
}

// When the stock on hand and on order is down to `reorder_at` on an order day, order the fewest
// whole cases that bring it to `top_up_to` or more, or as many as the shelf's maximum allows.
pub data Policy { reorder_at: Size, top_up_to: Size } where reorder_at < top_up_to

// What happened on one day.
pub data Entry {
  opening: Int,
  ordered: Int,
  due_day: Int,  // when `ordered` arrives, counted from the replay's first day
  delivered: Int,
  demand: Int,
  supplied: Int,
  closing: Int,
  on_order: Int,  // at the end of the day
}

// Returns how many units to order, when `position` units are on hand or on order.
inline fn Policy.order(self, position: Int, case_size: CaseSize, largest_order: Int) -> Int {
  proved require largest_order >= 0 and largest_order % case_size == 0
  claim 0 <= result <= largest_order and result % case_size == 0
  claim if position > @reorder_at { result == 0 }
  claim if position <= @reorder_at {
    position + result < @top_up_to + case_size
      and (position + result >= @top_up_to or result == largest_order)
  }

  if position > @reorder_at { return 0 }
  min((@top_up_to - position).round_up(case_size), largest_order)
}

spec fn is_balanced(entry: Entry) -> Bool {
  entry.opening + entry.delivered - entry.supplied == entry.closing
    and entry.opening >= 0
    and entry.delivered >= 0
    and entry.closing >= 0
}

// Nobody is turned away while there's stock, or given more than they asked for.
spec fn is_served(entry: Entry, day: Day) -> Bool {
  entry.demand == day.demand
    and 0 <= entry.supplied <= entry.demand
    and (entry.supplied == entry.demand or entry.closing == 0)
}

spec fn units_due(entries: [Entry], today: Int) -> Int {
  entries.sum(entry => if entry.due_day == today { entry.ordered } else { 0 })
}

spec fn units_awaited(entries: [Entry], today: Int) -> Int {
  entries.sum(entry => if entry.due_day > today { entry.ordered } else { 0 })
}

pub fn Shelf.replay(self, policy: Policy, days: [Day]) -> List<Entry> {
  spec replay = Replay { shelf: self, policy, days }
  claim result.size == days.size
  claim every at, entry in result { replay.has_entry(at, entry) }
  claim every at, entry in result { is_balanced(entry) and is_served(entry, days[at]) }
  claim every at, entry in result {
    entry.opening == if at == 0 { @opening_stock } else { result[at - 1].closing }
  }

  claim every entry in result { entry.ordered >= 0 and entry.ordered % @case_size == 0 }
  claim every at, entry in result {
    entry.due_day == replay.due_day(at) and entry.delivered == units_due(result, at)
  }

  // What's on order is all that has been ordered and is still to come.
  claim every at, entry in result { entry.on_order == units_awaited(result[..at + 1], at) }

  // It orders just when the policy says to on an order day, and the fewest cases that reach the
  // level, or the most that the maximum allows.
  claim every at, entry in result {
    position = entry.opening + (if at == 0 { 0 } else { result[at - 1].on_order })
    if position > policy.reorder_at or not replay.is_order_day(at) {
      entry.ordered == 0
    } else {
      replay.is_right_size(position, entry.ordered)
    }
  }

  var entries = List<Entry>(), room = Stockroom.new(self, policy, days)
  for today, day in days { entries.push(room.run_day(today, day)) }

  proof entries_keep_the_rules(replay, entries)
  entries
}

// A replay that's under way, for a caller that needn't keep every day's entry. `arriving` has the
// units that are due on each day of the history.
pub type Stockroom {
  case_size: CaseSize,
  largest_order: Int,
  pub readonly calendar: Calendar,
  policy: Policy,
  pub readonly stock: Int,
  position: Int,  // on hand and on order
  arriving: List<Int>,
  pub readonly replay: ProofOnly<Replay>,
  pub readonly today: ProofOnly<Int>,  // the next day to run
}
  claim @case_size == @replay.shelf.case_size and @policy == @replay.policy and @today >= 0
  claim @calendar == @replay.shelf.calendar and @largest_order == @replay.shelf.largest_order()
  claim @stock == @replay.stock(@today) and @position == @replay.position(@today)
  claim @arriving.size == @replay.days.size
  claim every day, units in @arriving { units == @replay.due(@today, day) }

pub spec fn Stockroom.is_at(self, replay: Replay, today: Int) -> Bool {
  @replay == replay and @today == today
}

pub inline fn Stockroom.new(shelf: Shelf, policy: Policy, days: [Day]) -> Stockroom {
  spec replay = Replay { shelf, policy, days }
  claim result.is_at(replay, 0)

  Stockroom {
    case_size: shelf.case_size,
    largest_order: shelf.largest_order(),
    calendar: shelf.calendar,
    policy,
    stock: shelf.opening_stock,
    position: shelf.opening_stock,
    arriving: List.filled(days.size, 0),
    replay: proof_only(replay),
    today: proof_only(0),
  }
}

// Every caller has to prove that it runs each of the history's days in turn. A loop that passes
// a constant true for `is_daily` is compiled with no calendar in it.
pub inline fn Stockroom.run_day(edit self, today: Size, day: Day, is_daily: Bool = false) -> Entry {
  proved require not is_daily or @replay.shelf.calendar == daily
  proved require today == @today and @replay.days.get(today) == day
  claim @is_at(old @replay, today + 1) and @replay.has_entry(today, result)

  proof rules.day_passes(@replay, today)
  prove every at in 0..@arriving.size {
    added = if at == @replay.due_day(today) { @replay.ordered(today) } else { 0 }
    @replay.due(today + 1, at) == @replay.due(today, at) + added
  }

  opening = @stock
  wanted = @policy.order(@position, @case_size, @largest_order)
  proof rules.order_is_unique(@replay, @position, wanted)
  ordered = if is_daily or (wanted > 0 and @calendar.order_days.has(today)) { wanted } else { 0 }
  due_day = today + if is_daily { Int(day.delay) } else { @calendar.full_delay(today, day.delay) }
  if ordered > 0 and due_day < @arriving.size { @arriving[due_day] += ordered }

  delivered = @arriving[today]
  demand = Int(day.demand)
  supplied = min(demand, opening + delivered)
  @stock = opening + delivered - supplied
  @position += ordered - supplied
  @today = proof_only(today + 1)
  Entry {
    opening,
    ordered,
    due_day,
    delivered,
    demand,
    supplied,
    closing: @stock,
    on_order: @position - @stock,
  }
}
