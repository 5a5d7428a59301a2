// Lemmas about the rules, so that no other proof has to look inside them.
part of rules

pub proof fn starts(replay: Replay, count: Int) {
  require count <= 0
  claim replay.books(count) == Books { stock: replay.shelf.opening_stock }
  claim replay.on_order(count) == 0
  claim every day: Int { replay.due(count, day) == 0 }
}

pub proof fn orders_are_sound(replay: Replay, position: Int) {
  spec ordered = replay.order_at(position)
  claim ordered >= 0 and ordered % replay.shelf.case_size == 0
  claim (ordered > 0) == (position <= replay.policy.reorder_at)
  claim if ordered > 0 { replay.is_right_size(position, ordered) }
}

pub proof fn places_an_order(replay: Replay, day: Int) {
  require day >= 0

  spec order = Order { units: replay.ordered(day), due_day: replay.due_day(day) }
  claim replay.books(day + 1).placed == replay.books(day).placed + [order]
}

pub proof fn order_falls_due(replay: Replay, today: Int, day: Int) {
  require today >= 0

  spec added = if day == replay.due_day(today) { replay.ordered(today) } else { 0 }
  claim replay.due(today + 1, day) == replay.due(today, day) + added
}

pub proof fn day_passes(replay: Replay, day: Int) {
  require day >= 0

  spec (was, now) = (replay.books(day), replay.books(day + 1))
  claim now.stock == was.stock + replay.delivered(day) - replay.supplied(day)
  claim now.demand == was.demand + replay.day(day).demand
  claim now.supplied == was.supplied + replay.supplied(day)
  claim now.delivered == was.delivered + replay.delivered(day)
  claim now.orders == was.orders + (if replay.ordered(day) > 0 { 1 } else { 0 })
  claim now.unit_days == was.unit_days + now.stock
  claim replay.on_order(day + 1)
    == replay.on_order(day) + replay.ordered(day) - replay.delivered(day)

  unfold replay.books(day + 1)
  unfold replay.on_order(day + 1)
}

proof fn no_order_is_negative(replay: Replay, count: Int) {
  claim every order in replay.books(count).placed { order.units >= 0 }

  if count <= 0 {} else { no_order_is_negative(replay, count - 1) }
}

pub proof fn due_is_on_order(replay: Replay, count: Int, day: Int) {
  claim replay.due(count, day) >= 0
  claim if day >= count { replay.due(count, day) <= replay.on_order(count) }

  no_order_is_negative(replay, count)
}

pub proof fn is_never_negative(replay: Replay, count: Int) {
  claim replay.stock(count) >= 0 and replay.on_order(count) >= 0

  no_order_is_negative(replay, count)
}

pub proof fn multiples_differ_by_a_case(a: Int, b: Int, case_size: Int) {
  require case_size >= 1, a % case_size == 0, b % case_size == 0
  claim a == b or a >= b + case_size or b >= a + case_size
}

// Only one number of whole cases is the right size.
pub proof fn order_is_unique(replay: Replay, position: Int, units: Int) {
  require units % replay.shelf.case_size == 0
  require if position > replay.policy.reorder_at {
    units == 0
  } else {
    replay.is_right_size(position, units)
  }

  claim units == replay.order_at(position)
}

pub proof fn totals_balance(replay: Replay, count: Int) {
  spec books = replay.books(count)
  claim replay.shelf.opening_stock + books.delivered - books.supplied == books.stock

  if count <= 0 {} else { totals_balance(replay, count - 1) }
}

pub proof fn demand_adds_up(replay: Replay, start: Int, end: Int) {
  require 0 <= start <= end <= replay.days.size
  claim replay.books(end).demand - replay.books(start).demand
    == replay.days[start..end].sum(day => day.demand)

  if start < end { demand_adds_up(replay, start, end - 1) }
}

pub proof fn entries_add_up(replay: Replay, entries: [Entry], start: Int, end: Int) {
  require 0 <= start <= end <= entries.size
  require every at, entry in entries { replay.has_entry(at, entry) }

  spec (was, now, part) = (replay.books(start), replay.books(end), entries[start..end])
  claim now.demand - was.demand == part.sum(entry => entry.demand)
  claim now.supplied - was.supplied == part.sum(entry => entry.supplied)
  claim now.delivered - was.delivered == part.sum(entry => entry.delivered)
  claim now.orders - was.orders == part.count(entry => entry.ordered > 0)
  claim now.unit_days - was.unit_days == part.sum(entry => entry.closing)

  if start < end {
    entries_add_up(replay, entries, start, end - 1)
    day_passes(replay, end - 1)
  }
}

pub proof fn nothing_is_due_after(replay: Replay, count: Int, day: Int) {
  require count >= 0, every at in 0..count { replay.due_day(at) < day }
  claim replay.due(count, day) == 0

  if count == 0 {} else { nothing_is_due_after(replay, count - 1, day) }
}

proof fn nothing_is_due_early(replay: Replay, count: Int, day: Int) {
  require 0 <= count <= replay.days.size <= Size.max_items()
  require day < earliest_arrival(replay.shelf.calendar, replay.days)
  claim replay.due(count, day) == 0

  if count == 0 {} else { nothing_is_due_early(replay, count - 1, day) }
}

proof fn nothing_arrives_early(replay: Replay, count: Int) {
  require 0 <= count <= replay.days.size <= Size.max_items()
  require count <= earliest_arrival(replay.shelf.calendar, replay.days)
  claim replay.books(count).delivered == 0

  if count == 0 {} else {
    nothing_arrives_early(replay, count - 1)
    nothing_is_due_early(replay, count, count - 1)
  }
}

proof fn whole_cases_are_due(replay: Replay, count: Int, day: Int) {
  claim replay.due(count, day) % replay.shelf.case_size == 0

  if count <= 0 {} else {
    whole_cases_are_due(replay, count - 1, day)
    order_falls_due(replay, count - 1, day)
  }
}

pub proof fn moves_whole_cases(replay: Replay, day: Int) {
  require day >= 0

  spec case_size = replay.shelf.case_size
  claim replay.on_order(day) % case_size == 0 and replay.delivered(day) % case_size == 0
  claim replay.books(day).delivered % case_size == 0

  whole_cases_are_due(replay, day + 1, day)
  if day == 0 {} else {
    moves_whole_cases(replay, day - 1)
    day_passes(replay, day - 1)
    orders_are_sound(replay, replay.position(day - 1))
  }
}

// Neither the opening stock nor any order can take the position above `peak`.
pub spec fn Replay.stays_within(self, peak: Int) -> Bool {
  @shelf.opening_stock <= peak and @policy.top_up_to + @shelf.case_size - 1 <= peak
}

pub proof fn position_is_limited(replay: Replay, day: Int, peak: Int) {
  require day >= 0, replay.stays_within(peak)
  claim replay.position(day) + replay.ordered(day) <= peak

  if day == 0 {} else {
    position_is_limited(replay, day - 1, peak)
    keeps_its_promises(replay, day - 1)
  }
}

// No total ever falls, and nor does the count of units short.
pub proof fn totals_grow(replay: Replay, start: Int, end: Int) {
  require 0 <= start <= end

  spec was = replay.books(start)
  spec now = replay.books(end)
  claim 0 <= now.orders - was.orders <= end - start
  claim 0 <= now.supplied - was.supplied <= now.demand - was.demand
  claim was.delivered <= now.delivered and was.unit_days <= now.unit_days

  if start < end {
    totals_grow(replay, start, end - 1)
    keeps_its_promises(replay, end - 1)
  }
}

pub proof fn totals_are_limited(replay: Replay, start: Int, end: Int, peak: Int) {
  require 0 <= start <= end, replay.stays_within(peak)

  spec was = replay.books(start)
  spec now = replay.books(end)
  claim 0 <= now.orders - was.orders <= end - start
  claim 0 <= now.supplied - was.supplied <= (end - start) * peak
  claim 0 <= now.delivered - was.delivered <= (end - start) * peak
  claim 0 <= now.unit_days - was.unit_days <= (end - start) * peak

  if start < end {
    totals_are_limited(replay, start, end - 1, peak)
    keeps_its_promises(replay, end - 1)
    position_is_limited(replay, end - 1, peak)
  }
}

pub proof fn ignores_later_days(one: Replay, other: Replay, count: Int) {
  require one.shelf == other.shelf, one.policy == other.policy
  require every at in 0..count { one.day(at) == other.day(at) }
  claim one.books(count) == other.books(count)

  if count > 0 { ignores_later_days(one, other, count - 1) }
}

// If an order is due after the history, no total depends on when.
pub proof fn ignores_how_late(one: Replay, other: Replay, count: Int) {
  spec end = one.days.size

  require one.shelf == other.shelf, one.policy == other.policy, 0 <= count <= end
  require every at in 0..count {
    one.day(at).demand == other.day(at).demand
      and min(one.due_day(at), end) == min(other.due_day(at), end)
  }

  claim Books { ..one.books(count), placed: [] } == Books { ..other.books(count), placed: [] }
  claim one.on_order(count) == other.on_order(count)
  claim every day in 0..end { one.due(count, day) == other.due(count, day) } by {
    if count > 0 {
      order_falls_due(one, count - 1, day)
      order_falls_due(other, count - 1, day)
    }
  }

  if count == 0 {} else {
    ignores_how_late(one, other, count - 1)
    order_falls_due(one, count - 1, count - 1)
    order_falls_due(other, count - 1, count - 1)
    day_passes(one, count - 1)
    day_passes(other, count - 1)
  }
}
