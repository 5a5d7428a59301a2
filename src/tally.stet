// The totals of a run of days, which are all that's needed to judge a policy.
import ./rules { Replay }
import ./shelf { Day, Entry, Policy, Shelf, Stockroom, daily, total_demand }

pub data Tally {
  demand: Int = 0,
  supplied: Int = 0,
  delivered: Int = 0,
  orders: Int = 0,
  unit_days: i128 = 0,  // the sum of each day's closing stock
  closing: Int = 0,     // on the last day
}

pub fn Tally.of(entries: [Entry]) -> Tally {
  claim result.demand == entries.sum(entry => entry.demand)
  claim result.supplied == entries.sum(entry => entry.supplied)
  claim result.delivered == entries.sum(entry => entry.delivered)
  claim result.orders == entries.count(entry => entry.ordered > 0)
  claim result.unit_days == entries.sum(entry => entry.closing)
  claim result.closing == (entries.last()?.closing else 0)

  var tally = Tally {}
  for entry in entries {
    tally.demand += entry.demand
    tally.supplied += entry.supplied
    tally.delivered += entry.delivered
    tally.orders += Int(entry.ordered > 0)
    tally.unit_days += entry.closing
    tally.closing = entry.closing
  }

  tally
}

// Replays a policy plainly, and returns the totals of the days before `split` and of the rest.
pub fn of_replay(shelf: Shelf, policy: Policy, days: [Day], split: Size) -> (Tally, Tally) {
  require split <= days.size
  spec replay = Replay { shelf, policy, days }
  claim replay.has_totals(0, split, result.0) and replay.has_totals(split, days.size, result.1)
  claim result == of_entries(shelf, policy, days, split)

  var room = Stockroom.new(shelf, policy, days)
  if shelf.calendar == daily {
    earlier = run_days(edit room, days, 0, split, is_daily: true)
    return (earlier, run_days(edit room, days, split, days.size, is_daily: true))
  }

  earlier = run_days(edit room, days, 0, split, is_daily: false)
  (earlier, run_days(edit room, days, split, days.size, is_daily: false))
}

// It's quicker to add up the demand by itself, and the deliveries follow from the stock's balance.
inline fn run_days(
  edit room: Stockroom,
  days: [Day],
  start: Size,
  end: Size,
  is_daily: Bool,
) -> Tally {
  require start <= end <= days.size
  spec replay = old room.replay
  proved require replay.days == days and room.today == start
  proved require not is_daily or replay.shelf.calendar == daily
  claim room.is_at(replay, end) and replay.has_totals(start, end, result)

  if start == end { return Tally {} }
  opening = room.stock
  var supplied = 0, orders = 0, unit_days: i128 = 0
  for today in start..end {
    spec was = replay.books(start)
    spec now = replay.books(today)

    invariant room.is_at(replay, today) and supplied == now.supplied - was.supplied
    invariant orders == now.orders - was.orders and unit_days == now.unit_days - was.unit_days

    proof rules.day_passes(replay, today)
    entry = room.run_day(today, days[today], is_daily)
    supplied += entry.supplied
    if entry.ordered > 0 { orders += 1 }
    unit_days += entry.closing
  }

  proof rules.totals_balance(replay, start)
  proof rules.demand_adds_up(replay, start, end)
  Tally {
    demand: total_demand(days[start..end]),
    supplied,
    delivered: room.stock + supplied - opening,
    orders,
    unit_days,
    closing: room.stock,
  }
}

fn of_entries(shelf: Shelf, policy: Policy, days: [Day], split: Size) -> (Tally, Tally) {
  require split <= days.size
  spec replay = Replay { shelf, policy, days }
  claim replay.has_totals(0, split, result.0) and replay.has_totals(split, days.size, result.1)

  entries = shelf.replay(policy, days)
  proof rules.entries_add_up(replay, entries, 0, split)
  proof rules.entries_add_up(replay, entries, split, days.size)
  (Tally.of(entries[..split]), Tally.of(entries[split..]))
}

pub fn Tally.short(self) -> Int { @demand - @supplied }
