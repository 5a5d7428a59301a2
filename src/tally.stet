// The totals of a run of days, which are all that's needed to judge a policy.
import ./shelf { Day, Entry, Policy, Shelf, Stockroom }

pub data Tally {
  demand: Int = 0,
  supplied: Int = 0,
  delivered: Int = 0,
  orders: Int = 0,
  unit_days: i128 = 0,  // the sum of each day's closing stock
  closing: Int = 0,     // on the last day
}

pub fn Tally.of(entries: [Entry]) -> Tally {
  claim result.demand == entries.sum(entry => entry.demand)
  claim result.supplied == entries.sum(entry => entry.supplied)
  claim result.delivered == entries.sum(entry => entry.delivered)
  claim result.orders == entries.count(entry => entry.ordered > 0)
  claim result.unit_days == entries.sum(entry => entry.closing)

  var tally = Tally {}
  for entry in entries { tally.add(entry) }
  tally
}

inline fn Tally.add(edit self, entry: Entry) {
  @demand += entry.demand
  @supplied += entry.supplied
  @delivered += entry.delivered
  @orders += Int(entry.ordered > 0)
  @unit_days += entry.closing
  @closing = entry.closing
}

// Replays a policy plainly, and returns the totals of the days before `split` and of the rest.
pub fn of_replay(shelf: Shelf, policy: Policy, days: [Day], split: Size) -> (Tally, Tally) {
  require split <= days.size
  tested claim same as of_entries

  var room = Stockroom.new(shelf, policy, days.size), earlier = Tally {}, later = Tally {}
  for today in 0..split { earlier.add(room.run_day(today, days[today])) }
  for today in split..days.size { later.add(room.run_day(today, days[today])) }
  (earlier, later)
}

fn of_entries(shelf: Shelf, policy: Policy, days: [Day], split: Size) -> (Tally, Tally) {
  require split <= days.size

  entries = shelf.replay(policy, days)
  (Tally.of(entries[..split]), Tally.of(entries[split..]))
}

pub fn Tally.short(self) -> Int { @demand - @supplied }
