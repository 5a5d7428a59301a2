// The totals of a run of days, which are all that's needed to judge a policy.
import ./shelf { Entry }

pub data Tally {
  demand: Int = 0,
  supplied: Int = 0,
  delivered: Int = 0,
  orders: Int = 0,
  unit_days: i128 = 0,  // the sum of each day's closing stock
  closing: Int = 0,     // on the last day
}

pub fn Tally.of(entries: [Entry]) -> Tally {
  claim result.demand == entries.sum(entry => entry.demand)
  claim result.supplied == entries.sum(entry => entry.supplied)
  claim result.delivered == entries.sum(entry => entry.delivered)
  claim result.orders == entries.count(entry => entry.ordered > 0)
  claim result.unit_days == entries.sum(entry => entry.closing)

  var tally = Tally {}
  for entry in entries {
    tally.demand += entry.demand
    tally.supplied += entry.supplied
    tally.delivered += entry.delivered
    tally.orders += Int(entry.ordered > 0)
    tally.unit_days += entry.closing
    tally.closing = entry.closing
  }

  tally
}

pub fn Tally.short(self) -> Int { @demand - @supplied }
