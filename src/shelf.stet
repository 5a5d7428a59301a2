// One product's shelf under one restocking policy, replayed plainly, a day at a time.
//
// Each morning, any order is placed first, then deliveries arrive, and then customers are served.

pub type CaseSize = u32 where it >= 1

// A day of history. `delay` is how many days an order that's placed on it takes to arrive.
pub data Day { demand: u32, delay: u16 }

// What every policy for a product has in common. Nothing is on order at the start.
pub data Shelf { case_size: CaseSize, opening_stock: Size }

// When the stock on hand and on order is down to `reorder_at`, order the fewest whole cases that
// bring it to `top_up_to` or more.
pub data Policy { reorder_at: Size, top_up_to: Size } where reorder_at < top_up_to

// What happened on one day.
pub data Entry {
  opening: Int,
  ordered: Int,
  due_day: Int,  // when `ordered` arrives, counted from the replay's first day
  delivered: Int,
  demand: Int,
  supplied: Int,
  closing: Int,
  on_order: Int,  // at the end of the day
}

// Returns how many units to order, when `position` units are on hand or on order.
fn Policy.order(self, position: Int, case_size: CaseSize) -> Int {
  claim result >= 0 and result % case_size == 0
  claim if position > @reorder_at { result == 0 }
  claim if position <= @reorder_at { @top_up_to <= position + result < @top_up_to + case_size }

  if position > @reorder_at { return 0 }
  (@top_up_to - position).round_up(case_size)
}

spec fn is_balanced(entry: Entry) -> Bool {
  entry.opening + entry.delivered - entry.supplied == entry.closing
    and entry.opening >= 0
    and entry.delivered >= 0
    and entry.closing >= 0
}

// Nobody is turned away while there's stock, or given more than they asked for.
spec fn is_served(entry: Entry, day: Day) -> Bool {
  entry.demand == day.demand
    and 0 <= entry.supplied <= entry.demand
    and (entry.supplied == entry.demand or entry.closing == 0)
}

spec fn units_due(entries: [Entry], today: Int) -> Int {
  entries.sum(entry => if entry.due_day == today { entry.ordered } else { 0 })
}

pub fn Shelf.replay(self, policy: Policy, days: [Day]) -> List<Entry> {
  claim result.size == days.size
  claim every at, entry in result { is_balanced(entry) and is_served(entry, days[at]) }
  claim every at, entry in result {
    entry.opening == if at == 0 { @opening_stock } else { result[at - 1].closing }
  }

  claim every entry in result { entry.ordered >= 0 and entry.ordered % @case_size == 0 }
  claim every at, entry in result {
    entry.due_day == at + days[at].delay and entry.delivered == units_due(result, at)
  }

  var entries = List<Entry>(), arriving = List.filled(days.size, 0)
  var stock: Int = @opening_stock, on_order = 0
  for today, day in days {
    invariant entries.size == today and arriving.size == days.size and stock >= 0

    invariant every at in 0..days.size {
      arriving[at] >= 0 and arriving[at] == units_due(entries, at)
    }

    ordered = policy.order(stock + on_order, @case_size)
    due_day = today + day.delay
    if due_day < days.size { arriving[due_day] += ordered }

    delivered = arriving[today]
    demand = Int(day.demand)
    supplied = min(demand, stock + delivered)
    closing = stock + delivered - supplied
    on_order += ordered - delivered
    entries.push(Entry {
      opening: stock,
      ordered,
      due_day,
      delivered,
      demand,
      supplied,
      closing,
      on_order,
    })

    stock = closing
  }

  entries
}
