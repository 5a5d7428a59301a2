// A slow and obvious stockroom, written from the README's words. It calls none of the real code.
import ./shelf { Day, Policy, Shelf }
import ./tally { Tally }

data Delivery { day: Int, cases: Int }

pub fn tally(shelf: Shelf, policy: Policy, days: [Day]) -> Tally {
  var total = Tally {}, stock: Int = shelf.opening_stock, awaited = List<Delivery>()
  for today, day in days {
    position = stock + awaited.sum(delivery => delivery.cases) * shelf.case_size
    if shelf.calendar.order_days.marks[today % 7] and position <= policy.reorder_at {
      var cases = (policy.top_up_to - position) / shelf.case_size
      if position + cases * shelf.case_size < policy.top_up_to { cases += 1 }
      awaited.push(Delivery { day: today + day.delay, cases })
      total.orders += 1
    }

    for edit delivery in awaited {
      // With no delivery today, it waits for another day.
      if delivery.day == today and not shelf.calendar.delivery_days.marks[today % 7] {
        delivery.day += 1
      }

      if delivery.day == today {
        stock += delivery.cases * shelf.case_size
        total.delivered += delivery.cases * shelf.case_size
      }
    }

    awaited.retain(delivery => delivery.day != today)
    supplied = if stock >= day.demand { Int(day.demand) } else { stock }
    stock -= supplied
    total.demand += day.demand
    total.supplied += supplied
    total.unit_days += stock
    total.closing = stock
  }

  total
}
