// A slow and obvious stockroom, written from the README's words. It calls none of the real code.
import time
import ./choice { Costs }
import ./shelf { Calendar, CaseSize, Day, MaxOrder, Policy, Shelf }
import ./tally { Tally }
import ./target { Target }
import ./week { Weekdays }

pub fn is_on(days: Weekdays, day: Int) -> Bool { days.bits & (u8(1) << (day % 7)) != 0 }

pub fn calendar(order_days: Weekdays, delivery_days: Weekdays, first_date: time.Date) -> Calendar {
  var can_order: u8 = 0, can_arrive: u8 = 0
  for day in 0..7 {
    date = first_date.plus_days(day) else panic("the tests' dates aren't that late")
    if is_on(order_days, date.weekday() - 1) { can_order += u8(1) << day }
    if is_on(delivery_days, date.weekday() - 1) { can_arrive += u8(1) << day }
  }

  Calendar {
    order_days: Weekdays { bits: can_order },
    delivery_days: Weekdays { bits: can_arrive },
  }
}

// Returns the day on which each order day's order would arrive.
pub fn arrivals(weeks: Calendar, days: [Day]) -> List<Int> {
  var all = List<Int>()
  for today, day in days {
    var arrival = today + day.delay
    while not is_on(weeks.delivery_days, arrival) { arrival += 1 }
    if is_on(weeks.order_days, today) { all.push(arrival) }
  }

  all
}

// Returns none if none of the days is an order day.
pub fn shelf(
  case_size: CaseSize,
  max_order: MaxOrder?,
  given: u32?,
  weeks: Calendar,
  days: [Day],
) -> Shelf? {
  assumed = days.first_items(try arrivals(weeks, days).min()).sum(day => Int(day.demand))
  Shelf {
    case_size,
    opening_stock: given.map(units => Int(units)) else assumed,
    calendar: weeks,
    max_order,
  }
}

// A target's units are hundredths of a percent.
fn meets(supplied: Int, days: [Day], target: Target) -> Bool {
  supplied * 10_000 >= days.sum(day => Int(day.demand)) * target.units
}

pub fn needs_no_order(start: Shelf, target: Target, days: [Day]) -> Bool {
  start.opening_stock >= days.sum(day => Int(day.demand))
    or (target > 0 and meets(start.opening_stock, days, target))
}

pub fn starts_too_low(start: Shelf, target: Target, days: [Day]) -> Bool {
  arrival = arrivals(start.calendar, days).min() else panic("there's an order day")
  var stock: Int = start.opening_stock, lost = 0
  for day in days.first_items(arrival) {
    lost += max(day.demand - stock, 0)
    stock = max(stock - day.demand, 0)
  }

  lost * 10_000 > days.sum(day => Int(day.demand)) * (10_000 - target.units)
}

data Delivery { day: Int, cases: Int }

pub fn tally(shelf: Shelf, policy: Policy, days: [Day]) -> Tally {
  var total = Tally {}, stock: Int = shelf.opening_stock, awaited = List<Delivery>()
  for today, day in days {
    position = stock + awaited.sum(delivery => delivery.cases) * shelf.case_size
    if is_on(shelf.calendar.order_days, today) and position <= policy.reorder_at {
      var cases = (policy.top_up_to - position) / shelf.case_size
      if position + cases * shelf.case_size < policy.top_up_to { cases += 1 }
      if shelf.max_order is some(most) and cases * shelf.case_size > most {
        cases = most / shelf.case_size
      }

      awaited.push(Delivery { day: today + day.delay, cases })
      total.orders += 1
    }

    for edit delivery in awaited {
      // With no delivery today, it waits for another day.
      if delivery.day == today and not is_on(shelf.calendar.delivery_days, today) {
        delivery.day += 1
      }

      if delivery.day == today {
        stock += delivery.cases * shelf.case_size
        total.delivered += delivery.cases * shelf.case_size
      }
    }

    awaited.retain(delivery => delivery.day != today)
    supplied = if stock >= day.demand { Int(day.demand) } else { stock }
    stock -= supplied
    total.demand += day.demand
    total.supplied += supplied
    total.unit_days += stock
    total.closing = stock
  }

  total
}

// In millionths.
pub fn cost(costs: Costs, total: Tally) -> i128 {
  i128(total.orders) * costs.per_order.units
    + total.unit_days * costs.per_unit_day.units
    + i128(total.demand - total.supplied) * costs.per_unit_short.units
}

// Of the cheapest that met the target, this is the one that supplied most, and then the first.
pub fn cheapest(
  tried: [(Policy, Tally)],
  costs: Costs,
  target: Target,
  days: [Day],
) -> (Policy, Tally)? {
  met = tried.filter(((_, total)) => meets(total.supplied, days, target))
  met.min_by(((_, total)) => (cost(costs, total), -total.supplied))
}
