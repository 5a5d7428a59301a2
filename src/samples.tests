// Inputs that the tests share.
import sim
import ./shelf { Calendar, Day, MaxOrder }
import ./week { Weekdays }

pub fn days(demands: [u32], delay: u16) -> List<Day> {
  demands.map(demand => Day { demand, delay })
}

// The history starts on a Monday.
pub fn calendar(order_days: Str, delivery_days: Str) -> Calendar {
  Calendar { order_days: Weekdays.parse(order_days), delivery_days: Weekdays.parse(delivery_days) }
}

pub fn any_weekdays() -> Weekdays {
  Weekdays { bits: u8(sim.one_of([127, 1 << Sim.below(7), 1 + Sim.below(127)])) }
}

pub fn any_calendar() -> Calendar {
  Calendar { order_days: any_weekdays(), delivery_days: any_weekdays() }
}

// Returns a maximum that's less than `scale` above `least`, and is often that or just above it.
pub fn any_maximum(least: MaxOrder, scale: Int) -> MaxOrder {
  min(least + Sim.below(sim.one_of([1, 3, scale])), u32.max_value())
}
