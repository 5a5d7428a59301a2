// The products that the command's tests use, and the two files that describe them.
import time
import ../choice { Amount }

pub const a_monday = "2026-01-05"
pub const a_tuesday = "2026-01-06"
pub const a_thursday = "2026-01-08"

// A row of the products file, and that product's history. None and "" are blank cells.
pub data Item {
  name: Text = "tea",
  case_size: Int = 1,
  delay_days: Int = 2,
  order_cost: Amount = 5,
  holding_cost: Amount = 0.02,
  shortage_cost: Amount? = none,
  opening_stock: Int? = none,
  service_target: Text = "",
  order_days: Text = "",
  delivery_days: Text = "",
  min_order: Int? = none,
  max_order: Int? = none,
  first_date: Text = a_monday,
  demand: List<Int> = [],
  own_delays: List<(Int, Int)> = [],  // a day, counted from 0, and the delay of its order
}

fn cell(number: Int?) -> Text { number.map(n => "{n}") else "" }
fn cost_cell(cost: Amount?) -> Text { cost?.text().without_trailing_zeros() else "" }

// Returns each column's name, and the item's cell in it.
fn Item.cells(self) -> List<(Text, Text)> {
  [
    ("product", @name),
    ("case_size", cell(@case_size)),
    ("delay_days", cell(@delay_days)),
    ("order_cost", cost_cell(@order_cost)),
    ("holding_cost", cost_cell(@holding_cost)),
    ("shortage_cost", cost_cell(@shortage_cost)),
    ("opening_stock", cell(@opening_stock)),
    ("service_target", @service_target),
    ("order_days", @order_days),
    ("delivery_days", @delivery_days),
    ("min_order", cell(@min_order)),
    ("max_order", cell(@max_order)),
  ]
}

// A column that's blank for every item is left out.
pub fn products_file(items: [Item]) -> Text {
  rows = items.map(item => item.cells())
  used = List.filled_by(rows[0].size, at => at).filter(at => rows.any(row => row[at].1 != ""))
  var text = "{used.map(at => rows[0][at].0).join(",")}\n"
  for row in rows { text.add("{used.map(at => row[at].1).join(",")}\n") }
  text
}

// The rows are in date order, and have a column of delays only if some day has its own.
pub fn demand_file(items: [Item]) -> Text {
  has_delays = items.any(item => not item.own_delays.is_empty())
  var rows = List<Text>()
  for item in items {
    first_date = time.Date.parse(item.first_date) else panic("a test's date is wrong")
    for day, units in item.demand {
      date = first_date.plus_days(day) else panic("the histories are short")
      delay = cell(item.own_delays.first_where(own => own.0 == day)?.1)
      row = "{date},{item.name},{units}"
      rows.push(if has_delays { "{row},{delay}\n" } else { "{row}\n" })
    }
  }

  rows.sort_by(row => row.cut(',').0)
  header = if has_delays { "date,product,units,delay_days" } else { "date,product,units" }
  "{header}\n{rows.join("")}"
}

pub fn ten_a_day(day_count: Size) -> List<Int> { List.filled(day_count, 10) }

// A shop's demand, which is busiest on Saturdays, from `start` days after a Monday. With some
// `noise`, it differs a little from week to week.
pub fn shop_demand(day_count: Size, start: Size = 0, noise: Size = 2) -> List<Int> {
  week = [30, 35, 40, 40, 50, 70, 15]
  List.filled_by(day_count, at => week[(start + at) % 7] + (start + at) * noise % 5)
}

// The shop's usual product.
pub const rye = Item {
  name: "rye",
  case_size: 6,
  order_cost: 10,
  holding_cost: 0.1,
  demand: shop_demand(60),
}

// Milk and salt have four days, and by default the first two choose.
//
// With free orders, milk is best ordered a case at a time, a day ahead, so that none is ever left
// over. Its demand then jumps.
pub const milk = Item {
  name: "milk",
  case_size: 10,
  delay_days: 1,
  order_cost: 0,
  holding_cost: 1,
  first_date: "2026-03-01",
  demand: [10, 10, 10, 25],
}

// Salt starts empty, and no order can arrive for its first day.
pub const salt = Item {
  name: "salt",
  delay_days: 1,
  order_cost: 2,
  holding_cost: 0.5,
  opening_stock: 0,
  first_date: "2026-03-01",
  demand: [3, 3, 3, 3],
}

// Both get a recommendation for a target of 50.
pub const empty_shelves: List<Item> = [Item { ..milk, opening_stock: 0 }, salt]
