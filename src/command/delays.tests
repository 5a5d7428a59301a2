// Days that have a delay of their own.
import server/scenarios { read_file }
import ../main { csv_rows, with_items }
import ./items { Item, rye, shop_demand, ten_a_day }

const bread = Item { ..rye, name: "bread", demand: shop_demand(90, noise: 0) }

test "one very late delivery doesn't hide the cheap policies" with scenarios {
  with_items([Item { ..bread, own_delays: [(20, 60)] }], () => {
    expect csv_rows("p d") == ["bread,110,189,95.00,63,98.57,542.40,27,98.55,242.50,16,17.8,ok"]
  })
}

test "a late delivery on a day that checks doesn't change the policies" with scenarios {
  (delay, checked) = each(
    (2, "96.38,193.50,40,44.5,ok"),
    (60, "65.61,137.50,380,422.3,missed the target in the check"),
  )

  with_items([Item { ..bread, own_delays: [(80, delay)] }], () => {
    expect csv_rows("p d --policies all") == ["bread,104,195,95.00,63,96.66,467.40,27,{checked}"]

    // The highest reorder point is still the worst three days' demand.
    expect (read_file("all") else "").lines()[512].starts_with("bread,160,")
  })
}

test "only an order day's delay has any effect" with scenarios {
  on_time = "163,236,95.00,35,95.78,305.00,15,95.39,140.50,29,58.0,ok"

  // The history starts on a Wednesday, so day 6 is a Tuesday, and days 12 and 40 are Mondays.
  (late_day, delay, figures) = each(
    (0, 2, on_time),
    (6, 30, on_time),
    (12, 9, "259,356,95.00,35,95.10,537.60,15,100.00,311.90,0,0.0,ok"),
    (
      40,
      9,
      "163,236,95.00,35,95.78,305.00,15,50.63,76.60,311,622.0,missed the target in the check",
    ),
  )

  a = Item {
    ..rye,
    name: "a",
    order_days: "mon thu",
    first_date: "2028-02-09",
    demand: shop_demand(50, start: 30),
    own_delays: [(late_day, delay)],
  }

  b = Item { ..a, name: "b", order_days: "THU  Mon", delivery_days: "sun sat fri thu wed tue mon" }
  with_items([a, b], () => { expect csv_rows("p d") == ["a,{figures}", "b,{figures}"] })
}

test "a delay counts only on its own day, so the days between have to be filled in" with scenarios {
  // A real order is placed on every 28th day, and takes 9 days.
  (days_apart, settings) = each((28, "20,86"), (1, "87,163"))
  var own_delays = List<(Int, Int)>()
  for day in 27..730 by days_apart { own_delays.push((day, 9)) }

  with_items([Item { demand: ten_a_day(730), own_delays }], () => {
    row = csv_rows("p d")[0]
    expect row.starts_with("tea,{settings},") and row.ends_with(",ok")
  })
}
