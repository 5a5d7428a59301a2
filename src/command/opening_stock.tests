// The opening stock: what's assumed, when it's enough by itself, and when it's too low.
import server/scenarios { CommandResult, read_file, run_command }
import ../main { csv_rows, no_order, saved_cells, too_low, with_items }
import ./items { Item, a_thursday, a_tuesday, ten_a_day }

// The 14 choosing days have a demand of 140.
const twenty_days = Item { order_cost: 20, demand: ten_a_day(20) }

test "a product whose opening stock did the work gets no settings" with scenarios {
  table_text = """
             reorder  top up  target  CHOOSE  service          CHECK  service         units  short in
    product       at      to       %    days        %    cost   days        %   cost  short   30 days  result
    tea                        95.00      63                      27                                   no order was needed to meet the target
    rice          70     221   95.00      63    97.14  169.20     27    96.66  75.30      9      10.0  ok
    """

  rice = Item { name: "rice", delay_days: 7, order_cost: 20, demand: ten_a_day(90) }
  with_items([Item { ..rice, name: "tea", opening_stock: 900 }, rice], () => {
    expect run_command("p d --policies all --trace t")
      == CommandResult { exit_code: 1, stdout: "{table_text}\n" }
    for (file, row_count) in [("all", 512), ("t", 90)] {
      saved = read_file(file) else ""
      expect saved.lines().size == 1 + row_count and saved.count("\nrice,") == row_count
    }
  })
}

test "the opening stock is compared exactly with the target's share" with scenarios {
  listed = [
    Item { ..twenty_days, name: "just enough", opening_stock: 133 },
    Item { ..twenty_days, name: "one less", opening_stock: 132 },
    Item { ..twenty_days, name: "own target", opening_stock: 133, service_target: "95.01" },
  ]

  with_items(listed, () => {
    expect csv_rows("p d") == [
      "just enough,,,95.00,14,,,6,,,,,{no_order}",
      "one less,22,51,95.00,14,100.00,36.54,6,100.00,41.32,0,0.0,ok",
      "own target,23,52,95.01,14,100.00,36.82,6,100.00,41.44,0,0.0,ok",
    ]
  })
}

test "with a target of 0, the opening stock has to cover all of the demand" with scenarios {
  all = Item { ..twenty_days, name: "all", shortage_cost: 3, opening_stock: 140 }
  with_items([all, Item { ..all, name: "half", opening_stock: 70 }], () => {
    expect csv_rows("p d --service 0") == [
      "all,,,0.00,14,,,6,,,,,{no_order}",
      "half,20,105,0.00,14,100.00,30.50,6,91.66,40.30,5,25.0,ok",
    ]
  })
}

test "choosing days with no demand need no order" with scenarios {
  demand = List.filled(14, 0) + List.filled(6, 8)
  with_items([Item { name: "new line", order_cost: 20, demand }], () => {
    expect csv_rows("p d") == ["new line,,,95.00,14,,,6,,,,,{no_order}"]
  })
}

test "more choosing days can outlast the opening stock" with scenarios {
  with_items([Item { ..twenty_days, opening_stock: 140 }], () => {
    expect run_command("p d").exit_code == 1
    expect run_command("p d --choose-on 90").exit_code == 0
    expect csv_rows("p d --choose-on 90")
      == ["tea,20,81,95.00,18,100.00,41.08,2,100.00,20.24,0,0.0,ok"]
  })
}

test "the stock that's assumed for a long delay can be enough" with scenarios {
  slow = Item { ..twenty_days, name: "import", delay_days: 14 }
  with_items([slow, Item { ..slow, name: "empty import", opening_stock: 0 }], () => {
    expect csv_rows("p d")
      == ["import,,,95.00,14,,,6,,,,,{no_order}", "empty import,,,95.00,14,0.00,,6,,,,,{too_low}"]
  })
}

test "the assumed stock lasts until an order could arrive" with scenarios {
  tea = Item { order_cost: 20, first_date: a_tuesday, demand: ten_a_day(10) }
  listed = [
    Item { ..tea, name: "one monday", order_days: "mon" },
    Item { ..tea, name: "late van", order_days: "thu", delivery_days: "tue" },
    Item { ..tea, name: "early van", order_days: "thu", delivery_days: "mon" },
    Item { ..tea, name: "empty shelf", opening_stock: 0, order_days: "thu" },
  ]

  with_items(listed, () => {
    expect csv_rows("p d") == [
      "one monday,,,95.00,7,,,3,,,,,{no_order}",
      "late van,,,95.00,7,,,3,,,,,{no_order}",
      "early van,40,50,95.00,7,100.00,23.00,3,0.00,20.00,30,300.0,missed the target in the check",
      "empty shelf,,,95.00,7,42.85,,3,,,,,{too_low}",
    ]
  })
}

test "a late delivery on the first day doesn't spoil the settings" with scenarios {
  (delay, check_cost) = each((60, "41.44"), (67, "41.44"), (2, "41.04"))
  with_items([Item { demand: ten_a_day(100), own_delays: [(0, delay)] }], () => {
    expect csv_rows("p d") == ["tea,20,86,95.00,70,97.14,89.60,30,97.33,{check_cost},8,8.0,ok"]
    expect run_command("p d").exit_code == 0
  })
}

test "with nothing sold at first, every policy may order on a late first day" with scenarios {
  blank = Item { name: "blank", demand: [0, 0, 0] + ten_a_day(97), own_delays: [(0, 60)] }
  with_items([blank, Item { ..blank, name: "thirty", opening_stock: 30 }], () => {
    expect run_command("p d").exit_code == 1
    expect csv_rows("p d") == [
      "blank,,,95.00,70,14.92,,30,,,,,no tested policy met the target",
      "thirty,20,76,95.00,70,97.01,87.88,30,96.00,39.12,12,12.0,ok",
    ]
  })
}

test "the earliest arrival may be any order day's" with scenarios {
  tea = Item { demand: ten_a_day(60) }
  twice_a_week = Item { ..tea, order_days: "mon thu", delivery_days: "tue fri" }
  (item, figures) = each(
    (
      Item { ..twice_a_week, own_delays: [(0, 30)] },
      "53,110,95.00,42,95.23,53.00,18,88.88,25.20,20,33.4,missed the target in the check",
    ),
    (
      Item { ..twice_a_week, own_delays: [(0, 3)] },
      "46,103,95.00,42,95.00,52.68,18,96.11,23.76,7,11.7,ok",
    ),
    (
      Item { ..tea, own_delays: List.filled_by(10, day => (Int(day), 12 - day)) },
      "20,96,95.00,42,98.09,54.28,18,97.77,25.84,4,6.7,ok",
    ),
    (
      Item { ..tea, opening_stock: 200, own_delays: [(0, 30)] },
      "20,96,95.00,42,99.04,68.56,18,95.55,25.76,8,13.4,ok",
    ),
  )

  with_items([item], () => { expect csv_rows("p d") == ["tea,{figures}"] })
}

test "an empty shelf isn't blamed on the policies" with scenarios {
  tea = Item { delay_days: 4, demand: ten_a_day(100) }
  listed = [
    Item { ..tea, name: "empty", opening_stock: 0 },
    Item { ..tea, name: "four left", opening_stock: 4 },
    Item { ..tea, name: "five left", opening_stock: 5 },
    Item { ..tea, name: "blank" },
    Item { ..tea, name: "small van", opening_stock: 5, max_order: 5 },
  ]

  with_items(listed, () => {
    expect csv_rows("p d") == [
      "empty,,,95.00,70,94.28,,30,,,,,{too_low}",
      "four left,,,95.00,70,94.85,,30,,,,,{too_low}",
      "five left,45,130,95.00,70,95.00,97.60,30,100.00,40.80,0,0.0,ok",
      "blank,40,106,95.00,70,97.14,89.60,30,97.33,41.84,8,8.0,ok",
      "small van,,,95.00,70,47.85,,30,,,,,no tested policy met the target",
    ]

    expect run_command("p d --policies all").exit_code == 1
    expect saved_cells("all", 0, 1).size == 5 * 512
  })
}

test "an opening stock has to last through the wait for an order day too" with scenarios {
  item = Item {
    name: "mondays",
    delay_days: 1,
    opening_stock: 0,
    order_days: "mon",
    first_date: a_thursday,
    demand: ten_a_day(100),
  }

  with_items([item], () => {
    expect csv_rows("p d") == ["mondays,,,95.00,70,92.85,,30,,,,,{too_low}"]
  })
}
