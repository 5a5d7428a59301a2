// The maximum order.
import server/scenarios { CommandResult, read_file, run_command, write_file }
import ../main { csv_rows, refusal, saved_cells, with_items }
import ./items { Item, products_file, ten_a_day }

test "settings are chosen with the maximum in place" with scenarios {
  table_text = """
             reorder  top up  target  CHOOSE  service         CHECK  service         units  short in
    product       at      to       %    days        %   cost   days        %   cost  short   30 days  result
    tea           30      59   95.00      28    98.57  55.62     12    98.33  22.32      2       5.0  ok
    rice          30      96   95.00      28    97.14  35.84     12    96.66  16.52      4      10.0  ok
    """

  rice = Item { name: "rice", delay_days: 3, demand: ten_a_day(40) }
  with_items([Item { ..rice, name: "tea", max_order: 30 }, rice], () => {
    expect run_command("p d") == CommandResult { exit_code: 0, stdout: "{table_text}\n" }
  })
}

const uneven = Item {
  case_size: 12,
  order_cost: 15,
  shortage_cost: 0.10,
  opening_stock: 60,
  demand: [
    22, 25, 32, 22, 22, 24, 26, 14, 13, 24, 23, 28, 27, 13, 11, 22, 17, 12, 10, 25, 30, 28, 9, 27,
    20, 22, 28, 31, 27, 28, 13, 27, 8, 24, 10, 9, 9, 14, 15, 27, 8, 32, 22, 18, 22, 26, 14, 24, 15,
    28,
  ],
}

test "the whole cases in a maximum are what count" with scenarios {
  listed = [
    Item { ..uneven, name: "limited", max_order: 48 },
    Item { ..uneven, name: "part of a case more", max_order: 59 },
    Item { ..uneven, name: "one case more", max_order: 60 },
    Item { ..uneven, name: "never reached", max_order: 4_294_967_292 },
    Item { ..uneven, name: "no limit" },
  ]

  limited = "61,98,95.00,35,96.50,244.72,15,98.58,99.68,4,8.0,ok"
  unlimited = "50,183,95.00,35,95.69,123.50,15,91.87,49.76,23,46.0,missed the target in the check"
  with_items(listed, () => {
    expect csv_rows("p d") == [
      "limited,{limited}",
      "part of a case more,{limited}",
      "one case more,61,122,95.00,35,98.92,218.02,15,100.00,70.84,0,0.0,ok",
      "never reached,{unlimited}",
      "no limit,{unlimited}",
    ]
  })
}

test "a maximum is rounded down to whole cases, and then has to reach the minimum" with scenarios {
  tea = Item { case_size: 12, demand: ten_a_day(40) }
  listed = [
    Item { ..tea, name: "rounded", max_order: 59 },
    Item { ..tea, name: "whole", max_order: 48 },
  ]
  figures = "20,57,95.00,28,96.42,40.16,12,96.66,14.60,4,10.0,ok"
  with_items(listed, () => {
    expect csv_rows("p d") == ["rounded,{figures}", "whole,{figures}"]
    write_file("p", products_file([Item { ..tea, min_order: 25, max_order: 35 }]))
    expect run_command("p d")
      == refusal("p: max_order: must be at least 36, which is min_order in whole cases, on line 2")
  })
}

test "the same policies are listed with a maximum, and the trace has the cut orders"
    with scenarios {
  with_items([uneven], () => {
    expect run_command("p d --policies unlimited").exit_code == 0
    write_file("p", products_file([Item { ..uneven, max_order: each(48, 59) }]))
    expect run_command("p d --policies all --trace t").exit_code == 0
    expect saved_cells("all", 1, 3) == saved_cells("unlimited", 1, 3)
    expect (read_file("all") else "").contains(",96.50,244.720000,yes\n")
    expect saved_cells("t", 4, 5).sorted().chunks_by(units => units).map(run => run[0])
      == ["0", "48"]
  })
}

test "a rush takes several cut orders to make good" with scenarios {
  var demand = List.filled(40, 5)
  (demand[9], demand[20], demand[33]) = (40, 35, 45)
  candles = Item {
    name: "candles",
    case_size: 5,
    delay_days: 1,
    order_cost: 1,
    holding_cost: 0.05,
    shortage_cost: 0.5,
    opening_stock: 20,
    max_order: 10,
    demand,
  }

  with_items([candles], () => {
    expect csv_rows("p d --service 85")
      == ["candles,31,37,85.00,28,92.68,53.25,12,85.00,27.00,15,37.5,ok"]
  })
}

test "a maximum with order days and delivery days" with scenarios {
  sugar = Item {
    name: "sugar",
    case_size: 12,
    order_cost: 12,
    order_days: "mon thu",
    delivery_days: "fri",
    demand: [
      15, 21, 6, 8, 20, 14, 19, 8, 14, 16, 13, 22, 15, 6, 8, 9, 18, 9, 15, 18, 8, 6, 6, 12, 12, 7,
      21, 18, 18, 19, 8, 12, 14, 16, 8, 15, 16, 6, 19, 9, 10, 13, 9, 6, 7, 20, 21, 11, 12, 20, 22,
      12, 10, 19, 18, 9,
    ],
  }

  with_items([Item { ..sugar, name: "flour", max_order: 84 }, sugar], () => {
    expect csv_rows("p d") == [
      "flour,96,145,95.00,39,95.92,118.82,17,93.85,49.70,14,24.8,missed the target in the check",
      "sugar,62,135,95.00,39,95.92,100.38,17,62.28,23.66,86,151.8,missed the target in the check",
    ]
  })
}

test "a maximum with a minimum, and delays that vary" with scenarios {
  delays = [
    6, 3, 6, 3, 3, 1, 3, 3, 3, 3, 3, 6, 6, 3, 6, 3, 3, 3, 3, 1, 3, 6, 1, 6, 6, 1, 3, 3, 3, 3, 6, 3,
    1, 3, 3, 3, 3, 1, 6, 6, 3, 3, 3, 3, 1,
  ]

  soap = Item {
    name: "soap",
    case_size: 6,
    delay_days: 3,
    order_cost: 9,
    holding_cost: 0.03,
    min_order: 18,
    max_order: 36,
    demand: [
      6, 6, 3, 0, 4, 13, 12, 9, 4, 14, 0, 3, 2, 6, 13, 9, 10, 9, 1, 0, 2, 3, 7, 4, 0, 12, 9, 5, 13,
      4, 6, 1, 1, 1, 3, 9, 10, 3, 0, 9, 5, 5, 9, 7, 2,
    ],
    own_delays: List.filled_by(delays.size, day => (Int(day), delays[day])),
  }

  with_items([soap], () => {
    expect csv_rows("p d --choose-on 60")
      == ["soap,45,70,95.00,27,96.27,76.14,18,100.00,45.33,0,0.0,ok"]
  })
}

test "a maximum below the daily demand leaves no policy that meets the target" with scenarios {
  dairy = Item {
    delay_days: 0,
    order_cost: 2,
    holding_cost: 0.1,
    opening_stock: 0,
    demand: ten_a_day(20),
  }

  listed = [
    Item { ..dairy, name: "milk", case_size: 6, max_order: 6 },
    Item { ..dairy, name: "cream", case_size: 5, max_order: 10 },
  ]

  with_items(listed, () => {
    expect run_command("p d").exit_code == 1
    expect csv_rows("p d") == [
      "milk,,,95.00,14,60.00,,6,,,,,no tested policy met the target",
      "cream,0,6,95.00,14,100.00,28.00,6,100.00,12.00,0,0.0,ok",
    ]
  })
}
