// Order days, delivery days and the minimum order.
import server/scenarios { CommandResult, read_file, run_command, write_file }
import ../policies_file
import ../main { csv_rows, with_items }
import ../stock_trace
import ./items { Item, a_thursday, a_tuesday, products_file, rye, shop_demand, ten_a_day }

test "orders on Mondays only" with scenarios {
  table_text = """
             reorder  top up  target  CHOOSE  service         CHECK  service         units  short in
    product       at      to       %    days        %   cost   days        %   cost  short   30 days  result
    tea           32      92   95.00      49    95.10  99.70     21    92.38  43.30     16      22.9  missed the target in the check
    rice          35      77   95.00      49    96.93  95.50     21    97.14  40.30      6       8.6  ok
    """

  rice = Item { name: "rice", delay_days: 3, holding_cost: 0.05, demand: ten_a_day(70) }
  with_items([Item { ..rice, name: "tea", order_days: "mon" }, rice], () => {
    expect run_command("p d") == CommandResult { exit_code: 0, stdout: "{table_text}\n" }
  })
}

test "no order day among the choosing days is too little history" with scenarios {
  item = Item {
    name: "no monday",
    order_cost: 20,
    order_days: "mon",
    first_date: a_tuesday,
    demand: ten_a_day(9),
  }

  with_items([item], () => {
    expect csv_rows("p d") == ["no monday,,,95.00,6,,,3,,,,,too little history"]
    expect run_command("p d --policies all --trace t").exit_code == 1
    expect read_file("all") == policies_file.header and read_file("t") == stock_trace.header
  })
}

test "an order waits for a delivery day" with scenarios {
  (delay_days, order_days, delivery_days, figures) = each(
    (2, "thu", "mon fri", "361,446,95.00,42,95.23,563.20,18,96.76,277.20,24,40.0"),
    (4, "thu", "", "361,446,95.00,42,95.23,563.20,18,96.76,277.20,24,40.0"),
    (2, "", "mon tue wed thu fri", "122,243,95.00,42,96.70,371.30,18,100.00,159.50,0,0.0"),
    (0, "mon thu", "mon fri", "71,168,95.00,42,96.02,354.10,18,96.76,167.20,24,40.0"),
  )

  with_items([Item { ..rye, delay_days, order_days, delivery_days }], () => {
    expect csv_rows("p d") == ["rye,{figures},ok"]
  })
}

test "the settings keep the minimum order" with scenarios {
  tea = Item { case_size: 12, order_cost: 1, holding_cost: 0.1, demand: ten_a_day(40) }
  listed = [Item { ..tea, name: "blank" }]
    + [0, 12, 96, 100, 108].map(least => Item { ..tea, name: "min {least}", min_order: least })
    + [Item { ..tea, name: "wide", case_size: 2, order_cost: 200, min_order: 31 }]

  with_items(listed, () => {
    expect csv_rows("p d") == [
      "blank,26,27,95.00,28,96.42,34.20,12,96.66,14.00,4,10.0,ok",
      "min 0,26,27,95.00,28,96.42,34.20,12,96.66,14.00,4,10.0,ok",
      "min 12,26,27,95.00,28,96.42,34.20,12,96.66,14.00,4,10.0,ok",
      "min 96,20,105,95.00,28,97.14,123.40,12,96.66,46.60,4,10.0,ok",
      "min 100,18,115,95.00,28,95.00,136.40,12,98.33,60.80,2,5.0,ok",
      "min 108,18,115,95.00,28,95.00,136.40,12,98.33,60.80,2,5.0,ok",
      "wide,10,273,95.00,28,96.42,536.00,12,86.66,398.40,16,40.0,missed the target in the check",
    ]
  })
}

test "all of a supplier's terms at once" with scenarios {
  table_text = """
             reorder  top up  target  CHOOSE  service          CHECK  service          units  short in
    product       at      to       %    days        %    cost   days        %    cost  short   30 days  result
    flour        219     424   98.00      63    99.20  583.70     21    98.07  188.70     17      24.3  ok
    """

  flour = Item {
    name: "flour",
    case_size: 12,
    delay_days: 3,
    order_cost: 15,
    holding_cost: 0.05,
    shortage_cost: 0.5,
    opening_stock: 380,
    service_target: "98",
    order_days: "tue fri",
    delivery_days: "mon wed",
    min_order: 200,
    first_date: "2026-01-10",
    demand: shop_demand(84, start: 5),
    own_delays: [(10, 8), (24, 0), (66, 6)],
  }

  with_items([flour], () => {
    expect run_command("p d --choose-on 75")
      == CommandResult { exit_code: 0, stdout: "{table_text}\n" }
  })
}

test "terms that rule nothing out change no output" with scenarios {
  week = "mon tue wed thu fri sat sun"
  no_terms = Item { ..rye, first_date: a_thursday, own_delays: [(9, each(2, 5))] }
  loose_terms = Item { ..no_terms, order_days: week, delivery_days: week, min_order: 6 }
  with_items([no_terms], () => {
    before = (run_command("p d --trace t --policies all"), read_file("t"), read_file("all"))
    write_file("p", products_file([loose_terms]))
    expect (run_command("p d --trace t --policies all"), read_file("t"), read_file("all")) == before
  })
}
