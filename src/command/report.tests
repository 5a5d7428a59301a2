// What the report says.
import server/scenarios { CommandResult, run_command, write_file }
import ../main { csv_rows, no_order, saved_cells, with_items }
import ./items { Item, empty_shelves, milk, products_file, salt, ten_a_day }

test "the report" with scenarios {
  table_text = """
             reorder  top up  target  CHOOSE  service        CHECK  service        units  short in
    product       at      to       %    days        %  cost   days        %  cost  short   30 days  result
    milk          10      11   95.00       2   100.00  0.00      2    57.14  0.00     15     225.0  missed the target in the check
    salt                       95.00       2    50.00            2                                  no tested policy met the target: opening stock too low
    """

  with_items([milk, salt], () => {
    expect run_command("p d") == CommandResult { exit_code: 1, stdout: "{table_text}\n" }
  })
}

test "the target and the split can be chosen" with scenarios {
  with_items([milk, salt], () => {
    expect csv_rows("p d --service 50")[1] == "salt,0,3,50.00,2,50.00,2.00,2,50.00,2.00,3,45.0,ok"
    expect csv_rows("p d --choose-on 75")[0].starts_with("milk,10,11,95.00,3,100.00,0.00,1,40.00,")
    expect csv_rows("p d --choose-on 24")[0] == "milk,,,95.00,0,,,4,,,,,too little history"
    write_file("p", products_file(empty_shelves))
    expect run_command("p d --service 50").exit_code == 0
  })
}

test "no choosing day is too little history, whatever the stock" with scenarios {
  item = Item { name: "one day", delay_days: 7, order_cost: 20, opening_stock: 50, demand: [5] }
  with_items([item], () => {
    expect csv_rows("p d") == ["one day,,,95.00,0,,,1,,,,,too little history"]
  })
}

// Ten a day on the 70 choosing days, and then nothing until the last day.
fn stops_selling(last_day: Int) -> List<Int> { ten_a_day(70) + List.filled(29, 0) + [last_day] }

test "a product that has stopped selling isn't called ok" with scenarios {
  (last_day, checked) = each((0, ",53.96,0,,no demand in the check"), (1, "100.00,53.94,0,0.0,ok"))
  tea = Item { demand: stops_selling(last_day) }
  with_items([tea, Item { ..tea, name: "low target", service_target: "1.01" }], () => {
    expect csv_rows("p d")
      == ["tea,20,86,95.00,70,97.14,89.60,30,{checked}", "low target,,,1.01,70,,,30,,,,,{no_order}"]
  })
}

test "a product that has stopped selling keeps its policies, trace and exit code" with scenarios {
  with_items([Item { demand: stops_selling(last_day: 0) }], () => {
    expect run_command("p d --policies all --trace t").exit_code == 0
    expect saved_cells("all", 0, 1).size == 512 and saved_cells("t", 0, 1).size == 100
  })
}

test "ordering or holding may be free" with scenarios {
  free = Item { order_cost: 0, holding_cost: 0, demand: ten_a_day(20) }
  listed = [
    Item { ..free, name: "all free" },
    Item { ..free, name: "free to hold", case_size: 5, order_cost: 4 },
    Item { ..free, name: "free to order", case_size: 5, holding_cost: 0.1 },
  ]

  with_items(listed, () => {
    expect run_command("p d --service 80").exit_code == 0
    expect csv_rows("p d --service 80") == [
      "all free,20,30,80.00,14,100.00,0.00,6,100.00,0.00,0,0.0,ok",
      "free to hold,20,151,80.00,14,100.00,4.00,6,91.66,4.00,5,25.0,ok",
      "free to order,20,26,80.00,14,100.00,1.00,6,100.00,0.00,0,0.0,ok",
    ]
  })
}
