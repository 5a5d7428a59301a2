// Mistakes in the files and the options. Those in a target are in targets.tests.
import server/scenarios { read_file, run_command, write_file }
import ../main { refusal, with_items }
import ./items { Item, milk, products_file, salt, ten_a_day }

test "bad input is refused" with scenarios {
  with_items([milk, salt], () => {
    expect run_command("p x") == refusal("x: no such file or folder")
    expect run_command("d p") == refusal(`d: there's no column "case_size"`)
    expect run_command("p d --service 100.01").exit_code == 2
    expect run_command("p d --choose-on 100").exit_code == 2
    write_file("d", "date,product,units\n2026-03-01,milk,-4\n")
    expect run_command("p d") == refusal("d: units: must be from 0 to 4294967295, on line 2")
  })
}

test "a skipped day, and a file that isn't text, are refused" with scenarios {
  with_items([milk, salt], () => {
    write_file("d", "date,product,units\n2026-03-01,milk,4\n2026-03-03,milk,4\n")
    expect run_command("p d")
      == refusal(`d: "milk" skips from 2026-03-01 to 2026-03-03; write 0 for a day with no demand`)
    write_file("d", concat(["date,product,units\n2026-03-01,milk", [0xff], ",4\n"]))
    expect run_command("p d") == refusal("d: it isn't UTF-8 text")
  })
}

test "an unclosed quote, and a header that isn't text, are refused" with scenarios {
  with_items([milk, salt], () => {
    write_file("d", "date,product,units\n2026-03-01,\"milk,4\n2026-03-02,milk,4\n")
    expect run_command("p d") == refusal("d: a quote isn't closed, on line 2")
    write_file("d", concat(["date,product,units", [0xff], "\n2026-03-01,milk,4\n"]))
    expect run_command("p d") == refusal("d: it isn't UTF-8 text")
  })
}

test "a day that's left out of a longer history is refused" with scenarios {
  with_items([Item { delay_days: 1, demand: ten_a_day(5) }], () => {
    write_file("d", (read_file("d") else "").replace("2026-01-07,tea,10\n", ""))
    expect run_command("p d")
      == refusal(`d: "tea" skips from 2026-01-06 to 2026-01-08; write 0 for a day with no demand`)
  })
}

test "a misspelled column is refused" with scenarios {
  tea = Item { delay_days: 1, min_order: 12, demand: ten_a_day(5) }
  with_items([tea], () => {
    write_file("p", products_file([tea]).replace("min_order", "min_ordr"))
    expect run_command("p d") == refusal(`p: unknown column "min_ordr"`)
  })
}

test "a wrong or repeated weekday is refused" with scenarios {
  with_items([Item { order_days: "mon thurs" }], () => {
    expect run_command("p d")
      == refusal("p: order_days: must be weekdays, such as mon thu, on line 2")
    write_file("p", products_file([Item { delivery_days: "fri mon Fri" }]))
    expect run_command("p d") == refusal("p: delivery_days: has a weekday twice, on line 2")
  })
}

test "a maximum that's out of range, or allows no order, is refused" with scenarios {
  tea = Item { max_order: 30, demand: ten_a_day(5) }
  rice = Item { name: "rice", demand: ten_a_day(5) }
  (listed, message) = each(
    ([Item { ..tea, max_order: 0 }, rice], "must be from 1 to 4294967295, on line 2"),
    ([tea, Item { ..rice, max_order: 4_294_967_296 }], "must be from 1 to 4294967295, on line 3"),
    (
      [tea, Item { ..rice, case_size: 6, max_order: 5 }],
      "must be at least 6, which is one case, on line 3",
    ),
  )

  with_items(listed, () => {
    expect run_command("p d") == refusal("p: max_order: {message}")
  })
}
