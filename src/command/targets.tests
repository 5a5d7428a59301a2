// The service target, from `--service` or from a product's row.
import sim
import server/scenarios { run_command, write_file }
import ../main { csv_rows, refusal, with_items }
import ./items { Item, milk, products_file, salt, ten_a_day }

const write_95 = "is a percentage, so write 95 for 95%"

test "a product's own target comes first" with scenarios {
  with_items([milk, Item { ..salt, service_target: "50" }], () => {
    expect csv_rows("p d --service 99").map(row => Text(row.split(',').get(3) else ""))
      == ["99.00", "50.00"]
  })
}

test "a target that's written as a fraction is refused" with scenarios {
  fraction = each("0.95", "1", "0.975")
  tea = Item { service_target: "95", demand: ten_a_day(730) }
  rice = Item { name: "rice", demand: ten_a_day(730) }
  with_items([tea, rice], () => {
    expect run_command("p d --service{each(" ", "=")}{fraction}")
      == refusal("--service: {write_95} (see --help)")
    write_file("p", products_file([tea, Item { ..rice, service_target: fraction }]))
    expect run_command("p d") == refusal("p: service_target: {write_95}, on line 3")
  })
}

test "a fraction with more places than a target has gets the same advice" with scenarios {
  with_items([Item { delay_days: 1, service_target: "0.975", demand: ten_a_day(5) }], () => {
    expect run_command("p d") == refusal("p: service_target: {write_95}, on line 2")
  })
}

test "other mistakes in a target aren't taken for a fraction" with scenarios {
  places = "a number with at most 2 decimal places"
  with_items([milk, salt], () => {
    expect run_command("p d --service {each("1.001", "95%", "-0.975")}")
      == refusal("--service has to be {places} (see --help)")
    expect run_command("p d --choose-on 0.7").stderr.starts_with("reorder: --choose-on ")
    write_file("p", products_file([Item { ..milk, service_target: "1.001" }]))
    expect run_command("p d") == refusal("p: service_target: must be {places}, on line 2")
  })
}

// As a spreadsheet holds it, a percentage has up to four decimal places.
test "any target is either taken as it was meant, or refused" (drawn: u16) with scenarios {
  set_time_limit(120s)

  // In hundredths of a percent.
  meant = sim.one_of([0, 1, 100, 101, 10_000, 100 * (Int(drawn) % 101), Int(drawn) % 10_001])
  percent = "{meant / 100}.{(meant % 100).zero_pad(2)}"
  fraction = "{meant / 10_000}.{(meant % 10_000).zero_pad(4)}"
  (written, is_refused) = each((percent, 0 < meant <= 100), (fraction, meant > 0))
  (option, cell, message) = each(
    (written, Text(""), "--service: {write_95} (see --help)"),
    (Text("95"), written, "p: service_target: {write_95}, on line 2"),
  )

  with_items([Item { service_target: cell, demand: ten_a_day(5) }], () => {
    if is_refused {
      expect run_command("p d --service {option}") == refusal(message)
    } else {
      expect csv_rows("p d --service {option}")[0].split(',').get(3) == percent
    }
  })
}

test "a row's first mistake is the one that's told, even if its target is a fraction"
    with scenarios {
  with_items([Item { ..milk, case_size: 0, service_target: each("0.95", "0.975") }], () => {
    expect run_command("p d") == refusal("p: case_size: must be at least 1, on line 2")
  })
}

test "spaces around a product's target are ignored" with scenarios {
  with_items([Item { ..milk, service_target: " 50 " }], () => {
    expect csv_rows("p d")[0].split(',').get(3) == "50.00"
    write_file("p", products_file([Item { ..milk, service_target: " 0.5 " }]))
    expect run_command("p d") == refusal("p: service_target: {write_95}, on line 2")
  })
}
