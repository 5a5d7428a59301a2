// These tests run the real main on a simulated machine.
import sim
import time
import server/scenarios { CommandResult, read_file, run_command, write_file }
import ./command/items { Item }
import ./samples
import ./shelf { Day }

// Runs `scene` on a machine that has the items' products file as p, and their demand file as d.
pub fn with_items(listed: [Item], scene: fn()) {
  scenarios.run(main, autostart: false, () => {
    write_file("p", items.products_file(listed))
    write_file("d", items.demand_file(listed))
    scene()
  })
}

// Runs the command, and returns the report's rows without its header.
pub fn csv_rows(arguments: Str) -> List<Text> {
  run_command("{arguments} --csv").stdout.lines()[1..].map(line => Text(line))
}

// Returns these columns of each row of a saved file.
pub fn saved_cells(file: Str, from: Size, to: Size) -> List<Text> {
  saved = read_file(file) else panic("the run saved it")
  saved.lines()[1..].map(line => line.split(',').list()[from..to].join(","))
}

pub fn refusal(message: Str) -> CommandResult {
  CommandResult { exit_code: 2, stderr: "reorder: {message}\n" }
}

pub const no_order = "no order was needed to meet the target"
pub const too_low = "no tested policy met the target: opening stock too low"

const header = "product,case_size,delay_days,order_cost,holding_cost,opening_stock"

fn with_files(columns: Str, products: [Str], first_date: Str, days: [Day], scene: fn()) {
  var demand = "date,product,units,delay_days\n"
  for at, day in days {
    date = time.Date.parse(first_date)?.plus_days(at) else panic("the histories are short")
    for row in products {
      demand.add("{date},{row.cut(',').0},{day.demand},{day.delay}\n")
    }
  }

  scenarios.run(main, autostart: false, () => {
    write_file("p", "{columns}\n{products.join("\n")}\n")
    write_file("d", demand)
    scene()
  })
}

fn ten_a_day(day_count: Size, delay: u16) -> List<Day> {
  samples.days(List.filled(day_count, u32(10)), delay: delay)
}

const a_monday = "2026-01-05"

const with_days = "{header},order_days,delivery_days"

const with_maximum = "{header},shortage_cost,max_order"

test "settings are chosen with the maximum in place" with scenarios {
  table_text = """
             reorder  top up  target  CHOOSE  service         CHECK  service         units  short in
    product       at      to       %    days        %   cost   days        %   cost  short   30 days  result
    tea           30      59   95.00      28    98.57  55.62     12    98.33  22.32      2       5.0  ok
    rice          30      96   95.00      28    97.14  35.84     12    96.66  16.52      4      10.0  ok
    """

  products = ["tea,1,3,5,0.02,,,30", "rice,1,3,5,0.02,,,"]
  with_files(with_maximum, products, a_monday, ten_a_day(40, delay: 3), () => {
    expect run_command("p d") == CommandResult { exit_code: 0, stdout: "{table_text}\n" }
  })
}

const uneven_demand: [u32] = [
  22, 25, 32, 22, 22, 24, 26, 14, 13, 24, 23, 28, 27, 13, 11, 22, 17, 12, 10, 25, 30, 28, 9, 27, 20,
  22, 28, 31, 27, 28, 13, 27, 8, 24, 10, 9, 9, 14, 15, 27, 8, 32, 22, 18, 22, 26, 14, 24, 15, 28,
]

test "the whole cases in a maximum are what count" with scenarios {
  products = [
    "limited,12,2,15,0.02,60,0.10,48",
    "part of a case more,12,2,15,0.02,60,0.10,59",
    "one case more,12,2,15,0.02,60,0.10,60",
    "never reached,12,2,15,0.02,60,0.10,4294967292",
    "no limit,12,2,15,0.02,60,0.10,",
  ]

  limited = "61,98,95.00,35,96.50,244.72,15,98.58,99.68,4,8.0,ok"
  unlimited = "50,183,95.00,35,95.69,123.50,15,91.87,49.76,23,46.0,missed the target in the check"
  with_files(with_maximum, products, a_monday, samples.days(uneven_demand, delay: 2), () => {
    expect csv_rows("p d") == [
      "limited,{limited}",
      "part of a case more,{limited}",
      "one case more,61,122,95.00,35,98.92,218.02,15,100.00,70.84,0,0.0,ok",
      "never reached,{unlimited}",
      "no limit,{unlimited}",
    ]
  })
}

test "the same policies are listed with a maximum, and the trace has the cut orders"
    with scenarios {
  days = samples.days(uneven_demand, delay: 2)
  with_files(with_maximum, ["tea,12,2,15,0.02,60,0.10,"], a_monday, days, () => {
    expect run_command("p d --policies unlimited").exit_code == 0
    write_file("p", "{with_maximum}\ntea,12,2,15,0.02,60,0.10,{each(48, 59)}\n")
    expect run_command("p d --policies all --trace t").exit_code == 0
    expect saved_cells("all", 1, 3) == saved_cells("unlimited", 1, 3)
    expect (read_file("all") else "").contains(",96.50,244.720000,yes\n")
    expect saved_cells("t", 4, 5).sorted().chunks_by(units => units).map(run => run[0])
      == ["0", "48"]
  })
}

test "a rush takes several cut orders to make good" with scenarios {
  var demands = List.filled(40, u32(5))
  (demands[9], demands[20], demands[33]) = (40, 35, 45)
  products = ["candles,5,1,1,0.05,20,0.5,10"]
  with_files(with_maximum, products, a_monday, samples.days(demands, delay: 1), () => {
    expect csv_rows("p d --service 85")
      == ["candles,31,37,85.00,28,92.68,53.25,12,85.00,27.00,15,37.5,ok"]
  })
}

test "a maximum with order days and delivery days" with scenarios {
  demands: [u32] = [
    15, 21, 6, 8, 20, 14, 19, 8, 14, 16, 13, 22, 15, 6, 8, 9, 18, 9, 15, 18, 8, 6, 6, 12, 12, 7, 21,
    18, 18, 19, 8, 12, 14, 16, 8, 15, 16, 6, 19, 9, 10, 13, 9, 6, 7, 20, 21, 11, 12, 20, 22, 12, 10,
    19, 18, 9,
  ]

  products = ["flour,12,2,12,0.02,,mon thu,fri,84", "sugar,12,2,12,0.02,,mon thu,fri,"]
  with_files("{with_days},max_order", products, a_monday, samples.days(demands, delay: 2), () => {
    expect csv_rows("p d") == [
      "flour,96,145,95.00,39,95.92,118.82,17,93.85,49.70,14,24.8,missed the target in the check",
      "sugar,62,135,95.00,39,95.92,100.38,17,62.28,23.66,86,151.8,missed the target in the check",
    ]
  })
}

test "a maximum with a minimum, and delays that vary" with scenarios {
  demands: [u32] = [
    6, 6, 3, 0, 4, 13, 12, 9, 4, 14, 0, 3, 2, 6, 13, 9, 10, 9, 1, 0, 2, 3, 7, 4, 0, 12, 9, 5, 13, 4,
    6, 1, 1, 1, 3, 9, 10, 3, 0, 9, 5, 5, 9, 7, 2,
  ]

  delays: [u16] = [
    6, 3, 6, 3, 3, 1, 3, 3, 3, 3, 3, 6, 6, 3, 6, 3, 3, 3, 3, 1, 3, 6, 1, 6, 6, 1, 3, 3, 3, 3, 6, 3,
    1, 3, 3, 3, 3, 1, 6, 6, 3, 3, 3, 3, 1,
  ]

  days = List.filled_by(demands.size, at => Day { demand: demands[at], delay: delays[at] })
  with_files("{header},min_order,max_order", ["soap,6,3,9,0.03,,18,36"], a_monday, days, () => {
    expect csv_rows("p d --choose-on 60")
      == ["soap,45,70,95.00,27,96.27,76.14,18,100.00,45.33,0,0.0,ok"]
  })
}

test "a maximum below the daily demand leaves no policy that meets the target" with scenarios {
  products = ["milk,6,0,2,0.1,0,,6", "cream,5,0,2,0.1,0,,10"]
  with_files(with_maximum, products, a_monday, ten_a_day(20, delay: 0), () => {
    expect run_command("p d").exit_code == 1
    expect csv_rows("p d") == [
      "milk,,,95.00,14,60.00,,6,,,,,no tested policy met the target",
      "cream,0,6,95.00,14,100.00,28.00,6,100.00,12.00,0,0.0,ok",
    ]
  })
}

test "a maximum is rounded down to whole cases, and then has to reach the minimum" with scenarios {
  products = ["rounded,12,2,5,0.02,,,59", "whole,12,2,5,0.02,,,48"]
  figures = "20,57,95.00,28,96.42,40.16,12,96.66,14.60,4,10.0,ok"
  with_files(with_maximum, products, a_monday, ten_a_day(40, delay: 2), () => {
    expect csv_rows("p d") == ["rounded,{figures}", "whole,{figures}"]
    write_file("p", "{header},min_order,max_order\ntea,12,2,5,0.02,,25,35\n")
    expect run_command("p d")
      == refusal("p: max_order: must be at least 36, which is min_order in whole cases, on line 2")
  })
}
