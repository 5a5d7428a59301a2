// These tests run the real main on a simulated machine.
import sim
import time
import server/scenarios { CommandResult, read_file, run_command, write_file }
import ./command/items { Item }
import ./samples
import ./shelf { Day }

// Runs `scene` on a machine that has the items' products file as p, and their demand file as d.
pub fn with_items(listed: [Item], scene: fn()) {
  scenarios.run(main, autostart: false, () => {
    write_file("p", items.products_file(listed))
    write_file("d", items.demand_file(listed))
    scene()
  })
}

// Runs the command, and returns the report's rows without its header.
pub fn csv_rows(arguments: Str) -> List<Text> {
  run_command("{arguments} --csv").stdout.lines()[1..].map(line => Text(line))
}

// Returns these columns of each row of a saved file.
pub fn saved_cells(file: Str, from: Size, to: Size) -> List<Text> {
  saved = read_file(file) else panic("the run saved it")
  saved.lines()[1..].map(line => line.split(',').list()[from..to].join(","))
}

pub fn refusal(message: Str) -> CommandResult {
  CommandResult { exit_code: 2, stderr: "reorder: {message}\n" }
}

pub const no_order = "no order was needed to meet the target"
pub const too_low = "no tested policy met the target: opening stock too low"

const header = "product,case_size,delay_days,order_cost,holding_cost,opening_stock"

// Gives the same days to each of `products`, which are rows of the products file.
fn with_products(products: [Str], days: [Day], scene: fn()) {
  with_files("{header},shortage_cost,service_target", products, "2026-01-01", days, scene)
}

fn with_files(columns: Str, products: [Str], first_date: Str, days: [Day], scene: fn()) {
  var demand = "date,product,units,delay_days\n"
  for at, day in days {
    date = time.Date.parse(first_date)?.plus_days(at) else panic("the histories are short")
    for row in products {
      demand.add("{date},{row.cut(',').0},{day.demand},{day.delay}\n")
    }
  }

  scenarios.run(main, autostart: false, () => {
    write_file("p", "{columns}\n{products.join("\n")}\n")
    write_file("d", demand)
    scene()
  })
}

fn ten_a_day(day_count: Size, delay: u16) -> List<Day> {
  samples.days(List.filled(day_count, u32(10)), delay: delay)
}

// Returns 90 days with a 2-day delay, apart from 60 days on `late_day`.
fn bakery_days(late_day: Int?) -> List<Day> {
  week: [u32] = [30, 35, 40, 40, 50, 70, 15]
  List.filled_by(90, at => Day { demand: week[at % 7], delay: if late_day == at { 60 } else { 2 } })
}

test "one very late delivery doesn't hide the cheap policies" with scenarios {
  with_products(["bread,6,2,10,0.1,,,"], bakery_days(late_day: 20), () => {
    expect csv_rows("p d") == ["bread,110,189,95.00,63,98.57,542.40,27,98.55,242.50,16,17.8,ok"]
  })
}

test "a late delivery on a day that checks doesn't change the policies" with scenarios {
  late_day = each(none, some(80))
  checked = if late_day is none {
    "96.38,193.50,40,44.5,ok"
  } else {
    "65.61,137.50,380,422.3,missed the target in the check"
  }

  with_products(["rolls,6,2,10,0.1,,,"], bakery_days(late_day), () => {
    expect csv_rows("p d --policies all") == ["rolls,104,195,95.00,63,96.66,467.40,27,{checked}"]

    // The highest reorder point is still the worst three days' demand.
    expect (read_file("all") else "").lines()[512].starts_with("rolls,160,")
  })
}

const a_monday = "2026-01-05"
const a_tuesday = "2026-01-06"

test "the settings keep the minimum order" with scenarios {
  products = [
    "blank,12,2,1,0.1,,",
    "min 0,12,2,1,0.1,,0",
    "min 12,12,2,1,0.1,,12",
    "min 96,12,2,1,0.1,,96",
    "min 100,12,2,1,0.1,,100",
    "min 108,12,2,1,0.1,,108",
    "wide,2,2,200,0.1,,31",
  ]

  with_files("{header},min_order", products, a_monday, ten_a_day(40, delay: 2), () => {
    expect csv_rows("p d") == [
      "blank,26,27,95.00,28,96.42,34.20,12,96.66,14.00,4,10.0,ok",
      "min 0,26,27,95.00,28,96.42,34.20,12,96.66,14.00,4,10.0,ok",
      "min 12,26,27,95.00,28,96.42,34.20,12,96.66,14.00,4,10.0,ok",
      "min 96,20,105,95.00,28,97.14,123.40,12,96.66,46.60,4,10.0,ok",
      "min 100,18,115,95.00,28,95.00,136.40,12,98.33,60.80,2,5.0,ok",
      "min 108,18,115,95.00,28,95.00,136.40,12,98.33,60.80,2,5.0,ok",
      "wide,10,273,95.00,28,96.42,536.00,12,86.66,398.40,16,40.0,missed the target in the check",
    ]
  })
}

const with_days = "{header},order_days,delivery_days"

test "orders on Mondays only" with scenarios {
  table_text = """
             reorder  top up  target  CHOOSE  service         CHECK  service         units  short in
    product       at      to       %    days        %   cost   days        %   cost  short   30 days  result
    tea           32      92   95.00      49    95.10  99.70     21    92.38  43.30     16      22.9  missed the target in the check
    rice          35      77   95.00      49    96.93  95.50     21    97.14  40.30      6       8.6  ok
    """

  products = ["tea,1,3,5,0.05,,mon", "rice,1,3,5,0.05,,"]
  with_files("{header},order_days", products, a_monday, ten_a_day(70, delay: 3), () => {
    expect run_command("p d") == CommandResult { exit_code: 0, stdout: "{table_text}\n" }
  })
}

// Demand that's busiest on Saturdays. `start` counts days from a Monday, and `odd_delays` has the
// days whose delay isn't the usual one.
fn shop_days(start: Size, count: Size, delay: u16, odd_delays: [(Int, u16)] = []) -> List<Day> {
  week: [u32] = [30, 35, 40, 40, 50, 70, 15]
  List.filled_by(count, at => Day {
    demand: week[(start + at) % 7] + u32((start + at) * 2 % 5),
    delay: odd_delays.first_where(odd => odd.0 == at)?.1 else delay,
  })
}

test "an order waits for a delivery day" with scenarios {
  (delay, days, figures) = each(
    (2, "thu,mon fri", "361,446,95.00,42,95.23,563.20,18,96.76,277.20,24,40.0"),
    (4, "thu,", "361,446,95.00,42,95.23,563.20,18,96.76,277.20,24,40.0"),
    (2, ",mon tue wed thu fri", "122,243,95.00,42,96.70,371.30,18,100.00,159.50,0,0.0"),
    (0, "mon thu,mon fri", "71,168,95.00,42,96.02,354.10,18,96.76,167.20,24,40.0"),
  )

  products = ["rye,6,{delay},10,0.1,,{days}"]
  with_files(with_days, products, a_monday, shop_days(0, 60, u16(delay)), () => {
    expect csv_rows("p d") == ["rye,{figures},ok"]
  })
}

test "no order day among the choosing days is too little history" with scenarios {
  with_files(with_days, ["no monday,1,2,20,0.02,,mon,"], a_tuesday, ten_a_day(9, delay: 2), () => {
    expect csv_rows("p d") == ["no monday,,,95.00,6,,,3,,,,,too little history"]
    expect run_command("p d --policies all --trace t").exit_code == 1
    expect read_file("all") == details.policies_header and read_file("t") == stock_trace.header
  })
}

test "only an order day's delay has any effect" with scenarios {
  on_time = "163,236,95.00,35,95.78,305.00,15,95.39,140.50,29,58.0,ok"

  // The history starts on a Wednesday, so day 6 is a Tuesday, and days 12 and 40 are Mondays.
  (late_day, delay, figures) = each(
    (0, 2, on_time),
    (6, 30, on_time),
    (12, 9, "259,356,95.00,35,95.10,537.60,15,100.00,311.90,0,0.0,ok"),
    (
      40,
      9,
      "163,236,95.00,35,95.78,305.00,15,50.63,76.60,311,622.0,missed the target in the check",
    ),
  )

  products = ["a,6,2,10,0.1,,mon thu,", "b,6,2,10,0.1,,THU  Mon,sun sat fri thu wed tue mon"]
  with_files(
    with_days,
    products,
    "2028-02-09",
    shop_days(30, 50, 2, [(late_day, u16(delay))]),
    () => { expect csv_rows("p d") == ["a,{figures}", "b,{figures}"] },
  )
}

test "all of a supplier's terms at once" with scenarios {
  table_text = """
             reorder  top up  target  CHOOSE  service          CHECK  service          units  short in
    product       at      to       %    days        %    cost   days        %    cost  short   30 days  result
    flour        219     424   98.00      63    99.20  583.70     21    98.07  188.70     17      24.3  ok
    """

  columns = "{with_days},min_order,shortage_cost,service_target"
  days = shop_days(5, 84, 3, [(10, 8), (24, 0), (66, 6)])
  with_files(
    columns,
    ["flour,12,3,15,0.05,380,tue fri,mon wed,200,0.5,98"],
    "2026-01-10",
    days,
    () => {
      expect run_command("p d --choose-on 75")
        == CommandResult { exit_code: 0, stdout: "{table_text}\n" }
    },
  )
}

test "terms that rule nothing out change no output" with scenarios {
  week = "mon tue wed thu fri sat sun"
  days = shop_days(0, 60, 2, [(9, each(u16(2), 5))])
  with_files(header, ["rye,6,2,10,0.1,"], "2026-01-08", days, () => {
    plain = (run_command("p d --trace t --policies all"), read_file("t"), read_file("all"))
    write_file("p", "{with_days},min_order\nrye,6,2,10,0.1,,{week},{week},6\n")
    expect (run_command("p d --trace t --policies all"), read_file("t"), read_file("all")) == plain
  })
}

const with_maximum = "{header},shortage_cost,max_order"

test "settings are chosen with the maximum in place" with scenarios {
  table_text = """
             reorder  top up  target  CHOOSE  service         CHECK  service         units  short in
    product       at      to       %    days        %   cost   days        %   cost  short   30 days  result
    tea           30      59   95.00      28    98.57  55.62     12    98.33  22.32      2       5.0  ok
    rice          30      96   95.00      28    97.14  35.84     12    96.66  16.52      4      10.0  ok
    """

  products = ["tea,1,3,5,0.02,,,30", "rice,1,3,5,0.02,,,"]
  with_files(with_maximum, products, a_monday, ten_a_day(40, delay: 3), () => {
    expect run_command("p d") == CommandResult { exit_code: 0, stdout: "{table_text}\n" }
  })
}

const uneven_demand: [u32] = [
  22, 25, 32, 22, 22, 24, 26, 14, 13, 24, 23, 28, 27, 13, 11, 22, 17, 12, 10, 25, 30, 28, 9, 27, 20,
  22, 28, 31, 27, 28, 13, 27, 8, 24, 10, 9, 9, 14, 15, 27, 8, 32, 22, 18, 22, 26, 14, 24, 15, 28,
]

test "the whole cases in a maximum are what count" with scenarios {
  products = [
    "limited,12,2,15,0.02,60,0.10,48",
    "part of a case more,12,2,15,0.02,60,0.10,59",
    "one case more,12,2,15,0.02,60,0.10,60",
    "never reached,12,2,15,0.02,60,0.10,4294967292",
    "no limit,12,2,15,0.02,60,0.10,",
  ]

  limited = "61,98,95.00,35,96.50,244.72,15,98.58,99.68,4,8.0,ok"
  unlimited = "50,183,95.00,35,95.69,123.50,15,91.87,49.76,23,46.0,missed the target in the check"
  with_files(with_maximum, products, a_monday, samples.days(uneven_demand, delay: 2), () => {
    expect csv_rows("p d") == [
      "limited,{limited}",
      "part of a case more,{limited}",
      "one case more,61,122,95.00,35,98.92,218.02,15,100.00,70.84,0,0.0,ok",
      "never reached,{unlimited}",
      "no limit,{unlimited}",
    ]
  })
}

test "the same policies are listed with a maximum, and the trace has the cut orders"
    with scenarios {
  days = samples.days(uneven_demand, delay: 2)
  with_files(with_maximum, ["tea,12,2,15,0.02,60,0.10,"], a_monday, days, () => {
    expect run_command("p d --policies unlimited").exit_code == 0
    write_file("p", "{with_maximum}\ntea,12,2,15,0.02,60,0.10,{each(48, 59)}\n")
    expect run_command("p d --policies all --trace t").exit_code == 0
    expect saved_cells("all", 1, 3) == saved_cells("unlimited", 1, 3)
    expect (read_file("all") else "").contains(",96.50,244.720000,yes\n")
    expect saved_cells("t", 4, 5).sorted().chunks_by(units => units).map(run => run[0])
      == ["0", "48"]
  })
}

test "a rush takes several cut orders to make good" with scenarios {
  var demands = List.filled(40, u32(5))
  (demands[9], demands[20], demands[33]) = (40, 35, 45)
  products = ["candles,5,1,1,0.05,20,0.5,10"]
  with_files(with_maximum, products, a_monday, samples.days(demands, delay: 1), () => {
    expect csv_rows("p d --service 85")
      == ["candles,31,37,85.00,28,92.68,53.25,12,85.00,27.00,15,37.5,ok"]
  })
}

test "a maximum with order days and delivery days" with scenarios {
  demands: [u32] = [
    15, 21, 6, 8, 20, 14, 19, 8, 14, 16, 13, 22, 15, 6, 8, 9, 18, 9, 15, 18, 8, 6, 6, 12, 12, 7, 21,
    18, 18, 19, 8, 12, 14, 16, 8, 15, 16, 6, 19, 9, 10, 13, 9, 6, 7, 20, 21, 11, 12, 20, 22, 12, 10,
    19, 18, 9,
  ]

  products = ["flour,12,2,12,0.02,,mon thu,fri,84", "sugar,12,2,12,0.02,,mon thu,fri,"]
  with_files("{with_days},max_order", products, a_monday, samples.days(demands, delay: 2), () => {
    expect csv_rows("p d") == [
      "flour,96,145,95.00,39,95.92,118.82,17,93.85,49.70,14,24.8,missed the target in the check",
      "sugar,62,135,95.00,39,95.92,100.38,17,62.28,23.66,86,151.8,missed the target in the check",
    ]
  })
}

test "a maximum with a minimum, and delays that vary" with scenarios {
  demands: [u32] = [
    6, 6, 3, 0, 4, 13, 12, 9, 4, 14, 0, 3, 2, 6, 13, 9, 10, 9, 1, 0, 2, 3, 7, 4, 0, 12, 9, 5, 13, 4,
    6, 1, 1, 1, 3, 9, 10, 3, 0, 9, 5, 5, 9, 7, 2,
  ]

  delays: [u16] = [
    6, 3, 6, 3, 3, 1, 3, 3, 3, 3, 3, 6, 6, 3, 6, 3, 3, 3, 3, 1, 3, 6, 1, 6, 6, 1, 3, 3, 3, 3, 6, 3,
    1, 3, 3, 3, 3, 1, 6, 6, 3, 3, 3, 3, 1,
  ]

  days = List.filled_by(demands.size, at => Day { demand: demands[at], delay: delays[at] })
  with_files("{header},min_order,max_order", ["soap,6,3,9,0.03,,18,36"], a_monday, days, () => {
    expect csv_rows("p d --choose-on 60")
      == ["soap,45,70,95.00,27,96.27,76.14,18,100.00,45.33,0,0.0,ok"]
  })
}

test "a maximum below the daily demand leaves no policy that meets the target" with scenarios {
  products = ["milk,6,0,2,0.1,0,,6", "cream,5,0,2,0.1,0,,10"]
  with_files(with_maximum, products, a_monday, ten_a_day(20, delay: 0), () => {
    expect run_command("p d").exit_code == 1
    expect csv_rows("p d") == [
      "milk,,,95.00,14,60.00,,6,,,,,no tested policy met the target",
      "cream,0,6,95.00,14,100.00,28.00,6,100.00,12.00,0,0.0,ok",
    ]
  })
}

test "a maximum is rounded down to whole cases, and then has to reach the minimum" with scenarios {
  products = ["rounded,12,2,5,0.02,,,59", "whole,12,2,5,0.02,,,48"]
  figures = "20,57,95.00,28,96.42,40.16,12,96.66,14.60,4,10.0,ok"
  with_files(with_maximum, products, a_monday, ten_a_day(40, delay: 2), () => {
    expect csv_rows("p d") == ["rounded,{figures}", "whole,{figures}"]
    write_file("p", "{header},min_order,max_order\ntea,12,2,5,0.02,,25,35\n")
    expect run_command("p d")
      == refusal("p: max_order: must be at least 36, which is min_order in whole cases, on line 2")
  })
}

test "a delay counts only on its own day, so the days between have to be filled in" with scenarios {
  (is_filled, settings) = each((false, "20,86"), (true, "87,163"))
  var demand = "date,product,units,delay_days\n"
  for day in 1..=730 {
    date = time.Date.parse(a_monday)?.plus_days(day - 1) else panic("the history is short")
    is_late = day % 28 == 0 or (is_filled and day > 28)
    demand.add("{date},tea,10,{if is_late { "9" } else { "" }}\n")
  }

  with_products(["tea,1,2,5,0.02,,,"], [], () => {
    write_file("d", demand)
    row = csv_rows("p d")[0]
    expect row.starts_with("tea,{settings},") and row.ends_with(",ok")
  })
}
