import sim

const header = "product,case_size,delay_days,order_cost,holding_cost"
const tea_and_jam = "{header}\ntea,6,2,10,0.05\njam,12,5,8.5,0.000685\n"

fn read_both(products: Str, demand: Str) -> List<Product> {
  Catalog.read(products, 95).with_demand(demand)
}

fn complaint(products: Str, demand: Str) -> Text {
  _ = read_both(products, demand) catch e {
    return match e {
      Mistake(mistake) => mistake.message
      csv.ParseError(error) => "{error}"
      csv.RecordError(error) => "{error}"
    }
  }

  "accepted"
}

test "rows come in any order, and a day can have its own delay" {
  [tea, jam] = read_both(
    tea_and_jam,
    "units,delay_days,product,date\n3,,tea,2024-03-01\n1,,tea,2024-02-28\n2,9,tea,2024-02-29\n",
  ) else panic("there are two products")

  expect tea.first_date == time.Date.of(2024, 2, 28)
  expect tea.days.map(day => (Int(day.demand), Int(day.delay))) == [(1, 2), (2, 9), (3, 2)]
  expect jam.days.is_empty()
  expect jam.terms == Terms {
    case_size: 12,
    opening_stock: none,
    costs: Costs { per_order: 8.5, per_unit_day: 0.000685, per_unit_short: 0 },
    target: 95,
  }
}

test "a spreadsheet's export, with the optional columns" {
  [tea] = read_both(
    "\u{feff}{header},shortage_cost,opening_stock,service_target\r\n\"tea, green\",6,2,1,1,3,0,99.5",
    "\u{feff}date,product,units\r\n2026-01-01,\"tea, green\",4\r\n",
  ) else panic("there's one product")

  expect tea.name == "tea, green" and tea.days == [Day { demand: 4, delay: 2 }]
  expect tea.terms.costs.per_unit_short == 3
  expect tea.terms.opening_stock == 0 and tea.terms.target == 99.5
}

fn product_complaint(rows: Str) -> Text { complaint("{header}\n{rows}", "date,product,units") }

test "mistakes in the products" {
  expect complaint("", "") == `there's no column "product"`
  expect complaint("{header},service", "") == `unknown column "service"`
  expect product_complaint("a,1,1,1,1\na,1,1,1,1") == `"a" is listed twice, on line 3`
  expect product_complaint(" ,1,1,1,1") == "the product has no name, on line 2"
  expect product_complaint("a,0,1,1,1") == "case_size: must be at least 1, on line 2"
  expect product_complaint("a,1,-1,1,1") == "delay_days: must be from 0 to 65535, on line 2"
  expect product_complaint("a,1,1,-1,1") == "order_cost: must be from 0 to 1000000000, on line 2"
  expect product_complaint("a,1,1,1,0.0000001")
    == "holding_cost: must be a number with at most 6 decimal places, on line 2"
  expect product_complaint("a,1,1,1")
    == "a row has a different number of cells than the header, on line 2"
  expect complaint("{header},service_target\na,1,1,1,1,101", "")
    == "service_target: must be from 0 to 100, on line 2"
}

fn demand_complaint(rows: Str) -> Text { complaint(tea_and_jam, "date,product,units\n{rows}") }

test "mistakes in the demand" {
  expect complaint(tea_and_jam, "date,product") == `there's no column "units"`
  expect demand_complaint("2026-01-01,oil,1") == `"oil" isn't in the products file, on line 2`
  expect demand_complaint("2026-01-01,tea,1\n2026-01-01,jam,1\n2026-01-01,tea,1")
    == `"tea" has two rows for 2026-01-01`
  expect demand_complaint("2026-01-03,jam,1\n2026-01-01,jam,1")
    == `"jam" skips from 2026-01-01 to 2026-01-03; write 0 for a day with no demand`
  expect demand_complaint("2026-02-29,tea,1")
    == "date: must be a date, such as 2026-01-02, on line 2"
  expect demand_complaint("2026-01-01,tea,-1") == "units: must be from 0 to 4294967295, on line 2"
  expect demand_complaint("2026-01-01,tea,1.5") == "units: must be a whole number, on line 2"
  expect demand_complaint("2026-01-01,tea,")
    == "units: is empty, but must be a whole number, on line 2"
  expect demand_complaint("2026-01-01,tea,4294967296")
    == "units: must be from 0 to 4294967295, on line 2"
}

fn outcome(demand: Str, piece_bytes: Size) -> Text {
  catalog = Catalog.read("{tea_and_jam}\"a\n\"\"b\"\"\",1,1,1,1\n", 95)
  products = catalog.with_demand(demand, piece_bytes) catch e { return "{e}" }
  "{products.map(product => (product.days, product.first_date?.day else 0))}"
}

const tricky_demand = "\u{feff}\nunits,product,date,delay_days\r\n1,tea,2026-01-02,\n\n"
  + "2,\"a\n\"\"b\"\"\",2026-01-01,7\r\n3,tea,2026-01-01,0\n4,jam,2026-01-05,"

test "the size of the pieces changes nothing" {
  expect not outcome(tricky_demand, 1 << 20).contains("line")
  expect outcome(tricky_demand, each(1..100)) == outcome(tricky_demand, 1 << 20)
}

test "a damaged file reads the same in pieces, or has the same mistake" (position: u8, size: u8) {
  var damaged = copy tricky_demand.bytes
  damaged[3 + position % (damaged.size - 3)] = sim.one_of("\",\r\n-0 x".bytes)
  text = damaged.utf8() else panic("one ASCII byte replaced another")
  expect outcome(text, 1 + size % 60) == outcome(text, 1 << 20)
}

test "the quick way to read a row agrees with the library's" {
  date = each("2024-02-29", "2026-02-29", "2026-1-1", "0000-01-01", "")
  units = each("0", "007", "+1", "-0", "1_0", "4294967295", "4294967296", " 1", "")
  delay = each("", "0", "65535", "65536", " ")
  var reader = csv.named_reader("date,product,units,delay_days\n{date},a,{units},{delay}", ',')
  expect reader.next()
  if Columns.of(reader.names).plain_cells(reader.row) is some(cells) {
    expect cells == decode_cells(reader)
  }
}

test "a sound file is read in pieces, with no need to start again" {
  demand = "date,product,units\n2026-01-01,jam,1\n2026-01-01,tea,2\n2026-01-02,jam,3"
  pieces = Catalog.read(tea_and_jam, 95).read_pieces(demand, 16)
  expect pieces.size >= 3
  expect pieces.flat_map(piece => piece.map(entry => Int(entry.dated.day.demand))) == [1, 2, 3]
}
