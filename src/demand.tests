import sim
import ./complaints { complaint }
import ./histories { Histories }
import ./slow_reader
import ./plan { Product, Terms }
import ./choice { Costs }
import ./shelf { Day }

const header = "product,case_size,delay_days,order_cost,holding_cost"
const tea_and_jam = "{header}\ntea,6,2,10,0.05\njam,12,5,8.5,0.000685\n"

fn unpacked(catalog: Catalog, pieces: List<Piece>, batch_days: Size = 20) -> List<Product> {
  all = Histories.of(catalog, pieces)
  all.batches(batch_days).flat_map(batch => all.products(batch))
}

fn read_both(products: Str, demand: Str) -> List<Product> {
  catalog = Catalog.read(products, 95)
  unpacked(catalog, read_text(catalog, demand))
}

test "rows come in any order, and a day can have its own delay" {
  [tea, jam] = read_both(
    tea_and_jam,
    "units,delay_days,product,date\n3,,tea,2024-03-01\n1,,tea,2024-02-28\n2,9,tea,2024-02-29\n",
  ) else panic("there are two products")

  expect tea.first_date == time.Date.of(2024, 2, 28)
  expect tea.days.map(day => (Int(day.demand), Int(day.delay))) == [(1, 2), (2, 9), (3, 2)]
  expect jam.days.is_empty()
  expect jam.terms == Terms {
    case_size: 12,
    opening_stock: none,
    costs: Costs { per_order: 8.5, per_unit_day: 0.000685, per_unit_short: 0 },
    target: 95,
  }
}

test "a spreadsheet's export, with the optional columns" {
  [tea] = read_both(
    "\u{feff}{header},shortage_cost,opening_stock,service_target\r\n\"tea, green\",6,2,1,1,3,0,99.5",
    "\u{feff}date,product,units\r\n2026-01-01,\"tea, green\",4\r\n",
  ) else panic("there's one product")

  expect tea.name == "tea, green" and tea.days == [Day { demand: 4, delay: 2 }]
  expect tea.terms.costs.per_unit_short == 3
  expect tea.terms.opening_stock == 0 and tea.terms.target == 99.5
}

fn demand_complaint(rows: Str) -> Text {
  complaint(() => read_both(tea_and_jam, "date,product,units\n{rows}"))
}

test "mistakes in the demand" {
  expect complaint(() => read_both(tea_and_jam, "date,product")) == `there's no column "units"`
  expect demand_complaint("2026-01-01,oil,1") == `"oil" isn't in the products file, on line 2`
  expect demand_complaint("2026-01-01,tea,1\n2026-01-01,jam,1\n2026-01-01,tea,1")
    == `"tea" has two rows for 2026-01-01`
  expect demand_complaint("2026-01-03,jam,1\n2026-01-01,jam,1")
    == `"jam" skips from 2026-01-01 to 2026-01-03; write 0 for a day with no demand`
  expect demand_complaint("2026-02-29,tea,1")
    == "date: must be a date, such as 2026-01-02, on line 2"
  expect demand_complaint("2026-01-01,tea,-1") == "units: must be from 0 to 4294967295, on line 2"
  expect demand_complaint("2026-01-01,tea,1.5") == "units: must be a whole number, on line 2"
  expect demand_complaint("2026-01-01,tea,")
    == "units: is empty, but must be a whole number, on line 2"
  expect demand_complaint("2026-01-01,tea,4294967296")
    == "units: must be from 0 to 4294967295, on line 2"
}

fn outcome(demand: Str, piece_bytes: Size) -> Text {
  catalog = Catalog.read("{tea_and_jam}\"a\n\"\"b\"\"\",1,1,1,1\n", 95)
  products = unpacked(catalog, read_text(catalog, demand, piece_bytes)) catch e { return "{e}" }
  "{products.map(product => (product.days, product.first_date?.day else 0))}"
}

const tricky_demand = "\u{feff}\nunits,product,date,delay_days\r\n1,tea,2026-01-02,\n\n"
  + "2,\"a\n\"\"b\"\"\",2026-01-01,7\r\n3,tea,2026-01-01,0\n4,jam,2026-01-05,"

test "the size of the pieces changes nothing" {
  expect not outcome(tricky_demand, 1 << 20).contains("line")
  expect outcome(tricky_demand, each(1..100)) == outcome(tricky_demand, 1 << 20)
}

test "a damaged file reads the same in pieces, or has the same mistake" (position: u8, size: u8) {
  var damaged = copy tricky_demand.bytes
  damaged[3 + position % (damaged.size - 3)] = sim.one_of("\",\r\n-0 x".bytes)
  text = damaged.utf8() else panic("one ASCII byte replaced another")
  expect outcome(text, 1 + size % 60) == outcome(text, 1 << 20)
}

test "the quick way to read a row agrees with the library's" {
  date = each("2024-02-29", "2026-02-29", "2026-1-1", "0000-01-01", "")
  units = each("0", "007", "+1", "-0", "1_0", "4294967295", "4294967296", " 1", "")
  delay = each("", "0", "65535", "65536", " ")
  var reader = csv.named_reader("date,product,units,delay_days\n{date},a,{units},{delay}", ',')
  expect reader.next()
  if usual_cells(Columns.of(reader.names), reader.row) is some(cells) {
    expect cells == decode_cells(reader)
  }
}

test "a sound file is read in pieces, with no need to start again" {
  demand = "date,product,units\n2026-01-01,jam,1\n2026-01-01,tea,2\n2026-01-02,jam,3"
  catalog = Catalog.read(tea_and_jam, 95)
  pieces = read_pieces(catalog, demand.bytes, 16)
  expect pieces.size >= 3
  expect unpacked(catalog, pieces).flat_map(product => product.days.map(day => Int(day.demand)))
    == [2, 1, 3]
}

// Returns a demand file for the products with these cells as their names. It's in date order, in
// product order or shuffled, and some products start late or end early.
fn any_demand(names: [Text], day_count: Int) -> Text {
  columns =
    sim.one_of([[0, 1, 2], [0, 1, 2], [1, 0, 2], [2, 0, 1]]).list() + sim.one_of([List<Int>(), [3]])
  scale = sim.one_of([3, 300, 100_000_000, 1 << 32])
  var rows = List<(Int, Int, List<Text>)>()
  for product, name in names {
    late = if Sim.below(8) == 0 { Sim.below(day_count + 1) } else { 0 }
    early = if Sim.below(8) == 0 { Sim.below(day_count + 1) } else { 0 }
    for day in late..day_count - early {
      date = time.Date.from_day_number(19_780 + day)
      delay = sim.one_of(["", "", "0", "{Sim.below(30)}", "65535"])
      rows.push((day, product, ["{date}", name, "{Sim.below(scale)}", delay]))
    }
  }

  match Sim.below(4) {
    0 => {}
    1 => for at in 1..rows.size { rows.swap(at, Sim.below(at + 1)) }
    else => rows.sort_by(row => row.0)
  }

  headings: List<Text> = ["date", "product", "units", "delay_days"]
  lines = ([headings] + rows.map(row => row.2)).map(row => columns.map(at => row[at]).join(","))
  ending = sim.one_of(["\n", "\r\n"])
  lines.join(ending) + sim.one_of(["", ending])
}

fn any_names(count: Int) -> List<Text> {
  List.filled_by(count, at => match Sim.below(12) {
    0 => "\"{at}, 2\"\" nails\""
    1 => "crème {"x".repeat(Sim.below(70))} {at}"
    else => "p{at}"
  })
}

fn catalog_of(names: [Text]) -> Catalog {
  Catalog.read("{header}\n{names.map(name => "{name},6,2,1,1\n").join("")}", 95)
}

fn any_piece_size() -> Size { sim.one_of([50, 700, 1 << 18]) }

fn expect_like_the_slow_reader(catalog: Catalog, demand: Str, piece_bytes: Size) {
  batch_days = sim.one_of([1, 20, 10_000])
  expected = products_or_mistake(() => slow_reader.products(catalog, demand))
  expect products_or_mistake(
    () => unpacked(catalog, read_text(catalog, demand, piece_bytes), batch_days)
  ) == expected

  // This way may give up, but only on a mistake, or a cell that has a line break in it.
  pieces = read_as_file(catalog, demand, piece_bytes) catch _ {
    expect expected.1 != "" or not demand.trim().contains("\n") or has_line_break_in_a_name(catalog)
    return
  }

  expect products_or_mistake(() => unpacked(catalog, pieces, batch_days)) == expected
}

fn products_or_mistake<E: Shown>(read: fn() -> List<Product> fails E) -> (List<Product>, Text) {
  products = read() catch e { return ([], "{e}") }
  (products, "")
}

fn has_line_break_in_a_name(catalog: Catalog) -> Bool {
  List.filled_by(catalog.size(), at => catalog.name(at).has('\n')).has(true)
}

fn read_as_file(catalog: Catalog, demand: Str, piece_bytes: Size) -> List<Piece> {
  read_file(catalog, demand.size, piece_bytes, (at, edit buffer) => {
    buffer.copy_from(demand.bytes[at..at + buffer.size])
    buffer.size
  })
}

test "a file can be cut anywhere, even in a quoted cell" {
  catalog = Catalog.read("{tea_and_jam}\"a\n\"\"b\"\"\",1,1,1,1\n", 95)
  demand =
    each(tricky_demand, "date,product,units\n2026-01-01,jam,1\n2026-01-01,tea,2\n2026-01-02,jam,3")
  expect_like_the_slow_reader(catalog, demand, each(1..100))
}

test "a file that has shrunk isn't taken for a shorter history" {
  demand = "date,product,units\n2026-01-01,jam,1\n"
  expect read_file(Catalog.read(tea_and_jam, 95), demand.size + 17, 8, (at, edit buffer) => {
    rest = demand.bytes[min(at, demand.size)..].first_items(buffer.size)
    buffer[..rest.size].copy_from(rest)
    rest.size
  }) fails NotInPieces {}
}

test "generated files read as they do by the slow reader" (size: u8) {
  names = any_names(1 + size % 80)
  expect_like_the_slow_reader(catalog_of(names), any_demand(names, 4), any_piece_size())
}

test "the scanner reads every usual row by itself" (size: u8) {
  names = any_names(1 + size % 20)
  (catalog, demand) = (catalog_of(names), any_demand(names, 3))
  format = Format.read(catalog, "{demand}\n".bytes)
  body = demand.bytes[min(format.header.size, demand.size)..]
  var rows = Rows.new()
  expect format.scanner.scan(catalog, body, edit rows) == body.size
}

// The second row is in the middle of a run, where rows are only compared with what's expected.
test "any one change to a row of a run has the slow reader's outcome" {
  names: List<Text> = ["a", "b", "c", "d", "e"]
  (heading, row, rest) = each(
    ("date,product,units\n", "2026-01-01,b,120\n", "2026-01-01,#,1\n"),
    ("product,date,units,delay_days\r\n", "b,2026-01-01,12,65535\r\n", "#,2026-01-01,1,\r\n"),
  )

  others = names.map(name => rest.replace("#", name))
  for at in 0..row.size {
    for byte in "\",\r\n+06:/c\u{10}".bytes {
      var changed = copy row.bytes
      changed[at] = byte
      demand = "{heading}{others[0]}{changed.utf8_lossy()}{others[2..].join("")}"
      expect_like_the_slow_reader(catalog_of(names), demand, piece_bytes: 1000)
    }
  }
}

test "a catalog of several aisles reads as it does by the slow reader" {
  names = any_names(1100)
  expect_like_the_slow_reader(catalog_of(names), any_demand(names, 2), any_piece_size())
}

test "generated files with a wrong byte have the slow reader's outcome" (size: u8) {
  names = any_names(1 + size % 12)
  var damaged = any_demand(names, 3).into_bytes()
  damaged[Sim.below(damaged.size)] = sim.one_of("\",\r\n-+0129 :/xp".bytes)
  text = damaged.utf8() else return
  expect_like_the_slow_reader(catalog_of(names), text, any_piece_size())
}
