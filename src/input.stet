// Reads the planner's two CSV files.
import csv
import parallel
import time
import csv/split
import ./choice { Costs, Rate, Target }
import ./plan { Product, Terms }
import ./shelf { CaseSize, Day }

pub data Mistake { message: Text }

data ProductRow {
  product: Text,
  case_size: CaseSize,
  delay_days: u16,
  order_cost: Rate,
  holding_cost: Rate,
  shortage_cost: Rate?,
  opening_stock: u32?,
  service_target: Target?,
}

ProductRow is csv.Csv

data DemandRow { date: time.Date, product: Text, units: u32, delay_days: u16? }

DemandRow is csv.Csv

data Listing { terms: Terms, usual_delay: u16 }

// The products by name, in the order of their file.
pub type Catalog { listings: Map<Text, Listing> }

// Returns a reader that's past the header. An unknown column is refused, since it may be an
// optional one that's misspelled.
fn open_table(text: Str, required: [Str], optional: [Str]) -> csv.Reader {
  reader = csv.named_reader(text, ',')
  for name in required {
    if not reader.names.has(name) { fail Mistake { message: "there's no column \"{name}\"" } }
  }

  for name in reader.names {
    if not required.has(name) and not optional.has(name) {
      fail Mistake { message: "unknown column \"{name}\"" }
    }
  }

  reader
}

fn mistake_at(line: Int, message: Str) -> Mistake {
  Mistake { message: "{message}, on line {line}" }
}

pub fn Catalog.read(text: Str, usual_target: Target) -> Catalog {
  required = ["product", "case_size", "delay_days", "order_cost", "holding_cost"]
  optional = ["shortage_cost", "opening_stock", "service_target"]
  var reader = open_table(text, required, optional), listings = Map<Text, Listing>()
  while reader.next() {
    row = reader.decode<ProductRow>(csv.RecordOptions { allow_missing: optional })
    if row.product.is_blank() { fail mistake_at(reader.line, "the product has no name") }
    if listings.has(row.product) {
      fail mistake_at(reader.line, "\"{row.product}\" is listed twice")
    }

    terms = Terms {
      case_size: row.case_size,
      opening_stock: row.opening_stock,
      costs: Costs {
        per_order: row.order_cost,
        per_unit_day: row.holding_cost,
        per_unit_short: row.shortage_cost else 0,
      },
      target: row.service_target else usual_target,
    }

    listings[row.product] = Listing { terms, usual_delay: row.delay_days }
  }

  Catalog { listings }
}

data DatedDay { date: time.Date, day: Day }

// `product` is a position in the catalog.
data DemandEntry { product: u32, dated: DatedDay }

const demand_required: [Str] = ["date", "product", "units"]
const demand_optional: [Str] = ["delay_days"]

// Returns each product with its history. The rows may come in any order. They're read on all cores,
// in pieces of about `piece_bytes`.
pub fn Catalog.with_demand(self, text: Str, piece_bytes: Size = 1 << 18) -> List<Product> {
  require piece_bytes > 0

  // A piece doesn't know its line numbers, so after a mistake, the whole text is read as one.
  pieces = @read_pieces(text, piece_bytes) catch _ { [@read_demand(text)] }

  var histories = List.filled(@listings.size, List<DatedDay>())
  for piece in take pieces {
    for entry in piece { histories[entry.product].push(entry.dated) }
  }

  parallel.filled_by(@listings.size, at => {
    in_order(@listings.key_at(at), @listings.value_at(at).terms, histories[at])
  })
}

fn Catalog.read_pieces(self, text: Str, piece_bytes: Size) -> List<List<DemandEntry>> {
  require piece_bytes > 0

  header = open_table(text, demand_required, demand_optional).names.join(",")
  var bounds: List<Size> = [0]
  bounds.append(split.split_offsets(text.bytes, piece_bytes))
  bounds.push(text.size)
  parallel.filled_by(bounds.size - 1, at => {
    piece = text.slice(bounds[at], bounds[at + 1]) else panic("pieces end at line breaks")
    if at == 0 { @read_demand(piece) } else { @read_demand("{header}\n{piece}") }
  })
}

fn Catalog.read_demand(self, text: Str) -> List<DemandEntry> {
  var reader = open_table(text, demand_required, demand_optional)
  columns = Columns.of(reader.names)
  var entries = List<DemandEntry>()
  while reader.next() {
    name = reader.row[columns.product]
    (date, units, delay) = columns.plain_cells(reader.row) else decode_cells(reader)
    product = @listings.position(name)
      else fail mistake_at(reader.line, "\"{name}\" isn't in the products file")
    day = Day { demand: units, delay: delay else @listings.value_at(product).usual_delay }
    entries.push(DemandEntry { product: u32(product), dated: DatedDay { date, day } })
  }

  entries
}

// Where each of the demand file's columns is.
data Columns { date: Int, product: Int, units: Int, delay: Int? }

fn Columns.of(names: [Text]) -> Columns {
  Columns {
    date: names.find("date") else panic("open_table requires it"),
    product: names.find("product") else panic("open_table requires it"),
    units: names.find("units") else panic("open_table requires it"),
    delay: names.find("delay_days"),
  }
}

// Reads a row that's written in the usual way, several times faster than `decode_cells` does.
fn Columns.plain_cells(self, row: [Text]) -> (time.Date, u32, u16?)? {
  date = try time.Date.parse(row[@date])
  units = try u32.of(try row[@units].parse_digits(10))
  var delay: u16? = none
  if @delay is some(column) and not row[column].is_empty() {
    delay = try u16.of(try row[column].parse_digits(10))
  }

  (date, units, delay)
}

// Reads any other row, or says what's wrong with it.
fn decode_cells(reader: csv.Reader) -> (time.Date, u32, u16?) {
  row = reader.decode<DemandRow>(csv.RecordOptions { allow_missing: demand_optional })
  (row.date, row.units, row.delay_days)
}

fn in_order(name: Str, terms: Terms, take rows: List<DatedDay>) -> Product {
  rows.sort_by(row => row.date)
  for at in 1..rows.size {
    (before, after) = (rows[at - 1].date, rows[at].date)
    gap = time.days_between(before, after)
    if gap == 0 {
      fail Mistake { message: "\"{name}\" has two rows for {after}" }
    }

    if gap > 1 {
      fail Mistake {
        message: "\"{name}\" skips from {before} to {after}; write 0 for a day with no demand",
      }
    }
  }

  Product { name, terms, first_date: rows.first()?.date, days: rows.map(row => row.day) }
}
