// Reads the products file, and has what the demand file's reader shares with it.
import csv
import parallel
import csv/split
import ./choice { Costs, Rate }
import ./plan { Terms, smallest_order }
import ./shelf { CaseSize, MaxOrder }
import ./target { Target }
import ./week { Weekdays, every_day }

pub data Mistake { message: Text }

data ProductRow {
  product: Text,
  case_size: CaseSize,
  delay_days: u16,
  order_cost: Rate,
  holding_cost: Rate,
  shortage_cost: Rate?,
  opening_stock: u32?,
  service_target: Target?,
  order_days: Text?,
  delivery_days: Text?,
  min_order: u32?,
  max_order: MaxOrder?,
}

ProductRow is csv.Csv

pub data Listing { terms: Terms, usual_delay: u16 }

// The products by name, in the order of their file.
pub type Catalog { listings: Map<Text, Listing> }

// Returns a reader that's past the header. An unknown column is refused, since it may be an
// optional one that's misspelled.
pub fn open_table(text: Str, needed: [Str], allowed: [Str]) -> csv.Reader {
  reader = csv.named_reader(text, ',')
  for name in needed {
    if not reader.names.has(name) { fail Mistake { message: "there's no column \"{name}\"" } }
  }

  for name in reader.names {
    if not needed.has(name) and not allowed.has(name) {
      fail Mistake { message: "unknown column \"{name}\"" }
    }
  }

  reader
}

pub fn mistake_at(line: Int, message: Str) -> Mistake {
  Mistake { message: "{message}, on line {line}" }
}

const required: [Str] = ["product", "case_size", "delay_days", "order_cost", "holding_cost"]

const optional: [Str] = [
  "shortage_cost", "opening_stock", "service_target", "order_days", "delivery_days", "min_order",
  "max_order",
]

// Reads the rows on all cores, in pieces of about `piece_bytes`.
pub fn Catalog.read(text: Str, usual_target: Target, piece_bytes: Size = 1 << 15) -> Catalog {
  require piece_bytes > 0

  // A piece doesn't know its line numbers, so after a mistake, the whole text is read as one.
  Catalog.read_pieces(text, usual_target, piece_bytes) catch _ {
    Catalog.read_whole(text, usual_target)
  }
}

fn Catalog.read_whole(text: Str, usual_target: Target) -> Catalog {
  var catalog = Catalog { listings: Map() }
  each_row(text, usual_target, (take row) => catalog.add(row))
  catalog
}

fn Catalog.read_pieces(text: Str, usual_target: Target, piece_bytes: Size) -> Catalog {
  require piece_bytes > 0

  header = open_table(text, required, optional).names.join(",")
  var bounds: List<Size> = [0]
  bounds.append(split.split_offsets(text.bytes, piece_bytes))
  bounds.push(text.size)
  pieces = parallel.filled_by(bounds.size - 1, at => {
    piece = text.slice(bounds[at], bounds[at + 1]) else panic("pieces end at line breaks")
    var rows = List<Named>()
    each_row(
      if at == 0 { piece } else { "{header}\n{piece}" },
      usual_target,
      (take row) => rows.push(row),
    )
    rows
  })

  var catalog = Catalog { listings: Map() }
  catalog.listings.reserve(pieces.sum(rows => rows.size))
  for rows in take pieces {
    for row in take rows { catalog.add(row) }
  }

  catalog
}

data Named { name: Text, listing: Listing, line: Int }

fn Catalog.add(edit self, take row: Named) {
  if @listings.has(row.name) { fail mistake_at(row.line, "\"{row.name}\" is listed twice") }
  @listings.put(take row.name, row.listing)
}

fn each_row<E>(text: Str, usual_target: Target, add: fn(take Named) fails E) {
  var reader = open_table(text, required, optional)
  options = csv.RecordOptions { allow_missing: optional }
  while reader.next() {
    row = reader.decode<ProductRow>(options) catch e { fail target.advise_on_cell(e, reader) }
    if row.product.is_blank() { fail mistake_at(reader.line, "the product has no name") }
    min_order = row.min_order else 0
    terms = Terms {
      case_size: row.case_size,
      opening_stock: row.opening_stock,
      costs: Costs {
        per_order: row.order_cost,
        per_unit_day: row.holding_cost,
        per_unit_short: row.shortage_cost else 0,
      },
      target: row.service_target else usual_target,
      order_days: read_weekdays(row.order_days, "order_days", reader.line),
      delivery_days: read_weekdays(row.delivery_days, "delivery_days", reader.line),
      min_order,
      max_order: checked_maximum(row.max_order, row.case_size, min_order, reader.line),
    }

    listing = Listing { terms, usual_delay: row.delay_days }
    add(Named { name: take row.product, listing, line: reader.line })
  }
}

fn read_weekdays(cell: Text?, column: Str, line: Int) -> Weekdays {
  text = cell else return every_day
  Weekdays.parse(text) catch problem { fail mistake_at(line, "{column}: {problem.message}") }
}

// Refuses a maximum that leaves no order that's whole cases and reaches the minimum.
fn checked_maximum(cell: MaxOrder?, case_size: CaseSize, min_order: u32, line: Int) -> MaxOrder? {
  most = try cell
  least = smallest_order(case_size, min_order)
  if most < least {
    reason = if least == case_size { "one case" } else { "min_order in whole cases" }
    fail mistake_at(line, "max_order: must be at least {least}, which is {reason}")
  }

  most
}

pub fn Catalog.size(self) -> Size { @listings.size }
pub fn Catalog.position(self, name: Str) -> Int? { @listings.position(name) }
pub fn Catalog.name(self, position: Int) -> Str { @listings.key_at(position) }
pub fn Catalog.listing(self, position: Int) -> Listing { @listings.value_at(position) }
