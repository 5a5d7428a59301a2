// Reads the products file, and has what the demand file's reader shares with it.
import csv
import ./choice { Costs, Rate, Target }
import ./plan { Terms }
import ./shelf { CaseSize }

pub data Mistake { message: Text }

data ProductRow {
  product: Text,
  case_size: CaseSize,
  delay_days: u16,
  order_cost: Rate,
  holding_cost: Rate,
  shortage_cost: Rate?,
  opening_stock: u32?,
  service_target: Target?,
}

ProductRow is csv.Csv

pub data Listing { terms: Terms, usual_delay: u16 }

// The products by name, in the order of their file.
pub type Catalog { listings: Map<Text, Listing> }

// Returns a reader that's past the header. An unknown column is refused, since it may be an
// optional one that's misspelled.
pub fn open_table(text: Str, required: [Str], optional: [Str]) -> csv.Reader {
  reader = csv.named_reader(text, ',')
  for name in required {
    if not reader.names.has(name) { fail Mistake { message: "there's no column \"{name}\"" } }
  }

  for name in reader.names {
    if not required.has(name) and not optional.has(name) {
      fail Mistake { message: "unknown column \"{name}\"" }
    }
  }

  reader
}

pub fn mistake_at(line: Int, message: Str) -> Mistake {
  Mistake { message: "{message}, on line {line}" }
}

pub fn Catalog.read(text: Str, usual_target: Target) -> Catalog {
  required = ["product", "case_size", "delay_days", "order_cost", "holding_cost"]
  optional = ["shortage_cost", "opening_stock", "service_target"]
  var reader = open_table(text, required, optional), listings = Map<Text, Listing>()
  while reader.next() {
    row = reader.decode<ProductRow>(csv.RecordOptions { allow_missing: optional })
    if row.product.is_blank() { fail mistake_at(reader.line, "the product has no name") }
    if listings.has(row.product) {
      fail mistake_at(reader.line, "\"{row.product}\" is listed twice")
    }

    terms = Terms {
      case_size: row.case_size,
      opening_stock: row.opening_stock,
      costs: Costs {
        per_order: row.order_cost,
        per_unit_day: row.holding_cost,
        per_unit_short: row.shortage_cost else 0,
      },
      target: row.service_target else usual_target,
    }

    listings[row.product] = Listing { terms, usual_delay: row.delay_days }
  }

  Catalog { listings }
}

pub fn Catalog.size(self) -> Size { @listings.size }
pub fn Catalog.position(self, name: Str) -> Int? { @listings.position(name) }
pub fn Catalog.name(self, position: Int) -> Str { @listings.key_at(position) }
pub fn Catalog.listing(self, position: Int) -> Listing { @listings.value_at(position) }
