// Reads the planner's two CSV files.
import csv
import time
import ./choice { Costs, Rate, Target }
import ./plan { Product, Terms }
import ./shelf { CaseSize, Day }

pub data Mistake { message: Text }

data ProductRow {
  product: Text,
  case_size: CaseSize,
  delay_days: u16,
  order_cost: Rate,
  holding_cost: Rate,
  shortage_cost: Rate?,
  opening_stock: u32?,
  service_target: Target?,
}

ProductRow is csv.Csv

data DemandRow { date: time.Date, product: Text, units: u32, delay_days: u16? }

DemandRow is csv.Csv

data Listing { terms: Terms, usual_delay: u16 }

// The products by name, in the order of their file.
pub type Catalog { listings: Map<Text, Listing> }

// Returns a reader that's past the header. An unknown column is refused, since it may be an
// optional one that's misspelled.
fn open_table(text: Str, required: [Str], optional: [Str]) -> csv.Reader {
  reader = csv.named_reader(text, ',')
  for name in required {
    if not reader.names.has(name) { fail Mistake { message: "there's no column \"{name}\"" } }
  }

  for name in reader.names {
    if not required.has(name) and not optional.has(name) {
      fail Mistake { message: "unknown column \"{name}\"" }
    }
  }

  reader
}

fn mistake_at(line: Int, message: Str) -> Mistake {
  Mistake { message: "{message}, on line {line}" }
}

pub fn Catalog.read(text: Str, usual_target: Target) -> Catalog {
  required = ["product", "case_size", "delay_days", "order_cost", "holding_cost"]
  optional = ["shortage_cost", "opening_stock", "service_target"]
  var reader = open_table(text, required, optional), listings = Map<Text, Listing>()
  while reader.next() {
    row = reader.decode<ProductRow>(csv.RecordOptions { allow_missing: optional })
    if row.product.is_blank() { fail mistake_at(reader.line, "the product has no name") }
    if listings.has(row.product) {
      fail mistake_at(reader.line, "\"{row.product}\" is listed twice")
    }

    terms = Terms {
      case_size: row.case_size,
      opening_stock: row.opening_stock,
      costs: Costs {
        per_order: row.order_cost,
        per_unit_day: row.holding_cost,
        per_unit_short: row.shortage_cost else 0,
      },
      target: row.service_target else usual_target,
    }

    listings[row.product] = Listing { terms, usual_delay: row.delay_days }
  }

  Catalog { listings }
}

data DatedDay { date: time.Date, day: Day }

// Returns each product with its history. The rows may come in any order.
pub fn Catalog.with_demand(self, text: Str) -> List<Product> {
  optional = ["delay_days"]
  var reader = open_table(text, ["date", "product", "units"], optional)
  var histories = Map<Text, List<DatedDay>>()
  while reader.next() {
    row = reader.decode<DemandRow>(csv.RecordOptions { allow_missing: optional })
    listing = @listings.get(row.product)
      else fail mistake_at(reader.line, "\"{row.product}\" isn't in the products file")
    day = Day { demand: row.units, delay: row.delay_days else listing.usual_delay }
    histories.get_or_insert(row.product, []).push(DatedDay { date: row.date, day })
  }

  @listings.map((name, listing) => in_order(name, listing.terms, histories.get(name) else []))
}

fn in_order(name: Str, terms: Terms, take rows: List<DatedDay>) -> Product {
  rows.sort_by(row => row.date)
  for at in 1..rows.size {
    (before, after) = (rows[at - 1].date, rows[at].date)
    gap = time.days_between(before, after)
    if gap == 0 {
      fail Mistake { message: "\"{name}\" has two rows for {after}" }
    }

    if gap > 1 {
      fail Mistake {
        message: "\"{name}\" skips from {before} to {after}; write 0 for a day with no demand",
      }
    }
  }

  Product { name, terms, first_date: rows.first()?.date, days: rows.map(row => row.day) }
}
