// The slow and obvious way to read the demand file, which the fast one has to agree with.
import csv
import time
import ./input { Catalog, Mistake, mistake_at, open_table }
import ./plan { Product, Terms }
import ./shelf { Day }

data Row { date: time.Date, product: Text, units: u32, delay_days: u16? }

Row is csv.Csv

data DatedDay { date: time.Date, day: Day }

pub fn products(catalog: Catalog, text: Str) -> List<Product> {
  var reader = open_table(text, ["date", "product", "units"], ["delay_days"])
  var histories = List.filled(catalog.size(), List<DatedDay>())
  while reader.next() {
    row = reader.decode<Row>(csv.RecordOptions { allow_missing: ["delay_days"] })
    at = catalog.position(row.product)
      else fail mistake_at(reader.line, "\"{row.product}\" isn't in the products file")
    day = Day { demand: row.units, delay: row.delay_days else catalog.listing(at).usual_delay }
    histories[at].push(DatedDay { date: row.date, day })
  }

  List.filled_by(catalog.size(), at => {
    in_order(catalog.name(at), catalog.listing(at).terms, histories[at])
  })
}

fn in_order(name: Str, terms: Terms, take rows: List<DatedDay>) -> Product {
  rows.sort_by(row => row.date)
  for at in 1..rows.size {
    (before, after) = (rows[at - 1].date, rows[at].date)
    gap = time.days_between(before, after)
    if gap == 0 {
      fail Mistake { message: "\"{name}\" has two rows for {after}" }
    }

    if gap > 1 {
      fail Mistake {
        message: "\"{name}\" skips from {before} to {after}; write 0 for a day with no demand",
      }
    }
  }

  Product { name, terms, first_date: rows.first()?.date, days: rows.map(row => row.day) }
}
