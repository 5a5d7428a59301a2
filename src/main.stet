// reorder PRODUCTS DEMAND
//
// The command line and the files. No other module uses a port.
import cli
import csv
import io
import parallel
import system
import ./choice { Target }
import ./details
import ./input { Catalog, Mistake }
import ./plan { Product, Share }
import ./report

// Replays each product's demand under 512 restocking policies, and recommends the cheapest one that
// meets the service target.
data Options {
  products: cli.File,     // CSV of product, case_size, delay_days, order_cost and holding_cost
  demand: cli.File,       // CSV of date, product and units
  service: Target = 95,   // percent of demand to supply, for a product with no service_target
  choose_on: Share = 70,  // percent of each history that chooses; the rest checks
  as_csv: Bool,           // print the report as CSV
  trace: cli.File?,       // save each recommendation's daily stock as CSV
  policies: cli.File?,    // save how every tested policy did as CSV
}

Options is cli.Cli {
  products as "PRODUCTS",
  demand as "DEMAND",
  service as "--service PERCENT",
  choose_on as "--choose-on PERCENT",
  as_csv as "--csv"
}

type Failure = bad_input(Text) | lost_output(Text)

// Reads a file and parses it. Any failure names the file.
fn load<T: Owned>(
  file: cli.File,
  parse: fn(Str) -> T fails Mistake | csv.ParseError | csv.RecordError,
) -> T {
  text = io.read_text(file.path()) catch e { fail Failure.bad_input(e.unquoted()) }
  parse(text) catch e {
    reason = match e {
      Mistake(mistake) => mistake.message
      csv.ParseError(error) => "{error}"
      csv.RecordError(error) => "{error}"
    }

    fail Failure.bad_input("{file.path()}: {reason}")
  }
}

fn read_products(options: Options) -> List<Product> {
  catalog = load(options.products, text => Catalog.read(text, options.service))
  load(options.demand, text => catalog.with_demand(text))
}

fn refuse_overwriting(output: cli.File?, others: [cli.File?]) {
  file = output else return
  for other in others {
    kept = other else continue
    is_same = io.is_same_file(file.path(), kept.path()) catch e {
      fail Failure.bad_input(e.unquoted())
    }

    if is_same {
      fail Failure.bad_input("{file.path()} would overwrite {kept.path()}")
    }
  }
}

// Enough to keep every core busy, without holding a whole file in memory.
const products_per_batch = 256

fn save_rows(output: cli.File?, header: Str, product_count: Size, rows_of: pure fn(Int) -> Text) {
  file = output else return
  io.save_or_print(file.path(), add => {
    add(header)
    for first in 0..product_count by products_per_batch {
      batch_size = min(products_per_batch, product_count - first)
      for rows in parallel.filled_by(batch_size, at => rows_of(first + at)) { add(rows) }
    }
  }) catch e {
    fail Failure.lost_output(e.unquoted())
  }
}

// Returns whether every product got a recommendation.
fn run(options: Options) -> Bool {
  refuse_overwriting(options.trace, [options.products, options.demand])
  refuse_overwriting(options.policies, [options.products, options.demand, options.trace])

  products = read_products(options)
  share = options.choose_on
  outcomes = parallel.map(products, product => product.plan(share))

  save_rows(options.trace, details.trace_header, products.size, at => {
    details.trace_rows(products[at], share, outcomes[at])
  })

  // If the trace is a new file, only now can it be recognized under another name.
  refuse_overwriting(options.policies, [options.trace])
  save_rows(options.policies, details.policies_header, products.size, at => {
    details.policy_rows(products[at], share)
  })

  rows = List.filled_by(products.size, at => report.row(products[at], share, outcomes[at]))
  text = if options.as_csv { report.as_csv(rows) } else { report.as_table(rows) }
  io.with_stdout(add => add(text)) catch e { fail Failure.lost_output(e.unquoted()) }

  outcomes.all(outcome => outcome is :recommended(_))
}

fn report_error(exit_code: u8, message: Str) -> u8 {
  io.report(exit_code, "reorder: {system.unquoted_line(message)}")
}

fn main() -> u8 {
  options = cli.read<Options>("reorder") catch e { return cli.report(e) }
  is_complete = run(options) catch failure {
    return match failure {
      :bad_input(message) => report_error(2, message)
      :lost_output(message) => report_error(3, message)
    }
  }

  if is_complete { 0 } else { 1 }
}
