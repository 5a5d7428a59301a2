// reorder PRODUCTS DEMAND
//
// The command line and the files. No other module uses a port.
import cli
import csv
import file_changes
import io
import parallel
import system
import ./demand
import ./details
import ./histories { Batch, Histories, Piece }
import ./input { Catalog, Mistake }
import ./plan { Share }
import ./report { Report }
import ./stock_trace
import ./target { Target }

// Replays each product's demand under 512 restocking policies, and recommends the cheapest one that
// meets the service target.
data Options {
  products: cli.File,     // CSV of product, case_size, delay_days, order_cost and holding_cost
  demand: cli.File,       // CSV of date, product and units
  service: Target = 95,   // percent of demand to supply, for a product with no service_target
  choose_on: Share = 70,  // percent of each history that chooses; the rest checks
  as_csv: Bool,           // print the report as CSV
  trace: cli.File?,       // save each recommendation's daily stock as CSV
  policies: cli.File?,    // save how every tested policy did as CSV
}

Options is cli.Cli {
  products as "PRODUCTS",
  demand as "DEMAND",
  service as "--service PERCENT",
  choose_on as "--choose-on PERCENT",
  as_csv as "--csv"
}

type Failure = bad_input(Text) | lost_output(Text)

// Reads a file and parses it. Any failure names the file.
fn load<T: Owned>(
  file: cli.File,
  parse: fn(Str) -> T fails Mistake | csv.ParseError | csv.RecordError,
) -> T {
  text = io.read_text(file.path()) catch e { fail Failure.bad_input(e.unquoted()) }
  parse(text) catch e {
    reason = match e {
      Mistake(mistake) => mistake.message
      csv.ParseError(error) => "{error}"
      csv.RecordError(error) => "{error}"
    }

    fail Failure.bad_input("{file.path()}: {reason}")
  }
}

fn read_histories(options: Options) -> Histories {
  catalog = load(options.products, text => Catalog.read(text, options.service))
  pieces = read_in_pieces(options.demand, catalog)
    else load(options.demand, text => demand.read_text(catalog, text))
  Histories.of(catalog, pieces) catch mistake {
    fail Failure.bad_input("{options.demand.path()}: {mistake.message}")
  }
}

// Returns none for a pipe, which can only be read once, and after any trouble. Reading the whole
// file then gets past the trouble, or says what it is.
fn read_in_pieces(file: cli.File, catalog: Catalog) -> List<Piece>? {
  {
    stat = try io.stat(file.path())
    if stat.kind is not :file { return none }
    opened = io.open(file.path())
    opened.fail_if_changed(() => {
      demand.read_file(
        catalog,
        opened.size(),
        read_at: (at, edit buffer) => opened.read_at(at, edit buffer),
      )
    })
  } catch _ {
    none
  }
}

fn refuse_overwriting(output: cli.File?, others: [cli.File?]) {
  file = output else return
  for other in others {
    kept = other else continue
    if is_same_file(file.path(), kept.path()) {
      fail Failure.bad_input("{file.path()} would overwrite {kept.path()}")
    }
  }
}

// If the report is printed to a file that a save has replaced, nobody can read it.
fn refuse_overwriting_report(output: cli.File?) {
  file = output else return

  // /dev/stdout, or a link to its file, is printed to and isn't replaced.
  if is_plain_file(file) and is_same_file(file.path(), "/dev/stdout") {
    fail Failure.bad_input("{file.path()} would overwrite the report")
  }
}

fn is_same_file(one: Path, other: Path) -> Bool {
  io.is_same_file(one, other) catch e { fail Failure.bad_input(e.unquoted()) }
}

// A batch of products with this many days between them fits in a core's cache.
const days_per_batch = 48_000

// A batch's rows are held until it's their turn to be saved, so these batches are smaller.
const days_per_saved_batch = 11_000

// Enough to keep every core busy, without holding a whole file in memory.
const batches_at_once = 16

// Saves the rows that `work` returns for each batch, and returns the rest of its results.
fn save_rows<T: Owned>(
  file: cli.File,
  header: Str,
  batches: [Batch],
  work: pure fn(Batch) -> (List<u8>, T),
) -> List<T> {
  var results = List<T>()
  {
    if is_plain_file(file) {
      // This core writes one round's rows while the others work on the next. A fold would be
      // simpler, but then the disk isn't started until the final sync.
      file_changes.save_by_writer(file.path(), f: (edit out) => {
        out.add(header)
        var done = List<(List<u8>, T)>()
        for round in batches.chunks(batches_at_once).list() + [[]] {
          (_, next) = parallel.both_complete(
            () => for (rows, _) in done { out.add(rows) },
            () => parallel.map(round, work),
          )

          for (_, result) in take replace(edit done, next) { results.push(result) }
        }
      })
    } else {
      io.save_or_print(file.path(), add => {
        add(header)
        for some_batches in batches.chunks(batches_at_once) {
          for (rows, result) in take parallel.map(some_batches, work) {
            add(rows)
            results.push(result)
          }
        }
      })
    }
  } catch e {
    fail Failure.lost_output(e.unquoted())
  }

  results
}

// Returns whether the name is free or a regular file's, and not that of a link, a pipe or a device.
// If that can't be told, the save will say why.
fn is_plain_file(file: cli.File) -> Bool {
  // A name such as /dev/stdout is special even on a system that has no such file.
  name = file.path().display()
  if name.starts_with("/dev/") and not name.starts_with("/dev/shm/") { return false }
  stat = io.stat_no_follow(file.path()) catch _ { return false }
  (stat?.kind else :file) is :file
}

// Returns whether every product got a recommendation.
fn run(options: Options) -> Bool {
  refuse_overwriting(options.trace, [options.products, options.demand])
  refuse_overwriting(options.policies, [options.products, options.demand, options.trace])
  refuse_overwriting_report(options.trace)
  refuse_overwriting_report(options.policies)

  all = read_histories(options)
  (share, as_csv) = (options.choose_on, options.as_csv)
  reports = if options.trace is some(file) {
    save_rows(file, stock_trace.header, all.batches(days_per_saved_batch), batch => {
      products = all.products(batch)
      outcomes = products.map(product => product.plan(share))
      (stock_trace.rows(products, share, outcomes), Report.of(products, share, outcomes, as_csv))
    })
  } else {
    parallel.map(all.batches(days_per_batch), batch => {
      products = all.products(batch)
      Report.of(products, share, products.map(product => product.plan(share)), as_csv)
    })
  }

  if options.policies is some(file) {
    // If the trace is a new file, only now can it be recognized under another name.
    refuse_overwriting(file, [options.trace])
    _ = save_rows(file, details.policies_header, all.batches(days_per_saved_batch), batch => {
      (
        all.products(batch)
          .map(product => details.policy_rows(product, share))
          .join("")
          .into_bytes(),
        (),
      )
    })
  }

  is_complete = reports.all(section => section.is_complete)
  io.with_stdout(add => report.write(reports, as_csv, add)) catch e {
    fail Failure.lost_output(e.unquoted())
  }

  is_complete
}

fn report_error(exit_code: u8, message: Str) -> u8 {
  io.report(exit_code, "reorder: {system.unquoted_line(message)}")
}

fn main() -> u8 {
  options = cli.read<Options>("reorder") catch e {
    return cli.report(target.advise_on_option(e, Env.args()))
  }

  is_complete = run(options) catch failure {
    return match failure {
      :bad_input(message) => report_error(2, message)
      :lost_output(message) => report_error(3, message)
    }
  }

  if is_complete { 0 } else { 1 }
}
