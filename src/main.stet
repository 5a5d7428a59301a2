// reorder PRODUCTS DEMAND
//
// The command line and the files. No other module uses a port.
import cli
import csv
import file_changes
import io
import parallel
import system
import ./demand
import ./policies_file
import ./histories { Batch, Histories, Piece }
import ./input { Catalog, Mistake }
import ./plan { Share }
import ./report { Report }
import ./stock_trace
import ./target { Target }

// Replays each product's demand under 512 restocking policies, and recommends the cheapest one that
// meets the service target.
data Options {
  products: cli.File,     // CSV of product, case_size, delay_days, order_cost and holding_cost
  demand: cli.File,       // CSV of date, product and units
  service: Target = 95,   // percent of demand to supply, for a product with no service_target
  choose_on: Share = 70,  // percent of each history that chooses; the rest checks
  as_csv: Bool,           // print the report as CSV
  trace: cli.File?,       // save each recommendation's daily stock as CSV
  policies: cli.File?,    // save how every tested policy did as CSV
}

Options is cli.Cli {
  products as "PRODUCTS",
  demand as "DEMAND",
  service as "--service PERCENT",
  choose_on as "--choose-on PERCENT",
  as_csv as "--csv"
}

type Failure = bad_input(Text) | lost_output(Text)

// Reads a file and parses it. Any failure names the file.
fn load<T: Owned>(
  file: cli.File,
  parse: fn(Str) -> T fails Mistake | csv.ParseError | csv.RecordError,
) -> T {
  text = io.read_text(file.path()) catch e { fail Failure.bad_input(e.unquoted()) }
  parse(text) catch e {
    reason = match e {
      Mistake(mistake) => mistake.message
      csv.ParseError(error) => "{error}"
      csv.RecordError(error) => "{error}"
    }

    fail Failure.bad_input("{file.path()}: {reason}")
  }
}

fn read_histories(options: Options) -> Histories {
  catalog = load(options.products, text => Catalog.read(text, options.service))
  pieces = read_in_pieces(options.demand, catalog)
    else load(options.demand, text => demand.read_text(catalog, text))
  Histories.of(catalog, pieces) catch mistake {
    fail Failure.bad_input("{options.demand.path()}: {mistake.message}")
  }
}

// Returns none for a pipe, which can only be read once, and after any trouble. Reading the whole
// file then gets past the trouble, or says what it is.
fn read_in_pieces(file: cli.File, catalog: Catalog) -> List<Piece>? {
  {
    stat = try io.stat(file.path())
    if stat.kind is not :file { return none }
    opened = io.open(file.path())
    opened.fail_if_changed(() => {
      demand.read_file(
        catalog,
        opened.size(),
        read_at: (at, edit buffer) => opened.read_at(at, edit buffer),
      )
    })
  } catch _ {
    none
  }
}

// No output may replace an input, the other output or the report.
fn guard_files(options: Options) {
  refuse_overwriting(options.trace, [options.products, options.demand])
  refuse_overwriting(options.policies, [options.products, options.demand, options.trace])
  refuse_overwriting_report(options.trace)
  refuse_overwriting_report(options.policies)
}

fn refuse_overwriting(output: cli.File?, others: [cli.File?]) {
  file = output else return
  for other in others {
    kept = other else continue
    if is_same_file(file.path(), kept.path()) {
      fail Failure.bad_input("{file.path()} would overwrite {kept.path()}")
    }
  }
}

// If the report is printed to a file that a save has replaced, nobody can read it.
fn refuse_overwriting_report(output: cli.File?) {
  file = output else return

  // /dev/stdout, or a link to its file, is printed to and isn't replaced.
  if is_plain_file(file) and is_same_file(file.path(), "/dev/stdout") {
    fail Failure.bad_input("{file.path()} would overwrite the report")
  }
}

fn is_same_file(one: Path, other: Path) -> Bool {
  io.is_same_file(one, other) catch e { fail Failure.bad_input(e.unquoted()) }
}

// A batch of products with this many days between them fits in a core's cache.
const days_per_batch = 48_000

// A batch's rows are held until it's their turn to be saved, so these batches are smaller.
const days_per_saved_batch = 11_000

// A round is the batches that are worked on at once. This is enough to keep every core busy,
// without holding a whole file in memory.
const batches_per_round = 16

// Saves `header`, and then each batch's rows. `work` runs on all cores. `into_rows` runs on this
// one, in the batches' order, so it may keep a part of each result.
fn save_rows<T: Owned>(
  file: cli.File,
  header: Str,
  batches: [Batch],
  work: pure fn(Batch) -> T,
  into_rows: fn(take T) -> List<u8>,
) {
  {
    if is_plain_file(file) {
      save_while_working(file.path(), header, batches, work, into_rows)
    } else {
      write_between_rounds(file.path(), header, batches, work, into_rows)
    }
  } catch e {
    fail Failure.lost_output(e.unquoted())
  }
}

// This core writes one round's rows while the others work on the next. A fold would be simpler, but
// then the disk isn't started until the final sync.
fn save_while_working<T: Owned>(
  path: Path,
  header: Str,
  batches: [Batch],
  work: pure fn(Batch) -> T,
  into_rows: fn(take T) -> List<u8>,
) {
  file_changes.save_by_writer(path, f: (edit out) => {
    out.add(header)
    var unwritten = List<List<u8>>()
    for round in batches.chunks(batches_per_round) {
      (_, results) = parallel.both_complete(
        () => for rows in unwritten { out.add(rows) },
        () => parallel.map(round, work),
      )

      unwritten.clear()
      for result in take results { unwritten.push(into_rows(result)) }
    }

    for rows in unwritten { out.add(rows) }
  })
}

// For a link, a pipe or a device, which takes a kind of writer that can't run beside the work.
fn write_between_rounds<T: Owned>(
  path: Path,
  header: Str,
  batches: [Batch],
  work: pure fn(Batch) -> T,
  into_rows: fn(take T) -> List<u8>,
) {
  io.save_or_print(path, add => {
    add(header)
    for round in batches.chunks(batches_per_round) {
      for result in take parallel.map(round, work) { add(into_rows(result)) }
    }
  })
}

// Returns whether the name is free or a regular file's, and not that of a link, a pipe or a device.
// If that can't be told, the save will say why.
fn is_plain_file(file: cli.File) -> Bool {
  // A name such as /dev/stdout is special even on a system that has no such file.
  name = file.path().display()
  if name.starts_with("/dev/") and not name.starts_with("/dev/shm/") { return false }
  stat = io.stat_no_follow(file.path()) catch _ { return false }
  (stat?.kind else :file) is :file
}

// `trace_rows` is empty unless a trace was asked for.
data Planned { report: Report, trace_rows: List<u8> }

fn plan_batch(all: Histories, batch: Batch, options: Options) -> Planned {
  (products, share) = (all.products(batch), options.choose_on)
  outcomes = products.map(product => product.plan(share))
  Planned {
    trace_rows: if options.trace is none {
      []
    } else {
      stock_trace.rows(products, share, outcomes)
    },
    report: Report.of(products, share, outcomes, options.as_csv),
  }
}

// Returns each batch's part of the report. A trace is too long to keep, so it's saved on the way.
fn plan_and_trace(all: Histories, options: Options) -> List<Report> {
  file = options.trace else return parallel.map(
    all.batches(days_per_batch),
    batch => plan_batch(all, batch, options).report,
  )

  var reports = List<Report>()
  save_rows(
    file,
    stock_trace.header,
    all.batches(days_per_saved_batch),
    work: batch => plan_batch(all, batch, options),
    into_rows: (take planned) => {
      reports.push(take planned.report)
      take planned.trace_rows
    },
  )

  reports
}

fn save_policies(file: cli.File, all: Histories, share: Share) {
  save_rows(
    file,
    policies_file.header,
    all.batches(days_per_saved_batch),
    work: batch => all.products(batch).map(product => policies_file.rows(product, share)).join(""),
    into_rows: (take text) => text.into_bytes(),
  )
}

fn print_report(take reports: List<Report>, as_csv: Bool) {
  io.with_stdout(add => report.write(reports, as_csv, add)) catch e {
    fail Failure.lost_output(e.unquoted())
  }
}

// Returns whether every product got a recommendation.
fn run(options: Options) -> Bool {
  guard_files(options)
  all = read_histories(options)
  reports = plan_and_trace(all, options)
  if options.policies is some(file) {
    // If the trace is a new file, only now can it be recognized under another name.
    refuse_overwriting(file, [options.trace])
    save_policies(file, all, options.choose_on)
  }

  is_complete = reports.all(section => section.is_complete)
  print_report(reports, options.as_csv)
  is_complete
}

fn report_error(exit_code: u8, message: Str) -> u8 {
  io.report(exit_code, "reorder: {system.unquoted_line(message)}")
}

fn main() -> u8 {
  options = cli.read<Options>("reorder") catch e {
    return cli.report(target.advise_on_option(e, Env.args()))
  }

  is_complete = run(options) catch failure {
    return match failure {
      :bad_input(message) => report_error(2, message)
      :lost_output(message) => report_error(3, message)
    }
  }

  if is_complete { 0 } else { 1 }
}
