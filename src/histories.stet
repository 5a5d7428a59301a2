// Every product's history, packed in the order of the demand file, and unpacked a batch at a time.
//
// An export usually lists the products in the same order each day. So rows are kept in *runs*,
// which have one date and consecutive products, and a row needs no more room than its units. Any
// other order works too, with shorter runs.
import time
import ./input { Catalog, Mistake }
import ./packed { Packed }
import ./plan { Product }
import ./shelf { Day }

// `count` rows of a piece, from its row `start`. `date` is a day number, and `product` is the first
// row's position in the catalog.
data Run { date: i32, product: u32, count: u32, piece: u32, start: u32 }

// The numbers of some rows, before they're packed. `delays` stops at the last row that has one.
pub type Loose { units: List<u32>, delays: List<u32> }

// A delay is stored plus one, so that 0 can stand for the product's usual one.
const usual_delay = 0

pub inline fn Loose.push(edit self, units: u32, delay: u16?) {
  if delay is some(days) {
    @delays.grow_to(@units.size, usual_delay)
    @delays.push(u32(days) + 1)
  }

  @units.push(units)
}

// The rows of one piece of the demand file, as they're read.
pub type Rows { runs: List<Run>, loose: Loose }

pub fn Rows.new() -> Rows { Rows { runs: [], loose: Loose { units: [], delays: [] } } }

pub fn Rows.add(edit self, date: time.Date, product: Size, units: u32, delay: u16?) {
  day_number = i32(date.day_number())
  if edit @runs.last() is some(run) and run.date == day_number and run.end() == product {
    run.count += 1
  } else {
    start = u32(@loose.units.size)
    @runs.push(Run { date: day_number, product: u32(product), count: 1, piece: 0, start })
  }

  @loose.push(units, delay)
}

// Adds the rows that `push_rows` pushes. They have the last row's date, and the products after its.
pub inline fn Rows.extend_run(edit self, push_rows: fn(edit Loose)) {
  push_rows(edit @loose)
  edit run = @runs.last() else panic("a run starts with `add`")
  run.count = u32(@loose.units.size - run.start)
}

fn Run.end(self) -> Int { Int(@product) + @count }

// Returns the part of the run whose products are in `first..end`.
fn Run.within(self, first: Int, end: Int) -> Run? {
  (from, to) = (max(first, @product), min(end, @end()))
  if from >= to { return none }
  Run { ..self, product: u32(from), count: u32(to - from), start: u32(@start + from - @product) }
}

// `delays` is none if every row has the usual one.
data Numbers { units: Packed, delays: Packed? }

pub type Piece { runs: List<Run>, numbers: Numbers }

// Packs the rows, and leaves room for the next piece's.
pub fn Rows.take_piece(edit self) -> Piece {
  var delays: Packed? = none
  if not @loose.delays.is_empty() {
    @loose.delays.grow_to(@loose.units.size, usual_delay)
    delays = Packed.of(@loose.delays)
  }

  piece = Piece { runs: copy @runs, numbers: Numbers { units: Packed.of(@loose.units), delays } }
  @runs.clear()
  @loose.units.clear()
  @loose.delays.clear()
  piece
}

// Runs are filed by *aisle*, a range of this many products, so that a batch needn't look at them
// all.
const aisle_size = 512

// A product has a row for each date from `first` up to `next`.
data Dates { first: i32, next: i32 }

const no_dates = Dates { first: i32.min_value(), next: i32.min_value() }

// `runs` are in date order, and `dates` has an item for each of the aisle's products.
data Aisle { runs: List<Run>, dates: List<Dates> }

pub type Histories { catalog: Catalog, pieces: List<Numbers>, aisles: List<Aisle> }

// Fails if a product has two rows for one day, or skips a day.
pub fn Histories.of(take catalog: Catalog, take pieces: List<Piece>) -> Histories {
  var aisles = List.filled(catalog.size().ceil_div(aisle_size), Aisle { runs: [], dates: [] })
  var numbers = List<Numbers>()
  for piece in take pieces {
    for run in piece.runs {
      for at in Int(run.product) / aisle_size..run.end().ceil_div(aisle_size) {
        inside =
          run.within(at * aisle_size, (at + 1) * aisle_size) else panic("it reaches this aisle")
        aisles[at].runs.push(Run { ..inside, piece: u32(numbers.size) })
      }
    }

    numbers.push(take piece.numbers)
  }

  aisles.parallel_each((at, edit aisle) => aisle.put_in_order(catalog, at * aisle_size))
  Histories { catalog, pieces: numbers, aisles }
}

// `first` is the aisle's first product.
simd fn Aisle.put_in_order(edit self, catalog: Catalog, first: Int) {
  if not @runs.is_sorted_by(run => run.date) { @runs.sort_by_int(run => run.date) }
  @dates = List.filled(min(aisle_size, catalog.size() - first), no_dates)
  var breaks: u32 = 0
  for run in @runs {
    next = run.date + 1
    for edit dates in @dates[run.product - first..run.end() - first] {
      is_new = dates.next == no_dates.next
      breaks |= u32((not is_new) & (dates.next != run.date))
      dates = Dates { first: if is_new { run.date } else { dates.first }, next }
    }
  }

  if breaks != 0 {
    for product in first..first + @dates.size { @check_dates(catalog.name(product), product) }
    panic("a product's dates had a break")
  }
}

fn Aisle.check_dates(self, name: Str, product: Int) {
  dates = @runs.filter_map(run => run.within(product, product + 1)).map(run => date_of(run.date))
  for at in 1..dates.size {
    (before, after) = (dates[at - 1], dates[at])
    gap = time.days_between(before, after)
    if gap == 0 {
      fail Mistake { message: "\"{name}\" has two rows for {after}" }
    }

    if gap > 1 {
      fail Mistake {
        message: "\"{name}\" skips from {before} to {after}; write 0 for a day with no demand",
      }
    }
  }
}

fn date_of(day_number: i32) -> time.Date { time.Date.from_day_number(day_number) }

// Products that are unpacked together. They're all in one aisle.
pub type Batch { first: Size, end: Size }

// Divides the catalog into batches, which end once they have `enough_days` between them.
pub fn Histories.batches(self, enough_days: Size) -> List<Batch> {
  var batches = List<Batch>(), first: Size = 0, days = 0
  for product in 0..@catalog.size() {
    days += @dates(product).count()
    end = product + 1
    if days >= enough_days or end % packed.group_size == 0 or end == @catalog.size() {
      batches.push(Batch { first, end })
      (first, days) = (end, 0)
    }
  }

  batches
}

fn Histories.dates(self, product: Int) -> Dates {
  @aisles[product / aisle_size].dates[product % aisle_size]
}

fn Dates.count(self) -> Int { Int(@next) - @first }

// Each run's numbers are in another part of memory, so they're fetched this many runs early.
const runs_ahead = 8

// Returns each of the batch's products with its history.
pub fn Histories.products(self, batch: Batch) -> List<Product> {
  var products = List<Product>(), first_dates = List<i32>()
  for product in batch.first..batch.end {
    (dates, listing) = (@dates(product), @catalog.listing(product))
    first_dates.push(dates.first)
    products.push(Product {
      name: @catalog.name(product),
      terms: listing.terms,
      first_date: if dates == no_dates { none } else { date_of(dates.first) },
      days: List.filled(dates.count(), Day { demand: 0, delay: listing.usual_delay }),
    })
  }

  runs =
    @aisles[batch.first / aisle_size].runs.filter_map(run => run.within(batch.first, batch.end))
  for at, run in runs {
    if runs.get(at + runs_ahead) is some(later) {
      @pieces[later.piece].units.prefetch(later.start, later.count)
    }

    (from, to) = (run.product - batch.first, run.end() - batch.first)
    @pieces[run.piece].unpack(run, first_dates[from..to], edit products[from..to])
  }

  products
}

// Fills in one day for each of the run's products.
inline fn Numbers.unpack(self, run: Run, first_dates: [i32], edit products: [Product]) {
  require first_dates.size == run.count, products.size == run.count

  date = Int(run.date)
  @units.visit(run.start, run.count, (k, part) => {
    products[k].days[date - first_dates[k]].demand |= part
  })

  delays = @delays else return
  var stored = [u32(0); packed.group_size]
  delays.visit(run.start, run.count, (k, part) => { stored[k] |= part })
  for k, edit product in products {
    if stored[k] != usual_delay { product.days[date - first_dates[k]].delay = stored[k] - 1 }
  }
}
