// Every product's history, packed in the order of the demand file, and unpacked a batch at a time.
//
// An export usually lists the products in the same order each day. So rows are kept in *runs*,
// which have one date and consecutive products, and a row needs no more room than its units. Any
// other order works too, with shorter runs.
import time
import ./input { Catalog, Mistake }
import ./packed { Packed }
import ./plan { Product }
import ./shelf { Day }

// `count` rows of a piece, from its row `start`. `date` is a day number, and `product` is the first
// row's position in the catalog.
data Run { date: i32, product: u32, count: u32, piece: u32, start: u32 }

// The rows of one piece of the demand file, as they're read. `delays` stops at the last row that
// has one.
pub type Rows { runs: List<Run>, units: List<u32>, delays: List<u32> }

// A delay is stored plus one, so that 0 can stand for the product's usual one.
const usual_delay = 0

fn stored(delay: u16?) -> u32 {
  if delay is some(days) { u32(days) + 1 } else { usual_delay }
}

pub fn Rows.new() -> Rows { Rows { runs: [], units: [], delays: [] } }

pub fn Rows.add(edit self, date: time.Date, product: Size, units: u32, delay: u16?) {
  day_number = i32(date.day_number())
  if edit @runs.last() is some(run) and run.date == day_number and run.end() == product {
    run.count += 1
  } else {
    start = u32(@units.size)
    @runs.push(Run { date: day_number, product: u32(product), count: 1, piece: 0, start })
  }

  if delay is not none {
    @delays.grow_to(@units.size, usual_delay)
    @delays.push(stored(delay))
  }

  @units.push(units)
}

// Adds rows that have the last row's date, and the products after its. `delays` may be empty.
pub inline fn Rows.extend_run(edit self, units: [u32], delays: [u16?]) {
  if not delays.is_empty() { @delays.grow_to(@units.size, usual_delay) }
  for delay in delays { @delays.push(stored(delay)) }
  @units.extend(units)
  edit run = @runs.last() else panic("a run starts with `add`")
  run.count += u32(units.size)
}

fn Run.end(self) -> Int { Int(@product) + @count }

// Returns the part of the run whose products are in `first..end`.
fn Run.within(self, first: Int, end: Int) -> Run? {
  (from, to) = (max(first, @product), min(end, @end()))
  if from >= to { return none }
  Run { ..self, product: u32(from), count: u32(to - from), start: u32(@start + from - @product) }
}

// `delays` is none if every row has the usual one.
data Numbers { units: Packed, delays: Packed? }

pub type Piece { runs: List<Run>, numbers: Numbers }

// Packs the rows, and leaves room for the next piece's.
pub fn Rows.take_piece(edit self) -> Piece {
  var delays: Packed? = none
  if not @delays.is_empty() {
    @delays.grow_to(@units.size, usual_delay)
    delays = Packed.of(@delays)
  }

  piece = Piece { runs: copy @runs, numbers: Numbers { units: Packed.of(@units), delays } }
  @runs.clear()
  @units.clear()
  @delays.clear()
  piece
}

// Runs are filed by *aisle*, a range of this many products, so that a batch needn't look at them
// all.
const aisle_size = 512

// A product has a row for each date from `first` up to `next`.
data Dates { first: i32, next: i32 }

const no_dates = Dates { first: i32.min_value(), next: i32.min_value() }

// `runs` are in date order, and `dates` has an item for each of the aisle's products.
data Aisle { runs: List<Run>, dates: List<Dates> }

pub type Histories { catalog: Catalog, pieces: List<Numbers>, aisles: List<Aisle> }

// Fails if a product has two rows for one day, or skips a day.
pub fn Histories.of(take catalog: Catalog, take pieces: List<Piece>) -> Histories {
  var aisles = List.filled(catalog.size().ceil_div(aisle_size), Aisle { runs: [], dates: [] })
  var numbers = List<Numbers>()
  for piece in take pieces {
    for run in piece.runs {
      for at in Int(run.product) / aisle_size..run.end().ceil_div(aisle_size) {
        inside =
          run.within(at * aisle_size, (at + 1) * aisle_size) else panic("it reaches this aisle")
        aisles[at].runs.push(Run { ..inside, piece: u32(numbers.size) })
      }
    }

    numbers.push(take piece.numbers)
  }

  aisles.parallel_each((at, edit aisle) => aisle.put_in_order(catalog, at * aisle_size))
  Histories { catalog, pieces: numbers, aisles }
}

// `first` is the aisle's first product.
simd fn Aisle.put_in_order(edit self, catalog: Catalog, first: Int) {
  if not @runs.is_sorted_by(run => run.date) { @runs.sort_by_int(run => run.date) }
  @dates = List.filled(min(aisle_size, catalog.size() - first), no_dates)
  var breaks: u32 = 0
  for run in @runs {
    next = run.date + 1
    for edit dates in @dates[run.product - first..run.end() - first] {
      is_new = dates.next == no_dates.next
      breaks |= u32((not is_new) & (dates.next != run.date))
      dates = Dates { first: if is_new { run.date } else { dates.first }, next }
    }
  }

  if breaks != 0 {
    for product in first..first + @dates.size { @check_dates(catalog.name(product), product) }
    panic("a product's dates had a break")
  }
}

fn Aisle.check_dates(self, name: Str, product: Int) {
  dates = @runs.filter_map(run => run.within(product, product + 1)).map(run => date_of(run.date))
  for at in 1..dates.size {
    (before, after) = (dates[at - 1], dates[at])
    gap = time.days_between(before, after)
    if gap == 0 {
      fail Mistake { message: "\"{name}\" has two rows for {after}" }
    }

    if gap > 1 {
      fail Mistake {
        message: "\"{name}\" skips from {before} to {after}; write 0 for a day with no demand",
      }
    }
  }
}

fn date_of(day_number: i32) -> time.Date { time.Date.from_day_number(day_number) }

// Products that are unpacked together. They're all in one aisle.
pub type Batch { first: Size, end: Size }

// Divides the catalog into batches, which end once they have `enough_days` between them.
pub fn Histories.batches(self, enough_days: Size) -> List<Batch> {
  var batches = List<Batch>(), first: Size = 0, days = 0
  for product in 0..@catalog.size() {
    days += @dates(product).count()
    end = product + 1
    if days >= enough_days or end % packed.group_size == 0 or end == @catalog.size() {
      batches.push(Batch { first, end })
      (first, days) = (end, 0)
    }
  }

  batches
}

fn Histories.dates(self, product: Int) -> Dates {
  @aisles[product / aisle_size].dates[product % aisle_size]
}

fn Dates.count(self) -> Int { Int(@next) - @first }

// Each run's numbers are in another part of memory, so they're fetched this many runs early.
const runs_ahead = 8

// Returns each of the batch's products with its history.
pub simd fn Histories.products(self, batch: Batch) -> List<Product> {
  runs =
    @aisles[batch.first / aisle_size].runs.filter_map(run => run.within(batch.first, batch.end))
  low = @low_bytes(batch, runs)

  var products = List<Product>(), first_dates = List<i32>()
  for product in batch.first..batch.end {
    (dates, listing) = (@dates(product), @catalog.listing(product))
    first_dates.push(dates.first)
    products.push(Product {
      name: @catalog.name(product),
      terms: listing.terms,
      first_date: if dates == no_dates { none } else { date_of(dates.first) },
      days: low.days(product - batch.first, dates, listing.usual_delay),
    })
  }

  for run in runs {
    (from, to) = (run.product - batch.first, run.end() - batch.first)
    @pieces[run.piece].add_the_rest(run, first_dates[from..to], edit products[from..to])
  }

  products
}

// The low bytes of a batch's units. Each eight products have a strip of `bytes`, with a word for
// each of `dates`, so a run is copied in by words, and a history is read out by vectors.
data LowBytes { dates: List<i32>, bytes: List<u8> }

inline fn Histories.low_bytes(self, batch: Batch, runs: [Run]) -> LowBytes {
  var dates = runs.map(run => run.date)
  dates.dedup()
  strip_size = 8 * dates.size
  var bytes = List.filled((batch.end - batch.first).ceil_div(8) * strip_size, u8(0)), row = 0
  for at, run in runs {
    if runs.get(at + runs_ahead) is some(later) {
      @pieces[later.piece].units.prefetch(later.start, later.count)
    }

    if dates[row] != run.date { row += 1 }
    low = @pieces[run.piece].units.low_bytes(run.start, run.count)
    first = run.product - batch.first
    words = if first % 8 == 0 { low.size / 8 } else { 0 }
    for word in 0..words {
      bytes.store_le64((first / 8 + word) * strip_size + 8 * row, low.load_le64(8 * word))
    }

    for k in 8 * words..low.size {
      bytes[(first + k) / 8 * strip_size + 8 * row + (first + k) % 8] = low[k]
    }
  }

  LowBytes { dates, bytes }
}

inline fn LowBytes.days(self, column: Size, dates: Dates, delay: u16) -> List<Day> {
  first_row = @dates.partition_point(date => date < dates.first)
  words = @bytes[8 * (column / 8 * @dates.size + first_row)..][..8 * dates.count()]
  shift = 8 * (column % 8)
  words.load_le64s(word => Day { demand: u32((word >> shift) & 0xff), delay })
}

// Adds what the low bytes leave out of a run: the high bits of its units, and any delays of its
// own.
inline fn Numbers.add_the_rest(self, run: Run, first_dates: [i32], edit products: [Product]) {
  require first_dates.size == run.count, products.size == run.count

  date = Int(run.date)
  @units.each_high_bit(run.start, run.count, (k, bit) => {
    products[k].days[date - first_dates[k]].demand |= bit
  })

  delays = @delays else return
  var values = [u32(0); packed.group_size]
  for k, byte in delays.low_bytes(run.start, run.count) { values[k] = byte }
  delays.each_high_bit(run.start, run.count, (k, bit) => { values[k] |= bit })
  for k, edit product in products {
    if values[k] != usual_delay { product.days[date - first_dates[k]].delay = values[k] - 1 }
  }
}
