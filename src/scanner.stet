// Reads demand rows that are written in the usual way, straight from the file's bytes.
//
// It stops at any other row, and never says what's wrong with one. That's left to the csv library.
import masks
import time
import ./histories { Rows }
import ./input { Catalog }

// Where each of the demand file's columns is.
pub data Columns { date: Int, product: Int, units: Int, delay: Int? }

pub fn Columns.of(names: [Text]) -> Columns {
  Columns {
    date: names.find("date") else panic("open_table requires it"),
    product: names.find("product") else panic("open_table requires it"),
    units: names.find("units") else panic("open_table requires it"),
    delay: names.find("delay_days"),
  }
}

fn Columns.count(self) -> Int {
  if @delay is none { 3 } else { 4 }
}

// Names are compared this many bytes at a time.
const stride = 32

// `cells` has every product's name as a CSV file would have it, with a comma after it. Product p's
// is from `starts[p]` to `starts[p + 1]`.
pub type Scanner { columns: Columns, cells: List<u8>, starts: List<Size> }

const special = ascii_set(",\"\r\n")

pub fn Scanner.new(catalog: Catalog, columns: Columns) -> Scanner {
  var cells = List<u8>(), starts: List<Size> = [0]
  starts.reserve_exact(catalog.size())
  for product in 0..catalog.size() {
    name = catalog.name(product)
    if name.find_in(special) is none {
      cells.extend(name)
    } else {
      cells.extend("\"{name.replace("\"", "\"\"")}\"")
    }

    cells.push(',')
    starts.push(cells.size)
  }

  cells.grow_by(stride, 0)
  Scanner { columns, cells, starts }
}

// Adds the rows at the start of `bytes`, and returns the offset of the first that it can't read.
pub fn Scanner.scan(self, catalog: Catalog, bytes: [u8], edit rows: Rows) -> Size {
  var at: Size = 0, last_product = -1
  while at < bytes.size {
    line = split_line(bytes, at, @columns.count()) else break
    date_cell = line.cell(bytes, @columns.date)
    date = time.Date.parse(date_cell) else break
    units = whole_number(line.cell(bytes, @columns.units)) else break
    var delay: u16? = none
    if @columns.delay is some(column) and not line.cell(bytes, column).is_empty() {
      delay = u16.of(whole_number(line.cell(bytes, column)) else break) else break
    }

    product = find_product(catalog, line.cell(bytes, @columns.product), last_product) else break
    rows.add(date, product, units, delay)
    at = line.end
    if product != last_product and @columns.units == 2 and (@columns.delay else 3) == 3 {
      at = @scan_run(bytes, at, date_cell, product + 1, line.has_cr, edit rows)
    }

    last_product = product
  }

  at
}

fn whole_number(cell: [u8]) -> u32? { u32.of(try cell.parse_digits(10)) }

// A file that's in product order names the `last` product again, which saves looking it up.
fn find_product(catalog: Catalog, cell: [u8], last: Int) -> Int? {
  if cell.has('"') {
    return catalog.position(try cell.replace("\"\"", "\"").utf8())
  }

  if last >= 0 and cell == catalog.name(last).bytes { return last }
  catalog.position(try cell.utf8())
}

// Where a row's cells are, without the quotes around them, and where the next row starts.
data Line { cells: [(Size, Size); 4], has_cr: Bool, end: Size }

fn Line.cell(self, bytes: [u8], column: Int) -> [u8] { bytes[@cells[column].0..@cells[column].1] }

// Returns none unless there's a sound row of `count` cells at `start`.
inline fn split_line(bytes: [u8], start: Size, count: Int) -> Line? {
  var cells: [(Size, Size); 4] = [(0, 0); 4], at = start
  for column in 0..count {
    if column > 0 {
      if bytes.get(at) != ',' { return none }
      at += 1
    }

    if bytes.get(at) == '"' {
      end = try closing_quote(bytes, at + 1)
      (cells[column], at) = ((at + 1, end), end + 1)
    } else {
      end = at + bytes[at..].find_in_or_end(special)
      (cells[column], at) = ((at, end), end)
    }
  }

  if at == bytes.size { return Line { cells, has_cr: false, end: at } }
  has_cr = bytes[at] == '\r'
  if bytes.get(at + Int(has_cr)) != '\n' { return none }
  Line { cells, has_cr, end: at + Int(has_cr) + 1 }
}

fn closing_quote(bytes: [u8], start: Size) -> Size? {
  var at = start
  loop {
    at += try bytes[at..].find('"')
    if bytes.get(at + 1) != '"' { return at }
    at += 2
  }
}

// A date and its comma.
const date_size = 11

// A run is read this many rows at a time.
const chunk_rows = 64

// What each row of a run has, besides its name and its numbers.
data Pattern { date_head: u64, date_tail: u32, is_date_first: Bool, has_delays: Bool, has_cr: Bool }

// Reads on for as long as the rows have `date`, and name the products from `first` in order. Those
// only have to be compared with what's expected, and only their numbers have to be parsed. Returns
// the offset of the first row that it hasn't added.
simd fn Scanner.scan_run(
  self,
  bytes: [u8],
  start: Size,
  date: [u8],
  first: Size,
  has_cr: Bool,
  edit rows: Rows,
) -> Size {
  require date.size == date_size - 1

  pattern = Pattern {
    date_head: date.load_le64(0),
    date_tail: (date.load_le32(6) >> 8) | (u32(',') << 24),
    is_date_first: @columns.date == 0,
    has_delays: @columns.delay is not none,
    has_cr,
  }

  var at = start, words = [u64(0); chunk_rows], delays: [u16?; chunk_rows] = [none; chunk_rows]
  for product in first..@starts.size - 1 by chunk_rows {
    starts = @starts[product..].first_items(chunk_rows + 1)

    // The usual layout gets a copy of the loop that doesn't test for the others.
    (count, end) = if pattern.is_date_first and not pattern.has_delays and not has_cr {
      usual = Pattern { ..pattern, is_date_first: true, has_delays: false, has_cr: false }
      usual.match_rows(bytes, at, @cells, starts, edit words, edit delays)
    } else {
      pattern.match_rows(bytes, at, @cells, starts, edit words, edit delays)
    }

    if count == 0 { break }
    var units = [u32(0); chunk_rows], flaws: u64 = 0
    for word in words { flaws |= non_digits(word) }
    for k in 0..chunk_rows { units[k] = value_of(words[k]) }

    if flaws != 0 { break }
    rows.extend_run(units[..count], delays[..if pattern.has_delays { count } else { 0 }])
    at = end
    if count < chunk_rows { break }
  }

  at
}

// Returns how many rows from `start` fit the pattern and have the names at `starts`, and where they
// end. Their units are left in `words`, to be checked and converted side by side.
inline fn Pattern.match_rows(
  self,
  bytes: [u8],
  start: Size,
  cells: [u8],
  starts: [Size],
  edit words: [u64; chunk_rows],
  edit delays: [u16?; chunk_rows],
) -> (Size, Size) {
  require 1 <= starts.size <= chunk_rows + 1

  var at = start, cell_at = starts[0]
  for k in 0..starts.size - 1 {
    next_cell_at = starts[k + 1]
    if next_cell_at <= cell_at or next_cell_at > cells.size - stride {
      panic("a cell is out of place")
    }

    name_size = next_cell_at - cell_at
    numbers_at = at + date_size + name_size
    if numbers_at > bytes.size - stride { return (k, at) }

    (date_at, name_at) = if @is_date_first { (at, at + date_size) } else { (at + name_size, at) }
    if bytes.load_le64(date_at) != @date_head or bytes.load_le32(date_at + 7) != @date_tail {
      return (k, at)
    }

    if not is_same(bytes[name_at..], cells[cell_at..], name_size) { return (k, at) }

    (word, size) = leading_digits(bytes.load_le64(numbers_at))
    if size == 0 { return (k, at) }
    var end = numbers_at + size
    if @has_delays {
      if bytes[end] != ',' { return (k, at) }
      (delay_word, delay_size) = leading_digits(bytes.load_le64(end + 1))
      delay = u16.of(value_of(delay_word))
      if non_digits(delay_word) != 0 or delay is none { return (k, at) }
      delays[k] = if delay_size == 0 { none } else { delay }
      end += 1 + delay_size
    }

    if @has_cr {
      if bytes[end] != '\r' { return (k, at) }
      end += 1
    }

    if bytes[end] != '\n' { return (k, at) }
    words[k] = word
    (at, cell_at) = (end + 1, next_cell_at)
  }

  (starts.size - 1, at)
}

// Returns whether the first `size` bytes are the same. Both have a `stride` more to spare.
inline fn is_same(these: [u8], those: [u8], size: Int) -> Bool {
  (head, other_head) = (these[..stride], those[..stride])
  differences = masks.bitmask_x32(k => head[k] != other_head[k])
  differences.trailing_zeros() >= size or (size > stride and these[..size] == those[..size])
}

// Takes the digits that eight bytes begin with. Returns them in a word, with one from 0 to 9 in
// each byte and zeros in front, and how many there are. It only goes by bit 4, which is set in
// every digit and not in a comma or a line ending, so check the word with `non_digits`.
inline fn leading_digits(bytes: u64) -> (u64, Int) {
  size = (~bytes & 0x1010_1010_1010_1010).trailing_zeros() / 8
  if size == 0 { return (0, 0) }
  ((bytes ^ 0x3030_3030_3030_3030) <<% (64 - 8 * size), size)
}

// Returns 0 unless a byte of the word is above 9.
inline fn non_digits(word: u64) -> u64 {
  ((word +% 0x7676_7676_7676_7676) | word) & 0x8080_8080_8080_8080
}

inline fn value_of(word: u64) -> u32 {
  value_of_four(u32.wrap(word)) *% 10_000 +% value_of_four(u32(word >> 32))
}

// Each step joins neighbors. For digits, no sum spills into the next, and only unwanted ones wrap.
inline fn value_of_four(digits: u32) -> u32 {
  pairs = (digits *% 10 +% (digits >> 8)) & 0x00ff_00ff
  (pairs *% (1 + (100 << 16))) >> 16
}
