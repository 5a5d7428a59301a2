// Reads demand rows that are written in the usual way, straight from the file's bytes.
//
// It stops at any other row, and never says what's wrong with one. That's left to the csv library.
import masks
import time
import ./histories { Rows }
import ./input { Catalog }

// Where each of the demand file's columns is.
pub data Columns { date: Int, product: Int, units: Int, delay: Int? }

pub fn Columns.of(names: [Text]) -> Columns {
  Columns {
    date: names.find("date") else panic("open_table requires it"),
    product: names.find("product") else panic("open_table requires it"),
    units: names.find("units") else panic("open_table requires it"),
    delay: names.find("delay_days"),
  }
}

fn Columns.count(self) -> Int {
  if @delay is none { 3 } else { 4 }
}

// Names are compared this many bytes at a time.
const stride = 32

// `cells` has every product's name as a CSV file would have it, with a comma after it. Product p's
// is from `starts[p]` to `starts[p + 1]`.
pub type Scanner { columns: Columns, cells: List<u8>, starts: List<Size> }

const special = ascii_set(",\"\r\n")

pub fn Scanner.new(catalog: Catalog, columns: Columns) -> Scanner {
  var cells = List<u8>(), starts: List<Size> = [0]
  starts.reserve_exact(catalog.size())
  for product in 0..catalog.size() {
    name = catalog.name(product)
    if name.find_in(special) is none {
      cells.extend(name)
    } else {
      cells.extend("\"{name.replace("\"", "\"\"")}\"")
    }

    cells.push(',')
    starts.push(cells.size)
  }

  cells.grow_by(stride, 0)
  Scanner { columns, cells, starts }
}

// Adds the rows at the start of `bytes`, and returns the offset of the first that it can't read.
pub fn Scanner.scan(self, catalog: Catalog, bytes: [u8], edit rows: Rows) -> Size {
  var at: Size = 0, last_product = -1
  while at < bytes.size {
    line = split_line(bytes, at, @columns.count()) else break
    date_cell = line.cell(bytes, @columns.date)
    date = time.Date.parse(date_cell) else break
    units = whole_number(line.cell(bytes, @columns.units)) else break
    var delay: u16? = none
    if @columns.delay is some(column) and not line.cell(bytes, column).is_empty() {
      delay = u16.of(whole_number(line.cell(bytes, column)) else break) else break
    }

    product = find_product(catalog, line.cell(bytes, @columns.product), last_product) else break
    rows.add(date, product, units, delay)
    at = line.end
    if product != last_product and @columns.units == 2 and (@columns.delay else 3) == 3 {
      at = @scan_run(bytes, at, date_cell, product + 1, line.has_cr, edit rows)
    }

    last_product = product
  }

  at
}

fn whole_number(cell: [u8]) -> u32? { u32.of(try cell.parse_digits(10)) }

// A file that's in product order names the `last` product again, which saves looking it up.
fn find_product(catalog: Catalog, cell: [u8], last: Int) -> Int? {
  if cell.has('"') {
    return catalog.position(try cell.replace("\"\"", "\"").utf8())
  }

  if last >= 0 and cell == catalog.name(last).bytes { return last }
  catalog.position(try cell.utf8())
}

// Where a row's cells are, without the quotes around them, and where the next row starts.
data Line { cells: [(Size, Size); 4], has_cr: Bool, end: Size }

fn Line.cell(self, bytes: [u8], column: Int) -> [u8] { bytes[@cells[column].0..@cells[column].1] }

// Returns none unless there's a sound row of `count` cells at `start`.
inline fn split_line(bytes: [u8], start: Size, count: Int) -> Line? {
  var cells: [(Size, Size); 4] = [(0, 0); 4], at = start
  for column in 0..count {
    if column > 0 {
      if bytes.get(at) != ',' { return none }
      at += 1
    }

    if bytes.get(at) == '"' {
      end = try closing_quote(bytes, at + 1)
      (cells[column], at) = ((at + 1, end), end + 1)
    } else {
      end = at + bytes[at..].find_in_or_end(special)
      (cells[column], at) = ((at, end), end)
    }
  }

  if at == bytes.size { return Line { cells, has_cr: false, end: at } }
  has_cr = bytes[at] == '\r'
  if bytes.get(at + Int(has_cr)) != '\n' { return none }
  Line { cells, has_cr, end: at + Int(has_cr) + 1 }
}

fn closing_quote(bytes: [u8], start: Size) -> Size? {
  var at = start
  loop {
    at += try bytes[at..].find('"')
    if bytes.get(at + 1) != '"' { return at }
    at += 2
  }
}

// A date and its comma.
const date_size = 11

// Reads on for as long as the rows have `date`, and name the products from `first` in order. Those
// only have to be compared with what's expected, and only their numbers have to be parsed. Returns
// the offset of the first row that's different, or near the end of `bytes`.
simd fn Scanner.scan_run(
  self,
  bytes: [u8],
  start: Size,
  date: [u8],
  first: Size,
  has_cr: Bool,
  edit rows: Rows,
) -> Size {
  require date.size == date_size - 1

  date_head = date.load_le64(0)
  date_tail = (date.load_le32(6) >> 8) | (u32(',') << 24)
  is_date_first = @columns.date == 0
  has_delays = @columns.delay is not none
  (ending, ending_mask, ending_size) = if has_cr { (0x0a0d, 0xffff, 2) } else { (0x0a, 0xff, 1) }
  (cells, starts) = (@cells[..], @starts[..])

  var at = start
  rows.extend_run((edit numbers) => {
    for product in first..starts.size - 1 {
      name_size = starts[product + 1] - starts[product]
      numbers_at = at + date_size + name_size
      if numbers_at + stride > bytes.size { break }

      (date_at, name_at) = if is_date_first { (at, at + date_size) } else { (at + name_size, at) }
      if bytes.load_le64(date_at) != date_head or bytes.load_le32(date_at + 7) != date_tail {
        break
      }

      if not is_same(bytes[name_at..], cells[starts[product]..], name_size) { break }

      (demand, size) = digits(bytes.load_le64(numbers_at)) else break
      if size == 0 { break }
      var end = numbers_at + size, delay: u16? = none
      if has_delays {
        if bytes[end] != ',' { break }
        (days, days_size) = digits(bytes.load_le64(end + 1)) else break
        if days_size > 0 { delay = u16.of(days) else break }
        end += 1 + days_size
      }

      if bytes.load_le16(end) & u16(ending_mask) != u16(ending) { break }
      numbers.push(demand, delay)
      at = end + ending_size
    }
  })

  at
}

// Returns whether the first `size` bytes are the same. Both have a `stride` more to spare.
inline fn is_same(these: [u8], those: [u8], size: Int) -> Bool {
  (head, other_head) = (these[..stride], those[..stride])
  differences = masks.bitmask_x32(k => head[k] != other_head[k])
  differences.trailing_zeros() >= size or (size > stride and these[..size] == those[..size])
}

// Returns the value and the count of the digits that eight bytes begin with. Bit 4 is set in every
// digit, and not in a comma or a line ending. It's none if another byte with that bit comes first.
inline fn digits(word: u64) -> (u32, Int)? {
  size = (~word & 0x1010_1010_1010_1010).trailing_zeros() / 8
  if size == 0 { return (0, 0) }

  // This drops the bytes after the digits, and puts zeros in front of them.
  ones = (word ^ 0x3030_3030_3030_3030) <<% (64 - 8 * size)
  if ((ones +% 0x7676_7676_7676_7676) | ones) & 0x8080_8080_8080_8080 != 0 { return none }

  // Each product joins neighbors, and its unwanted half falls off the top.
  pairs = ((ones *% (1 + (10 << 8))) >> 8) & 0x00ff_00ff_00ff_00ff
  fours = ((pairs *% (1 + (100 << 16))) >> 16) & 0x0000_ffff_0000_ffff
  (u32((fours *% (1 + (10_000 << 32))) >> 32), size)
}
