// The daily stock trace, which is by far the longest output. Its rows are put together from whole
// words, each of which may run past its cell, to be overwritten by the next.
part trace_text, proofs/stock_trace

import time
import ./csv_output { name_cell }
import ./plan { Outcome, Product, Recommendation, Share, are_plans }
import ./rules { Replay }
import ./shelf { Day, Entry, Stockroom, daily }

pub const header =
  "product,date,part,opening,ordered,delivered,demand,supplied,short,closing,on_order\n"

// About how long a row is without its name, to save growing the output.
const usual_row_size = 48

// Returns each recommended policy's stock on every day.
pub fn rows(products: [Product], share: Share, outcomes: [Outcome]) -> List<u8> {
  proved require are_plans(products, share, outcomes)
  claim result == all_rows(products, share, outcomes, products.size)

  rows_for_any(products, share, outcomes)
}

// This takes any outcomes, so that tests can try policies that no plan would choose.
fn rows_for_any(products: [Product], share: Share, outcomes: [Outcome]) -> List<u8> {
  claim result == all_rows(products, share, outcomes, products.size)

  var out = Output { bytes: [], size: 0 }
  out.bytes.reserve(
    products.sum(product => product.days.size * (product.name.size + usual_row_size))
  )
  for at, product in products {
    invariant out.size <= out.bytes.size
      and out.bytes[..out.size] == all_rows(products, share, outcomes, at)

    if outcomes[at] is :recommended(found) { out.add_product(product, share, found) }
  }

  out.bytes.truncate(out.size)
  take out.bytes
}

// Only the first `size` bytes have been written.
data Output { bytes: List<u8>, size: Size }

fn Output.add_product(edit self, product: Product, share: Share, found: Recommendation) {
  spec sheet = sheet_of(product, name_cell(product.name).bytes, share, found)
  spec before = (old @bytes)[..old @size]
  proved require @size <= @bytes.size
  claim @size <= @bytes.size and @bytes[..@size] == before + sheet.rows(0, product.days.size)

  first_date = product.first_date else panic("a recommendation comes from a history")
  split = product.choosing_day_count(share)
  var room = Stockroom.new(found.shelf, found.chosen.policy, product.days)
  var prefix = name_cell(product.name).into_bytes()
  name_size = prefix.size
  prefix.extend(",yyyy-mm-")
  prefix_size = prefix.size
  prefix.grow_by(stride, 0)

  var today: Size = 0
  while today < product.days.size {
    invariant @size <= @bytes.size and @bytes[..@size] == before + sheet.rows(0, today)
    invariant prefix.size == prefix_size + stride and has_name(prefix, sheet.name)

    date = first_date.plus_days(today) else panic("every day was read with its date")
    prefix.store_le16(name_size + 1, two_digits[date.year / 100])
    prefix.store_le16(name_size + 3, two_digits[date.year % 100])
    prefix.store_le16(name_size + 6, two_digits[date.month])

    // These days have one month and one part.
    days_left = time.days_in_month(date.year, date.month) - date.day + 1
    end = min(today + days_left, if today < split { split } else { product.days.size })
    part = if today < split { choose } else { check }
    prove has_month(prefix, sheet.name, date)
    prove every day in today..end {
      sheet.lead(day) == lead_of(prefix[..prefix_size], date.day + day - today, part)
    } by {
      lead_is_right(sheet, prefix, today, day, date, part)
    }

    proof rows_join(sheet, 0, today, end)
    @bytes.grow_to(@size + (end - today) * (prefix_size + longest_rest), 0)
    @size = write_days(
      edit @bytes,
      @size,
      prefix,
      date.day,
      part,
      edit room,
      today,
      product.days[today..end],
      proof_only(sheet),
    )
    today = end
  }
}

// A prefix of up to this many bytes is copied as one vector.
const stride = 32

// The most that's written after a prefix: the day, the part, and eight Ints with their commas.
const longest_rest = 2 + 8 + 8 * 20

// The bytes of ",choose," or ",check,".
data Part { word: u64, size: Size }

const choose = Part { word: ",choose,".bytes.load_le64_padded(), size: 8 }
const check = Part { word: ",check,".bytes.load_le64_padded(), size: 7 }

const two_digits: List<u16> = List.filled_by(100, n => Int(n).zero_pad(2).bytes.load_le16(0))

// Replays `days`, the first of which is day `first` of the history, and writes their rows at
// `start`. Returns where they end. `prefix` is all that comes before the day of the month, and a
// `stride` more.
simd fn write_days(
  edit bytes: [u8],
  start: Size,
  prefix: [u8],
  day_of_month: Size,
  part: Part,
  edit room: Stockroom,
  first: Size,
  days: [Day],
  sheet: ProofOnly<Sheet>,
) -> Size {
  require prefix.size > stride, part.size <= 8
  proved require every day in first..first + days.size {
    sheet.lead(day) == lead_of(prefix[..prefix.size - stride], day_of_month + day - first, part)
  }

  proved require start <= bytes.size
    and room.is_at(sheet.replay, first)
    and every at, day in days { room.replay.days.get(first + at) == day }
  claim room.is_at(sheet.replay, first + days.size)
  claim result <= bytes.size
    and bytes[..result] == (old bytes)[..start] + sheet.rows(first, first + days.size)

  prefix_size = prefix.size - stride
  day_digits = two_digits[day_of_month..][..days.size]
  cells = small_cells.words[..small_limit]
  is_daily = room.calendar == daily
  var at = start
  for offset, day in days {
    // Whatever a row's words run over is past `at`, so the rows before it are whole.
    invariant at <= bytes.size
      and bytes[..at] == (old bytes)[..start] + sheet.rows(first, first + offset)

    bytes[at..][..stride].copy_from(prefix[..stride])
    if prefix_size > stride { bytes[at..][..prefix_size].copy_from(prefix[..prefix_size]) }

    entry = room.run_day(first + offset, day, is_daily)
    proof entry_is_written(sheet, first + offset, entry)
    end = write_rest(
      edit bytes[at + prefix_size..][..longest_rest],
      day_digits[offset],
      part,
      entry,
      cells,
    )
    at += prefix_size + end
  }

  at
}

// Writes all of a row that follows its prefix, and returns how long that is.
inline fn write_rest(
  edit rest: [u8],
  day_digits: u16,
  part: Part,
  entry: Entry,
  cells: [u64],
) -> Size {
  require rest.size == longest_rest, part.size <= 8, cells.size == small_limit
  proved require are_cells(cells) and is_writable(entry)
  claim result <= rest.size and rest[..result] == rest_of(day_digits, part, entry)

  rest.store_le16(0, day_digits)
  rest.store_le64(2, part.word)
  end = write_numbers(edit rest, 2 + part.size, entry, cells)
  rest[end - 1] = '\n'
  end
}

// Numbers below this are looked up.
const small_limit = 1 << 14

// Each small number's digits and a comma, with their count in the top three bits.
type SmallCells { words: List<u64> }
  claim @words.size == small_limit and are_cells(@words)

const small_cells = SmallCells.new()

// The build runs this, so a wrong word stops it.
fn SmallCells.new() -> SmallCells {
  var words = List<u64>()
  for number in 0..small_limit {
    cell = "{number},"
    word = cell.bytes.load_le64_padded() | (u64(cell.size) << 61)
    if word.le_bytes()[..Int(word >> 61)] != cell.bytes { panic("a cell doesn't fit its word") }
    words.push(word)
  }

  SmallCells { words }
}

// Writes the entry's numbers at `start`, each with a comma after it, and returns where they end.
inline fn write_numbers(edit bytes: [u8], start: Size, entry: Entry, cells: [u64]) -> Size {
  require bytes.size == longest_rest, start <= 10, cells.size == small_limit
  proved require are_cells(cells) and is_writable(entry)
  claim start < result <= bytes.size
    and bytes[..result] == (old bytes)[..start] + cells_of(numbers_of(entry), 8)

  short = entry.demand - entry.supplied
  numbers = [
    entry.opening,
    entry.ordered,
    entry.delivered,
    entry.demand,
    entry.supplied,
    short,
    entry.closing,
    entry.on_order,
  ]
  all_bits =
    entry.opening | entry.ordered | entry.delivered | entry.demand | entry.closing | entry.on_order
  if not (0 <= all_bits < small_limit) { return write_any(edit bytes, start, numbers) }

  var at = start
  for k in 0..8 {
    invariant at <= bytes.size
      and at == start + cells_of(numbers, k).size
      and bytes[..at] == (old bytes)[..start] + cells_of(numbers, k)

    cell = cells[numbers[k]]
    bytes.store_le64(at, cell)
    at += Int(cell >> 61)
  }

  at
}

fn write_any(edit bytes: [u8], start: Size, numbers: [Int; 8]) -> Size {
  proved require start <= bytes.size and every number in numbers { number >= 0 }
  claim start < result <= bytes.size
    and bytes[..result] == (old bytes)[..start] + cells_of(numbers, 8)

  var at = start
  for number in numbers { at = write_number(edit bytes, at, number) }

  at
}

fn write_number(edit bytes: [u8], at: Size, number: Int) -> Size {
  proved require number >= 0 and at <= bytes.size
  claim at < result <= bytes.size and bytes[..result] == (old bytes)[..at] + cell_of(number)

  if number < small_limit {
    bytes.store_le64(at, small_cells.words[number])
    return at + Int(small_cells.words[number] >> 61)
  }

  end = at + number.ilog10() + 1
  var rest = number
  proof digit_count(number)
  for place in reverse at..end {
    invariant decimal(number)
      == digits_of(rest) + (if place == end { [] } else { bytes[place..end] })

    bytes[place] = u8('0' + rest % 10)
    rest /= 10
  }

  bytes[end] = ','
  end + 1
}
