// The daily stock trace, which is by far the longest output. Its rows are put together from whole
// words, each of which may run past its cell, to be overwritten by the next.
import time
import ./details { name_cell }
import ./plan { Outcome, Product, Recommendation, Share }
import ./shelf { Day, Entry, Stockroom }

pub const header =
  "product,date,part,opening,ordered,delivered,demand,supplied,short,closing,on_order\n"

// About how long a row is without its name, to save growing the output.
const usual_row_size = 48

// Returns each recommended policy's stock on every day.
pub fn rows(products: [Product], share: Share, outcomes: [Outcome]) -> List<u8> {
  var out = Output { bytes: [], size: 0 }
  out.bytes.reserve(
    products.sum(product => product.days.size * (product.name.size + usual_row_size))
  )
  for at, product in products {
    if outcomes[at] is :recommended(found) { out.add_product(product, share, found) }
  }

  out.bytes.truncate(out.size)
  take out.bytes
}

// Only the first `size` bytes have been written.
data Output { bytes: List<u8>, size: Size }

fn Output.add_product(edit self, product: Product, share: Share, found: Recommendation) {
  first_date = product.first_date else panic("a recommendation comes from a history")
  split = product.choosing_days(share)
  var room = Stockroom.new(found.shelf, found.chosen.policy, product.days)
  var prefix = name_cell(product.name).into_bytes()
  name_size = prefix.size
  prefix.extend(",yyyy-mm-")
  prefix_size = prefix.size
  prefix.grow_by(stride, 0)

  var today: Size = 0
  while today < product.days.size {
    invariant room.today == today and room.replay.days == product.days

    date = first_date.plus_days(today) else panic("every day was read with its date")
    prefix.store_le16(name_size + 1, two_digits[date.year / 100])
    prefix.store_le16(name_size + 3, two_digits[date.year % 100])
    prefix.store_le16(name_size + 6, two_digits[date.month])

    // These days have one month and one part.
    days_left = time.days_in_month(date.year, date.month) - date.day + 1
    end = min(today + days_left, if today < split { split } else { product.days.size })
    part = if today < split { choose } else { check }
    @bytes.grow_to(@size + (end - today) * (prefix_size + longest_rest), 0)
    @size = write_days(
      edit @bytes,
      @size,
      prefix,
      date.day,
      part,
      edit room,
      today,
      product.days[today..end],
    )
    today = end
  }
}

// A prefix of up to this many bytes is copied as one vector.
const stride = 32

// The most that's written after a prefix: the day, the part, and eight Ints with their commas.
const longest_rest = 2 + 8 + 8 * 20

// The bytes of ",choose," or ",check,".
data Part { word: u64, size: Size }

const choose = Part { word: ",choose,".bytes.load_le64_padded(), size: 8 }
const check = Part { word: ",check,".bytes.load_le64_padded(), size: 7 }

const two_digits: List<u16> = List.filled_by(100, n => Int(n).zero_pad(2).bytes.load_le16(0))

// Replays `days`, the first of which is day `first` of the history, and writes their rows at
// `start`. Returns where they end. `prefix` is all that comes before the day of the month, and a
// `stride` more.
simd fn write_days(
  edit bytes: [u8],
  start: Size,
  prefix: [u8],
  day_of_month: Size,
  part: Part,
  edit room: Stockroom,
  first: Size,
  days: [Day],
) -> Size {
  require prefix.size > stride, part.size <= 8
  proved require room.today == first
    and every at, day in days { room.replay.days.get(first + at) == day }
  claim room.is_at(old room.replay, first + days.size)

  prefix_size = prefix.size - stride
  day_digits = two_digits[day_of_month..][..days.size]
  cells = small_cells[..small_limit]
  var at = start
  for offset, day in days {
    invariant room.is_at(old room.replay, first + offset)

    bytes[at..][..stride].copy_from(prefix[..stride])
    if prefix_size > stride { bytes[at..][..prefix_size].copy_from(prefix[..prefix_size]) }

    edit rest = bytes[at + prefix_size..][..longest_rest]
    rest.store_le16(0, day_digits[offset])
    rest.store_le64(2, part.word)
    end = write_numbers(edit rest, 2 + part.size, room.run_day(first + offset, day), cells)
    rest[end - 1] = '\n'
    at += prefix_size + end
  }

  at
}

// Numbers below this are looked up.
const small_limit = 1 << 14

// Each small number's digits and a comma, with their count in the top three bits.
const small_cells: List<u64> = List.filled_by(small_limit, n => {
  cell = "{n},"
  cell.bytes.load_le64_padded() | (u64(cell.size) << 61)
})

// Writes the entry's numbers at `start`, each with a comma after it, and returns where they end.
inline fn write_numbers(edit bytes: [u8], start: Size, entry: Entry, cells: [u64]) -> Size {
  require bytes.size == longest_rest, start <= 10, cells.size == small_limit

  short = entry.demand - entry.supplied
  numbers = [
    entry.opening,
    entry.ordered,
    entry.delivered,
    entry.demand,
    entry.supplied,
    short,
    entry.closing,
    entry.on_order,
  ]
  all_bits =
    entry.opening | entry.ordered | entry.delivered | entry.demand | entry.closing | entry.on_order
  if not (0 <= all_bits < small_limit) { return write_any(edit bytes, start, numbers) }

  var at = start
  for k in 0..8 {
    cell = cells[numbers[k]]
    bytes.store_le64(at, cell)
    at += Int(cell >> 61)
  }

  at
}

fn write_any(edit bytes: [u8], start: Size, numbers: [Int; 8]) -> Size {
  var at = start
  for number in numbers { at = write_number(edit bytes, at, number) }
  at
}

fn write_number(edit bytes: [u8], at: Size, number: Int) -> Size {
  if number < small_limit {
    bytes.store_le64(at, small_cells[number])
    return at + Int(small_cells[number] >> 61)
  }

  end = at + number.ilog10() + 1
  var rest = number
  for place in reverse at..end {
    bytes[place] = u8('0' + rest % 10)
    rest /= 10
  }

  bytes[end] = ','
  end + 1
}
