// Why the words that are stored spell the trace's rows.
part of stock_trace

spec fn numbers_of(entry: Entry) -> [Int] {
  [
    entry.opening,
    entry.ordered,
    entry.delivered,
    entry.demand,
    entry.supplied,
    entry.demand - entry.supplied,
    entry.closing,
    entry.on_order,
  ]
}

spec fn is_writable(entry: Entry) -> Bool {
  every number in numbers_of(entry) { number >= 0 }
}

spec fn is_cell(word: u64, number: Int) -> Bool {
  word.le_bytes()[..Int(word >> 61)] == cell_of(number)
}

spec fn are_cells(words: [u64]) -> Bool {
  every number, word in words { is_cell(word, number) }
}

// What's left to write of a number, which is nothing once it's down to 0.
spec fn digits_of(rest: Int) -> [u8] {
  if rest <= 0 { [] } else { decimal(rest) }
}

proof fn digit_count(number: Int) {
  require 1 <= number <= Int.max_value()
  claim decimal(number).size == number.ilog10() + 1
}

spec fn Part.text(self) -> [u8] { @word.le_bytes()[..min(@size, 8)] }

spec fn lead_of(prefix: [u8], day_of_month: Int, part: Part) -> [u8] {
  prefix + (two_digits.get(day_of_month) else 0).le_bytes() + part.text()
}

spec fn line_of(entry: Entry) -> [u8] {
  cells_of(numbers_of(entry), 7) + signed_decimal(entry.on_order) + "\n"
}

spec fn rest_of(day_digits: u16, part: Part, entry: Entry) -> [u8] {
  day_digits.le_bytes() + part.text() + line_of(entry)
}

proof fn entry_is_written(sheet: Sheet, day: Int, entry: Entry) {
  require day >= 0, sheet.replay.has_entry(day, entry)
  claim is_writable(entry) and sheet.row(day) == sheet.lead(day) + line_of(entry)

  rules.keeps_its_promises(sheet.replay, day)
}

proof fn rows_join(sheet: Sheet, start: Int, middle: Int, end: Int) {
  require start <= middle <= end
  decreases end - middle
  claim sheet.rows(start, end) == sheet.rows(start, middle) + sheet.rows(middle, end)

  if middle < end { rows_join(sheet, start, middle, end - 1) }
}

// The prefix, apart from its year and month.
spec fn has_name(prefix: [u8], name: [u8]) -> Bool {
  prefix.size >= name.size + 9
    and prefix[..name.size] == name
    and prefix[name.size] == ','
    and prefix[name.size + 5] == '-'
    and prefix[name.size + 8] == '-'
}

spec fn has_digits(prefix: [u8], at: Int, number: Int) -> Bool {
  0 <= at <= prefix.size - 2 and prefix[at..at + 2] == (two_digits.get(number) else 0).le_bytes()
}

spec fn has_month(prefix: [u8], name: [u8], date: time.Date) -> Bool {
  has_name(prefix, name)
    and has_digits(prefix, name.size + 1, date.year / 100)
    and has_digits(prefix, name.size + 3, date.year % 100)
    and has_digits(prefix, name.size + 6, date.month)
}

fn are_digit_pairs(words: [u16]) -> Bool {
  claim if result {
    every number, word in words { word.le_bytes() == zero_padded(number, 2) }
  }

  for number, word in words {
    if word.le_bytes()[..] != Int(number).zero_pad(2).bytes { return false }
  }

  true
}

const two_digits_are_right: Bool = are_digit_pairs(two_digits)

proof fn digit_pair_is_right(number: Int) {
  require 0 <= number < 100
  claim two_digits_are_right
  claim two_digits[number].le_bytes() == zero_padded(number, 2)
}

proof fn year_is_two_pairs(year: Int) {
  require 0 <= year <= 9999
  claim zero_padded(year, 4) == zero_padded(year / 100, 2) + zero_padded(year % 100, 2)
}

proof fn lead_is_right(
  sheet: Sheet,
  prefix: [u8],
  today: Int,
  day: Int,
  date: time.Date,
  part: Part,
) {
  spec day_of_month = date.day + day - today

  require sheet.first_date is some(first) and time.epoch_day(date) == time.epoch_day(first) + today
  require has_month(prefix, sheet.name, date), day >= today
  require day_of_month <= time.days_in_month(date.year, date.month)
  require part == if day < sheet.split { choose } else { check }

  claim sheet.lead(day) == lead_of(prefix[..sheet.name.size + 9], day_of_month, part)

  spec later = time.Date { ..date, day: day_of_month }
  time.epoch_day_round_trip(later)
  prove time.epoch_day(later) == time.epoch_day(date) + day - today
  prove sheet.date(day) == time.date_text(later)
  digit_pair_is_right(date.year / 100)
  digit_pair_is_right(date.year % 100)
  digit_pair_is_right(date.month)
  digit_pair_is_right(day_of_month)
  year_is_two_pairs(date.year)
  prove choose.text() == ",choose,".bytes and check.text() == ",check,".bytes
}
