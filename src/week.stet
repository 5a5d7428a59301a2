// The days of the week on which a supplier takes orders, and delivers them.
part proofs/week

import ./rules { first_among, is_among }

// `bits` has each day of one week, from the lowest up, and the weeks after it are the same. A week
// starts on Monday, until `starting_on` moves it.
pub data Weekdays { bits: u8 } where 1 <= bits <= 127

pub const every_day = Weekdays { bits: 127 }

const names: [Str] = ["mon", "tue", "wed", "thu", "fri", "sat", "sun"]

pub table Problem | message: Str {
  unknown         | "must be weekdays, such as mon thu"
  repeated        | "has a weekday twice"
}

// Reads a cell such as "mon thu". A blank one means all seven.
pub fn Weekdays.parse(cell: Str) -> Weekdays {
  var bits: u8 = 0
  for word in cell.split(' ') {
    if word.is_empty() { continue }
    day = names.find_where(name => word.equals_no_case_ascii(name)) else fail Problem.unknown
    if (bits >> day) & 1 == 1 { fail Problem.repeated }
    bits |= u8(1) << day
  }

  if bits == 0 { every_day } else { Weekdays { bits } }
}

// Returns the same days, in a week that starts `offset` days later.
pub fn Weekdays.starting_on(self, offset: Size) -> Weekdays {
  claim every day: Int { is_among(result, day) == is_among(self, offset + day) }

  moved = Weekdays { bits: u8(@bits_from(offset) & 127) }
  prove every day: Int { is_among(moved, day) == is_among(self, offset + day) } by {
    week_moves(self, offset, moved, day)
  }

  moved
}

// Returns a bit for `day`, and for each of at least six days after it.
inline fn Weekdays.bits_from(self, day: Size) -> u32 { (u32(@bits) * 129) >> (day % 7) }

pub inline fn Weekdays.has(self, day: Size) -> Bool {
  claim result == is_among(self, day)

  @bits_from(day) & 1 == 1
}

// Returns how many days it is from `day` to the first of these days that's on or after it.
pub inline fn Weekdays.wait_from(self, day: Size) -> Size {
  claim result < 7 and day + result == first_among(self, day)

  proof lowest_bit_is_first(self, day)
  @bits_from(day).trailing_zeros()
}

// Returns the longest run of days that aren't among these, which may span two weeks.
pub fn Weekdays.longest_gap(self) -> Size {
  var longest = 0
  for day in 0..7 { longest = max(longest, @wait_from(day)) }
  longest
}
