// Why a week's bits, written out twice and shifted, are the days from any day on.
part of week

proof fn bit_is_day(days: Weekdays, start: Size, ahead: Int) {
  require 0 <= ahead < 7
  claim ((days.bits_from(start) >> ahead) & 1 == 1) == is_among(days, start + ahead)

  spec first = start % 7
  bit_wraps(days.bits, first, ahead)
}

proof fn bit_wraps(bits: u8, first: Int, ahead: Int) {
  require bits <= 127, 0 <= first < 7, 0 <= ahead < 7

  spec place = if first + ahead < 7 { first + ahead } else { first + ahead - 7 }
  claim (((u32(bits) * 129) >> first) >> ahead) & 1 == (bits >> place) & 1 by bits
}

proof fn week_moves(days: Weekdays, offset: Size, moved: Weekdays, day: Int) {
  require moved.bits == days.bits_from(offset) & 127
  claim is_among(moved, day) == is_among(days, offset + day)

  spec ahead = day.floor_mod(7)
  bit_is_day(days, offset, ahead)
  prove (moved.bits >> ahead) & 1 == (days.bits_from(offset) >> ahead) & 1
}

proof fn lowest_bit_is_first(days: Weekdays, day: Size) {
  claim days.bits_from(day).trailing_zeros() == first_among(days, day) - day

  spec wait = first_among(days, day) - day
  prove every ahead in 0..=wait {
    ((days.bits_from(day) >> ahead) & 1 == 1) == (ahead == wait)
  } by {
    bit_is_day(days, day, ahead)
  }
}
