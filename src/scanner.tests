import sim

test "digits are read as the library reads them" (_seed: u8) {
  count = Sim.below(9)
  bytes = List.filled_by(8, at => {
    if at < count { sim.one_of("0123456789".bytes) } else { u8(Sim.below(256)) }
  })

  size = bytes.find_where(byte => not byte.is_digit()) else 8
  (word, found_size) = leading_digits(bytes.load_le64(0))
  if non_digits(word) == 0 {
    expect (value_of(word), found_size) == (u32(bytes[..size].parse_digits(10) else 0), size)
  } else {
    expect size < 8 and not ",\r\n".has(bytes[size])
  }
}

test "a name is compared to its last byte, and no further" {
  size = each(1, stride - 1, stride, stride + 1, 2 * stride + 1)
  these = List.filled(size + stride, u8('a'))
  for at in 0..these.size {
    var those = copy these
    those[at] = 'b'
    expect is_same(these, those, size) == (at >= size)
  }
}
