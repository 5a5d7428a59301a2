import sim

test "any stretch of the numbers comes back" (size: u8, skipped: u8) {
  scale = sim.one_of([2, 256, 257, 5000, 1 << 32])
  numbers = List.filled_by(Int(size) + 1, _ => u32(Sim.below(scale)))
  start = Int(skipped) % numbers.size
  wanted = numbers[start..].first_items(sim.one_of([1, 7, group_size]))

  stored = Packed.of(numbers)
  var found = stored.low_bytes(start, wanted.size).map(byte => u32(byte))
  stored.each_high_bit(start, wanted.size, (k, bit) => { found[k] += bit })
  expect found == wanted
}

expect Packed.of([255, 0]).planes.is_empty()
expect Packed.of([511, 0]).planes.size == 1
