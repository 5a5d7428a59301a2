import sim

test "any stretch of the numbers comes back" (size: u8, skipped: u8) {
  scale = sim.one_of([2, 256, 257, 5000, 1 << 32])
  numbers = List.filled_by(Int(size) + 1, _ => u32(Sim.below(scale)))
  start = Int(skipped) % numbers.size
  wanted = numbers[start..].first_items(sim.one_of([1, 7, group_size]))

  var found = List.filled(wanted.size, u32(0))
  Packed.of(numbers).visit(start, wanted.size, (k, part) => { found[k] += part })
  expect found == wanted
}

expect Packed.of([255, 0]).planes.is_empty()
expect Packed.of([511, 0]).planes.size == 1
