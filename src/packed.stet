// A list of numbers that are mostly small, in little more than a byte each.
import masks

// The most numbers that one call of `each_high_bit` can take, which is how many bits a plane's word
// has.
pub const group_size = 64

// Every number has its low byte in `low`. Each higher bit that any of them needs has a *plane*,
// with one bit for each number and a spare word at the end. So numbers below 512 take nine bits.
pub type Packed { low: List<u8>, planes: List<List<u64>> }

pub simd fn Packed.of(numbers: [u32]) -> Packed {
  var low = List.filled(numbers.size, u8(0)), used_bits: u32 = 0
  for at, number in numbers {
    low[at] = u8.wrap(number)
    used_bits |= number
  }

  var planes = List<List<u64>>()
  for place in 8..used_bits.bit_width() { planes.push(plane_of(numbers, u32(1) << place)) }
  Packed { low, planes }
}

inline fn plane_of(numbers: [u32], bit: u32) -> List<u64> {
  whole_words = numbers.size / group_size
  var plane = List.filled(whole_words + 2, u64(0))
  for word in 0..whole_words {
    group = numbers[word * group_size..][..group_size]
    plane[word] = masks.bitmask_x64(k => group[k] & bit != 0)
  }

  for k, number in numbers[whole_words * group_size..] {
    plane[whole_words] |= u64(number & bit != 0) << k
  }

  plane
}

pub inline fn Packed.low_bytes(self, start: Size, count: Size) -> [u8] {
  @low[start..start + count]
}

// Calls `add(k, bit)` for each bit above the low byte that's set in number `start + k`.
pub inline fn Packed.each_high_bit(self, start: Size, count: Size, add: fn(Int, u32)) {
  require 1 <= count <= group_size

  (word, skipped) = (start / group_size, start % group_size)
  for place, plane in @planes {
    var bits = (plane[word] >> skipped) | (plane[word + 1] <<% 1 <<% (63 - skipped))
    bits &= u64.max_value() >> (group_size - count)
    while bits != 0 {
      add(masks.first_set_bit(bits), u32(256) << place)
      bits = masks.clear_first_set_bit(bits)
    }
  }
}

pub inline fn Packed.prefetch(self, start: Size, count: Size) {
  @low.prefetch(start)
  @low.prefetch(start + count - 1)
  for plane in @planes { plane.prefetch(start / group_size) }
}
