// Why part numbers read back as they were written.
part of numbers

// `word` has just the `used` bits that have been written in byte `at`.
spec fn is_pending(out: [u8], at: Int, word: u64, used: Int) -> Bool {
  0 <= at
    and 0 <= used < 8
    and word >> used == 0
    and (used == 0 or (at < out.size and out[at] == word))
}

spec fn has_differences(out: [u8], layout: Layout, numbers: [Int], base: Int) -> Bool {
  every i, number in numbers {
    number_at(out, 8 * layout.base_size + i * layout.width, layout.width) == number - base
  }
}

spec fn same_bits_before(a: [u8], b: [u8], end: Int) -> Bool {
  every i in 0..end { bit_at(a, i) == bit_at(b, i) }
}

proof fn base_reads_back(out: [u8], base: Int, size: Int) {
  require 0 <= size <= 7, 0 <= base < 1 << (8 * size), has_le64(out, 0, u64(base))

  claim number_at(out, 0, 8 * size) == base

  low_bits.field_is_number(u64(base), out, 0, 0, 8 * size)
}

// Storing a word with one more value keeps the bits that came before.
proof fn appended(was: [u8], now: [u8], at: Int, word: u64, used: Int, value: u64, width: Width) {
  require is_pending(was, at, word, used), value >> width == 0
  require has_le64(now, at, word | (value <<% used)), was.size == now.size, now[..at] == was[..at]

  spec stored = word | (value <<% used)
  spec end = used + width
  claim same_bits_before(was, now, 8 * at + used)
  claim number_at(now, 8 * at + used, width) == value
  claim is_pending(now, at + (end >> 3), stored >> (end & ~7), end & 7)

  low_bits.stored_word_matches(stored, now, at)
  low_bits.field_is_number(stored, now, 8 * at, used, width)
  prove (stored >> used) & low_bits.low_mask(width) == value by bits

  prove stored >> (end & ~7) >> (end & 7) == 0 by bits
}

proof fn differences_stay(was: [u8], now: [u8], layout: Layout, numbers: [Int], base: Int) {
  require has_differences(was, layout, numbers, base)
  require same_bits_before(was, now, 8 * layout.base_size + numbers.size * layout.width)

  claim has_differences(now, layout, numbers, base)
  claim number_at(now, 0, 8 * layout.base_size) == number_at(was, 0, 8 * layout.base_size)
}

// `left` has the lanes that come after the first `count`.
spec fn is_rest(lanes: Lanes, left: u32, count: Int) -> Bool {
  count == (lanes.mask & ~left).count_ones()
    and (left == 0 or left == lanes.mask & ~((left & (0 -% left)) -% 1))
}

proof fn next_lane(lanes: Lanes, left: u32, count: Int) {
  require 0 < left <= 0xffff, is_rest(lanes, left, count)

  spec lane = left.trailing_zeros()
  claim lane < fan_out and lanes.place_of(lane) == count by bits
  claim is_rest(lanes, left & (left - 1), count + 1) by bits
  claim every other in 0..fan_out {
    has_bit(left & (left - 1), other) == (has_bit(left, other) and other != lane)
  }
}

spec fn bits_below(mask: u8, bit: Int) -> Int {
  require 0 <= bit < 8

  claim 0 <= result < 8

  (mask & ((u8(1) << bit) - 1)).count_ones()
}

proof fn place_in_half(lanes: Lanes, lane: Lane) {
  require lanes.has(lane)

  spec low = u8.wrap(lanes.mask)
  spec high = u8.wrap(lanes.mask >> 8)
  claim if lane < 8 {
    has_bit(low, lane) and lanes.place_of(lane) == bits_below(low, lane) < low.count_ones()
  } else {
    has_bit(high, lane - 8)
      and lanes.place_of(lane) == low.count_ones() + bits_below(high, lane - 8)
  }
}

proof fn set_bits_are_right(mask: u8) {
  claim every bit in 0..8 {
    if has_bit(mask, bit) { set_bits[Int(mask)][bits_below(mask, bit)] == bit }
  }
}
