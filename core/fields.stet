// Facts about numbers that are a few bits wide, for the proofs about the format.
import cursor/low_bits { number_at }

// Two lists have the same `size` bytes, at a place in each.
pub spec fn same_bytes(a: [u8], a_at: Int, b: [u8], b_at: Int, size: Int) -> Bool {
  0 <= size
    and 0 <= a_at <= a.size - size
    and 0 <= b_at <= b.size - size
    and every i in a_at..a_at + size { a[i] == b[i - a_at + b_at] }
}

pub proof fn same_number(
  a: [u8],
  a_at: Int,
  b: [u8],
  b_at: Int,
  size: Int,
  first_bit: Int,
  width: Int,
) {
  require same_bytes(a, a_at, b, b_at, size), 0 <= first_bit, first_bit + width <= 8 * size

  claim number_at(a, 8 * a_at + first_bit, width) == number_at(b, 8 * b_at + first_bit, width)

  low_bits.slice_has_same_number(a, a_at, a_at + size, first_bit, width)
  low_bits.slice_has_same_number(b, b_at, b_at + size, first_bit, width)
}

pub spec fn has_word(bytes: [u8], at: Int, word: i32) -> Bool {
  0 <= at <= bytes.size - 4 and word == i32.wrap(bytes.load_le32(at))
}

pub proof fn field_of_word(word: i32, bytes: [u8], at: Int, start: Int, width: Int) {
  require has_word(bytes, at, word), 0 <= start, 0 <= width <= 16, start + width <= 31

  claim number_at(bytes, 8 * at + start, width) == (word >> start) & ((i32(1) << width) - 1)

  field_of_le32(bytes, at, start, width)
}

pub proof fn field_of_le32(bytes: [u8], at: Int, start: Int, width: Int) {
  require 0 <= at <= bytes.size - 4, 0 <= start, 0 <= width, start + width <= 32

  claim number_at(bytes, 8 * at + start, width)
    == (u64(bytes.load_le32(at)) >> start) & low_bits.low_mask(width)

  word = u64(bytes.load_le32(at))

  low_bits.field_is_number(word, bytes, 8 * at, start, width)
}
