// Reads and writes sixteen pairs of small numbers at once. They're packed from the lowest bit up.
import cursor/low_bits { number_at }
import ./fields { has_word, same_bytes }
import ./row { Cells, Lane, fan_out }
import ./span { Bits, max_bits }

// A read touches this many bytes, however few the pairs take.
pub const read_size = 34

// The whole bytes that some pairs take.
pub spec fn field_size(count: Int, bits: Int) -> Int { (2 * count * bits).ceil_div(8) }

pub inline fn pairs_size(count: Int, bits: Int) -> Int {
  claim result == field_size(count, bits)

  (count * bits + 3) >> 2
}

pub data Pairs { low: Cells, high: Cells }

// These are what's in a lane of the pairs that start at byte `at`.
pub spec fn low_in(bytes: [u8], at: Int, bits: Int, lane: Int) -> Int {
  number_at(bytes, 8 * at + 2 * bits * lane, bits)
}

pub spec fn high_in(bytes: [u8], at: Int, bits: Int, lane: Int) -> Int {
  number_at(bytes, 8 * at + 2 * bits * lane + bits, bits)
}

// The first `count` of these pairs are in the bytes from `at` on.
pub spec fn Pairs.are_at(self, bytes: [u8], at: Int, bits: Int, count: Int) -> Bool {
  every lane in 0..min(count, fan_out) {
    @low[lane] == low_in(bytes, at, bits, lane) and @high[lane] == high_in(bytes, at, bits, lane)
  }
}

pub inline fn Pairs.read(bytes: [u8], at: Size, bits: Bits) -> Pairs {
  claim result.are_at(bytes, at, bits, fan_out)

  words = words_of_pairs(bytes, at, bits)
  var low = [i32(0); fan_out], high = [i32(0); fan_out]
  for lane in 0..fan_out {
    proof places_are_right(bits, lane)
    proof fields.field_of_word(
      words[lane],
      bytes,
      at + 2 * (2 * bits * lane / 16),
      2 * bits * lane % 16,
      bits,
    )
    proof fields.field_of_word(
      words[lane],
      bytes,
      at + 2 * (2 * bits * lane / 16),
      2 * bits * lane % 16 + bits,
      bits,
    )
    low[lane] = (words[lane] >> Int(places[bits].low_shifts[lane])) & places[bits].masks[lane]
    high[lane] = (words[lane] >> Int(places[bits].high_shifts[lane])) & places[bits].masks[lane]
  }

  Pairs { low, high }
}

// This is `read` for 8 bits, and is quicker.
pub inline fn Pairs.read_bytes(bytes: [u8], at: Size) -> Pairs {
  claim result.are_at(bytes, at, 8, fan_out)

  field = bytes[at..at + 2 * fan_out]
  var low = [i32(0); fan_out], high = [i32(0); fan_out]
  for lane in 0..fan_out {
    proof low_bits.byte_is_number(bytes, at + 2 * lane)
    proof low_bits.byte_is_number(bytes, at + 2 * lane + 1)
    pair = i32(field.load_le16(2 * lane))
    (low[lane], high[lane]) = (pair & 0xff, pair >> 8)
  }

  Pairs { low, high }
}

// Reads each pair as one number, of twice the bits.
pub inline fn read_joined(bytes: [u8], at: Size, bits: Bits) -> Cells {
  claim every lane in 0..fan_out {
    result[lane] == number_at(bytes, 8 * at + 2 * bits * lane, 2 * bits)
  }

  words = words_of_pairs(bytes, at, bits)
  mask = (i32(1) << (2 * bits)) - 1
  var joined = [i32(0); fan_out]
  for lane in 0..fan_out {
    proof places_are_right(bits, lane)
    proof fields.field_of_word(
      words[lane],
      bytes,
      at + 2 * (2 * bits * lane / 16),
      2 * bits * lane % 16,
      2 * bits,
    )
    joined[lane] = (words[lane] >> Int(places[bits].low_shifts[lane])) & mask
  }

  joined
}

// A pair has at most 16 bits. So it's wholly inside one of the field's 32-bit words, or one of
// those that start two bytes later. This returns that word, for each lane.
inline fn words_of_pairs(bytes: [u8], at: Size, bits: Bits) -> Cells {
  claim every lane in 0..fan_out {
    has_word(bytes, at + 2 * (2 * bits * lane / 16), result[lane])
  }

  field = bytes[at..at + read_size]
  var all = [i32(0); 16], words = [i32(0); fan_out]
  for k in 0..8 { all[k] = i32.wrap(field.load_le32(4 * k)) }
  for k in 0..8 { all[8 + k] = i32.wrap(field.load_le32(2 + 4 * k)) }
  prove every k in 0..8 {
    has_word(bytes, at + 4 * k, all[k]) and has_word(bytes, at + 2 + 4 * k, all[8 + k])
  }

  for lane in 0..fan_out {
    proof places_are_right(bits, lane)
    words[lane] = all[Int(places[bits].words[lane] & 15)]
  }

  words
}

type Under32 = u32 where it < 32

// Where each lane's pair is.
data Places {
  words: [u32; fan_out] = [0; fan_out],
  low_shifts: [Under32; fan_out] = [0; fan_out],
  high_shifts: [Under32; fan_out] = [0; fan_out],
  masks: Cells = [0; fan_out],
}

const places = places_for_each_width()

fn places_for_each_width() -> [Places; max_bits + 1] {
  var all = [Places {}; max_bits + 1]
  for bits in 0..=max_bits {
    for lane in 0..fan_out {
      first_bit = 2 * bits * lane
      all[bits].words[lane] = u32(first_bit / 32 + first_bit / 16 % 2 * 8)
      all[bits].low_shifts[lane] = u32(first_bit % 16)
      all[bits].high_shifts[lane] = u32(first_bit % 16 + bits)
      all[bits].masks[lane] = i32((1 << bits) - 1)
    }
  }

  all
}

proof fn places_are_right(bits: Bits, lane: Lane) {
  spec first_bit = 2 * bits * lane
  claim places[bits].words[lane] == first_bit / 32 + first_bit / 16 % 2 * 8
    and 0 <= first_bit <= 240
  claim places[bits].low_shifts[lane] == first_bit % 16
  claim places[bits].high_shifts[lane] == first_bit % 16 + bits
  claim places[bits].masks[lane] == (1 << bits) - 1
}

// Writes all sixteen pairs. It may also overwrite the 8 bytes after them.
pub inline fn Pairs.write(self, edit out: [u8], at: Size, bits: Bits) {
  proved require every lane in 0..fan_out {
    0 <= @low[lane] < 1 << bits and 0 <= @high[lane] < 1 << bits
  }

  claim at <= out.size and out[..at] == (old out)[..at]
  claim @are_at(out, at, bits, fan_out)

  var joined = [u16(0); fan_out]
  for lane in 0..fan_out { joined[lane] = u16(@low[lane] | (@high[lane] << bits)) }

  // Four pairs take as many bytes as an offset has bits.
  for quarter in 0..4 {
    invariant quarter == 0 or (at + quarter * bits <= out.size and out[..at] == (old out)[..at])
    invariant quarter > 0 or out == old out
    invariant @are_at(out, at, bits, 4 * quarter)

    var word = u64(0)
    for k in 0..4 { word |= u64(joined[4 * quarter + k]) << (2 * bits * k) }

    spec before = out
    out.store_le64(at + quarter * bits, word)
    proof stay_at(before, at, out, at, bits, 4 * quarter)
    prove every k in 0..4 {
      @low[4 * quarter + k] == low_in(out, at, bits, 4 * quarter + k)
        and @high[4 * quarter + k] == high_in(out, at, bits, 4 * quarter + k)
    } by {
      low_bits.stored_word_matches(word, out, at + quarter * bits)
      @word_has_pair(word, bits, 4 * quarter, k)
      low_bits.field_is_number(word, out, 8 * (at + quarter * bits), 2 * bits * k, bits)
      low_bits.field_is_number(word, out, 8 * (at + quarter * bits), 2 * bits * k + bits, bits)
    }
  }
}

spec fn Pairs.joined(self, lane: Lane, bits: Bits) -> u64 {
  u64.wrap(@low[lane] | (@high[lane] <<% bits))
}

proof fn Pairs.word_has_pair(self, word: u64, bits: Bits, first: Int, k: Int) {
  require 0 <= first <= 12, 0 <= k < 4
  require every lane in 0..fan_out { 0 <= @low[lane] < 1 << bits and 0 <= @high[lane] < 1 << bits }
  require word
    == @joined(first, bits)
      | (@joined(first + 1, bits) <<% (2 * bits))
      | (@joined(first + 2, bits) <<% (4 * bits))
      | (@joined(first + 3, bits) <<% (6 * bits))

  claim (word >> (2 * bits * k)) & low_bits.low_mask(bits) == @low[first + k] by { cases bits }
  claim (word >> (2 * bits * k + bits)) & low_bits.low_mask(bits) == @high[first + k] by {
    cases bits
  }
}

// Pairs are wherever their bytes are.
pub proof fn stay_at(was: [u8], from: Int, now: [u8], to: Int, bits: Bits, count: Int) {
  require 0 <= count <= fan_out, same_bytes(was, from, now, to, field_size(count, bits))

  claim every lane in 0..count {
    low_in(now, to, bits, lane) == low_in(was, from, bits, lane)
      and high_in(now, to, bits, lane) == high_in(was, from, bits, lane)
  } by {
    fields.same_number(was, from, now, to, field_size(count, bits), 2 * bits * lane, bits)
    fields.same_number(was, from, now, to, field_size(count, bits), 2 * bits * lane + bits, bits)
  }
}
