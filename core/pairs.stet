// Reads sixteen pairs of small numbers at once. The pairs are packed from the lowest bit up.
import ./row { Cells, fan_out }
import ./span { Bits, max_bits }

// A read touches this many bytes, however few the pairs take.
pub const read_size = 34

// The whole bytes that some pairs take.
pub spec fn field_size(count: Int, bits: Int) -> Int { (2 * count * bits).ceil_div(8) }

pub inline fn pairs_size(count: Int, bits: Int) -> Int {
  claim result == field_size(count, bits)

  (count * bits + 3) >> 2
}

pub data Pairs { low: Cells, high: Cells }

pub inline fn Pairs.read(bytes: [u8], at: Size, bits: Bits) -> Pairs {
  words = words_of_pairs(bytes, at, bits)
  var low = [i32(0); fan_out], high = [i32(0); fan_out]
  for lane in 0..fan_out {
    low[lane] = (words[lane] >> Int(places[bits].low_shifts[lane])) & places[bits].masks[lane]
    high[lane] = (words[lane] >> Int(places[bits].high_shifts[lane])) & places[bits].masks[lane]
  }

  Pairs { low, high }
}

// This is `read` for 8 bits, and is quicker.
pub inline fn Pairs.read_bytes(bytes: [u8], at: Size) -> Pairs {
  field = bytes[at..at + 2 * fan_out]
  var low = [i32(0); fan_out], high = [i32(0); fan_out]
  for lane in 0..fan_out {
    pair = i32(field.load_le16(2 * lane))
    (low[lane], high[lane]) = (pair & 0xff, pair >> 8)
  }

  Pairs { low, high }
}

// Reads each pair as one number, of twice the bits.
pub inline fn read_joined(bytes: [u8], at: Size, bits: Bits) -> Cells {
  words = words_of_pairs(bytes, at, bits)
  mask = (i32(1) << (2 * bits)) - 1
  var joined = [i32(0); fan_out]
  for lane in 0..fan_out {
    joined[lane] = (words[lane] >> Int(places[bits].low_shifts[lane])) & mask
  }

  joined
}

// A pair has at most 16 bits. So it's wholly inside one of the field's 32-bit words, or one of
// those that start two bytes later. This returns that word, for each lane.
inline fn words_of_pairs(bytes: [u8], at: Size, bits: Bits) -> Cells {
  field = bytes[at..at + read_size]
  var all = [i32(0); 16], words = [i32(0); fan_out]
  for k in 0..8 { all[k] = i32.wrap(field.load_le32(4 * k)) }
  for k in 0..8 { all[8 + k] = i32.wrap(field.load_le32(2 + 4 * k)) }
  for lane in 0..fan_out { words[lane] = all[Int(places[bits].words[lane] & 15)] }
  words
}

type Under32 = u32 where it < 32

// Where each lane's pair is.
data Places {
  words: [u32; fan_out] = [0; fan_out],
  low_shifts: [Under32; fan_out] = [0; fan_out],
  high_shifts: [Under32; fan_out] = [0; fan_out],
  masks: Cells = [0; fan_out],
}

const places = places_for_each_width()

fn places_for_each_width() -> [Places; max_bits + 1] {
  var all = [Places {}; max_bits + 1]
  for bits in 0..=max_bits {
    for lane in 0..fan_out {
      first_bit = 2 * bits * lane
      all[bits].words[lane] = u32(first_bit / 32 + first_bit / 16 % 2 * 8)
      all[bits].low_shifts[lane] = u32(first_bit % 16)
      all[bits].high_shifts[lane] = u32(first_bit % 16 + bits)
      all[bits].masks[lane] = i32((1 << bits) - 1)
    }
  }

  all
}
