// Codes the part numbers of one leaf.
//
// Neighbors are usually listed near each other. So if it saves room, a leaf has its least number in
// whole bytes, and then each part's difference from that. Otherwise it has the numbers themselves.
part proofs/numbers

import cursor/low_bits { bit_at, number_at }
import ./fields { same_bytes }
import ./pairs
import ./row { Cells, Lane, Lanes, fan_out }
import ./span { max_bits }

// Half of the bits that each difference takes, or `whole`. A difference can then be read as a pair.
pub type Form = u8 where it < 32

const whole: Form = max_bits + 1

// Reading numbers may touch this many bytes after them.
pub const padding = pairs.read_size

// The bits that a whole number takes.
pub type Width = Int where 0 <= it <= 56

pub inline fn width_for(part_count: Size) -> Width { u64(max(part_count - 1, 0)).bit_width() }

// The bytes that a leaf's least number takes, and the bits for each part after it.
data Layout { base_size: Size, width: Width }

inline fn Layout.new(form: Form, whole_width: Width) -> Layout {
  Layout {
    base_size: if form >= whole { 0 } else { (whole_width + 7) >> 3 },
    width: if form >= whole { whole_width } else { 2 * Int(form) },
  }
}

// One of the numbers that are coded from byte `at` on.
pub spec fn number_in(bytes: [u8], at: Int, form: Form, whole_width: Width, index: Int) -> Int {
  claim result >= 0

  layout = Layout(form, whole_width)
  number_at(bytes, 8 * at, 8 * layout.base_size)
    + number_at(bytes, 8 * (at + layout.base_size) + index * layout.width, layout.width)
}

pub spec fn are_at(numbers: [Int], bytes: [u8], at: Int, form: Form, whole_width: Width) -> Bool {
  opaque

  every i, number in numbers { number_in(bytes, at, form, whole_width, i) == number }
}

// Codes some numbers in the form that takes the least room, and returns that form. `out` has to be
// long enough for whole numbers, with 8 bytes to spare.
pub inline fn write(edit out: [u8], numbers: [Int], whole_width: Width) -> Form {
  require numbers.size <= fan_out

  claim 8 * size(result, numbers.size, whole_width) <= numbers.size * whole_width + 7
  claim size(result, numbers.size, whole_width) <= out.size
  claim are_at(numbers, out, 0, result, whole_width)

  var least = Int.max_value(), most = 0
  for i, number in numbers {
    invariant every earlier in numbers[..i] { least <= earlier <= most }

    (least, most) = (min(least, number), max(most, number))
  }

  if not (0 <= least <= most < 1 << whole_width) { panic("a number isn't a part's") }

  short = u8(min((u64(most - least).bit_width() + 1) >> 1, Int(whole)))
  is_smaller = size(short, numbers.size, whole_width) < size(whole, numbers.size, whole_width)
  (form, base) = if is_smaller { (short, least) } else { (whole, 0) }
  layout = Layout(form, whole_width)
  prove most - base < 1 << layout.width
  out.store_le64(0, u64(base))
  proof base_reads_back(out, base, layout.base_size)

  // `word` has the bits from the start of byte `at`.
  var at = layout.base_size, word = u64(0), used = 0
  for i, number in numbers {
    invariant 8 * at + used == 8 * layout.base_size + i * layout.width
    invariant number_at(out, 0, 8 * layout.base_size) == base
    invariant has_differences(out, layout, numbers[..i], base)

    spec (before, earlier_word, earlier_used) = (out, word, used)
    word |= u64(number - base) << used
    used += layout.width
    out.store_le64(at, word)
    proof appended(before, out, at, earlier_word, earlier_used, u64(number - base), layout.width)
    proof differences_stay(before, out, layout, numbers[..i], base)
    (at, word, used) = (at + (used >> 3), word >> (used & ~7), used & 7)
  }

  form
}

pub inline fn size(form: Form, count: Size, whole_width: Width) -> Size {
  require count <= fan_out

  claim never panics

  layout = Layout(form, whole_width)
  layout.base_size + ((count * layout.width + 7) >> 3)
}

// Returns one of the numbers that are coded from byte `at` on.
pub inline fn get(bytes: [u8], at: Size, form: Form, whole_width: Width, index: Size) -> Size {
  claim result == number_in(bytes, at, form, whole_width, index)

  layout = Layout(form, whole_width)
  base = field(bytes, 8 * at, 8 * layout.base_size)
  base + field(bytes, 8 * (at + layout.base_size) + index * layout.width, layout.width)
}

pub const overrun = 8

// Puts the numbers of some lanes at the start of `out`. It may overwrite `overrun` more items.
pub inline fn select(
  bytes: [u8],
  at: Size,
  form: Form,
  whole_width: Width,
  lanes: Lanes,
  edit out: [Int],
) {
  claim every lane in 0..fan_out {
    if lanes.has(lane) {
      lanes.place_of(lane) < out.size
        and out[lanes.place_of(lane)] == number_in(bytes, at, form, whole_width, lane)
    }
  }

  if form >= whole {
    var count = 0, left = lanes.mask
    while left != 0 {
      invariant every done in 0..fan_out {
        if lanes.has(done) and not has_bit(left, done) {
          lanes.place_of(done) < count <= out.size
            and out[lanes.place_of(done)] == number_in(bytes, at, form, whole_width, done)
        }
      }

      decreases left

      proof next_lane(lanes, left, count)
      out[count] = field(bytes, 8 * at + left.trailing_zeros() * whole_width, whole_width)
      (count, left) = (count + 1, left & (left - 1))
    }

    return
  }

  base_size = Layout(form, whole_width).base_size
  base = field(bytes, 8 * at, 8 * base_size)
  differences = pairs.read_joined(bytes, at + base_size, form)
  (low, high) = (u8.wrap(lanes.mask), u8.wrap(lanes.mask >> 8))
  select_eight(base, differences, 0, low, edit out[..8])
  select_eight(base, differences, 8, high, edit out[low.count_ones()..low.count_ones() + 8])
  prove every lane in 0..fan_out {
    if lanes.has(lane) {
      lanes.place_of(lane) < out.size and out[lanes.place_of(lane)] == base + differences[lane]
    }
  } by {
    place_in_half(lanes, lane)
  }
}

// Selects among the eight differences from lane `first` on.
inline fn select_eight(base: Size, differences: Cells, first: Size, mask: u8, edit out: [Int]) {
  require first <= 8, out.size == 8

  claim every bit in 0..8 {
    if has_bit(mask, bit) {
      out[bits_below(mask, bit)] == base + differences[first + bit]
    }
  }

  var eight = [i32(0); 8], chosen = [i32(0); 8]
  for k in 0..8 { eight[k] = differences[first + k] }
  for k in 0..8 { chosen[k] = eight[Int(set_bits[Int(mask)][k] & 7)] }
  for k in 0..8 { out[k] = base + Int(chosen[k]) }
  proof set_bits_are_right(mask)
}

// For each byte, this lists the bits that are set.
const set_bits = all_set_bits()

fn all_set_bits() -> [[u8; 8]; 256] {
  var all = [[u8(0); 8]; 256]
  for byte in 0..256 {
    var count = 0
    for bit in 0..8 {
      if (byte >> bit) & 1 == 0 { continue }
      all[byte][count] = u8(bit)
      count += 1
    }
  }

  all
}

inline fn field(bytes: [u8], first_bit: Size, width: Width) -> Size {
  claim result == number_at(bytes, first_bit, width)

  word = bytes.load_le64(first_bit >> 3)
  proof low_bits.load_matches(bytes, first_bit >> 3)
  proof low_bits.field_is_number(word, bytes, 8 * (first_bit >> 3), first_bit & 7, width)
  Int((word >> (first_bit & 7)) & ((u64(1) << width) - 1))
}

// Numbers are wherever their bytes are.
pub proof fn stay_at(
  numbers: [Int],
  was: [u8],
  from: Int,
  now: [u8],
  to: Int,
  form: Form,
  whole_width: Width,
) {
  require numbers.size <= fan_out, are_at(numbers, was, from, form, whole_width)
  require same_bytes(was, from, now, to, size(form, numbers.size, whole_width))

  claim are_at(numbers, now, to, form, whole_width)

  (layout, room) = (Layout(form, whole_width), size(form, numbers.size, whole_width))
  fields.same_number(was, from, now, to, room, 0, 8 * layout.base_size)
  prove every i, number in numbers { number_in(now, to, form, whole_width, i) == number } by {
    fields.same_number(
      was,
      from,
      now,
      to,
      room,
      8 * layout.base_size + i * layout.width,
      layout.width,
    )
  }
}
