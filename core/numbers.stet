// Codes the part numbers of one leaf.
//
// Neighbors are usually listed near each other. So if it saves room, a leaf has its least number in
// whole bytes, and then each part's difference from that. Otherwise it has the numbers themselves.
import ./pairs
import ./row { Lanes, fan_out }
import ./span { max_bits }

// Half of the bits that each difference takes, or `whole`. A difference can then be read as a pair.
pub type Form = u8 where it < 32

const whole: Form = max_bits + 1

// Reading numbers may touch this many bytes after them.
pub const padding = pairs.read_size

// Returns the bits that a whole number takes.
pub inline fn width_for(part_count: Size) -> Size { u64(max(part_count - 1, 0)).bit_width() }

// The bytes that a leaf's least number takes, and the bits for each part after it.
data Layout { base_size: Size, width: Size }

inline fn Layout.new(form: Form, whole_width: Size) -> Layout {
  Layout {
    base_size: if form == whole { 0 } else { (whole_width + 7) >> 3 },
    width: if form == whole { whole_width } else { 2 * Int(form) },
  }
}

// Codes some numbers in the form that takes the least room, and returns that form. `out` has to be
// long enough for whole numbers, with 8 bytes to spare.
pub inline fn write(edit out: [u8], numbers: [Int], whole_width: Size) -> Form {
  claim 8 * size(result, numbers.size, whole_width) <= numbers.size * whole_width + 7

  var least = Int.max_value(), most = 0
  for number in numbers { (least, most) = (min(least, number), max(most, number)) }

  short = u8(min((u64(most - least).bit_width() + 1) >> 1, Int(whole)))
  is_smaller = size(short, numbers.size, whole_width) < size(whole, numbers.size, whole_width)
  (form, base) = if is_smaller { (short, least) } else { (whole, 0) }
  layout = Layout(form, whole_width)
  out.store_le64(0, u64(base))

  // `word` has the bits from the start of byte `at`.
  var at = layout.base_size, word = u64(0), used = 0
  for number in numbers {
    word |= u64(number - base) << used
    used += layout.width
    out.store_le64(at, word)
    (at, word, used) = (at + (used >> 3), word >> (used & ~7), used & 7)
  }

  form
}

pub inline fn size(form: Form, count: Size, whole_width: Size) -> Size {
  layout = Layout(form, whole_width)
  layout.base_size + ((count * layout.width + 7) >> 3)
}

// Returns one of the numbers that are coded at the start of `bytes`.
pub inline fn get(bytes: [u8], form: Form, whole_width: Size, index: Size) -> Size {
  layout = Layout(form, whole_width)
  base = field(bytes, 0, 8 * layout.base_size)
  base + field(bytes, 8 * layout.base_size + index * layout.width, layout.width)
}

pub const overrun = 8

// Puts the numbers of some lanes at the start of `out`. It may overwrite `overrun` more items.
pub inline fn select(
  bytes: [u8],
  at: Size,
  form: Form,
  whole_width: Size,
  lanes: Lanes,
  edit out: [Int],
) {
  if form >= whole {
    var count = 0
    for lane in lanes {
      out[count] = field(bytes, 8 * at + lane * whole_width, whole_width)
      count += 1
    }

    return
  }

  base_size = Layout(form, whole_width).base_size
  base = field(bytes, 8 * at, 8 * base_size)
  differences = pairs.read_joined(bytes, at + base_size, form)
  for half in 0..2 {
    start = if half == 0 { 0 } else { (lanes.mask & 0xff).count_ones() }
    mask = Int((lanes.mask >> (8 * half)) & 0xff)
    var eight = [i32(0); 8], chosen = [i32(0); 8]
    for k in 0..8 { eight[k] = differences[8 * half + k] }
    for k in 0..8 { chosen[k] = eight[Int(set_bits[mask][k] & 7)] }
    edit places = out[start..start + 8]
    for k in 0..8 { places[k] = base + Int(chosen[k]) }
  }
}

// For each byte, this lists the bits that are set.
const set_bits = all_set_bits()

fn all_set_bits() -> [[u8; 8]; 256] {
  var all = [[u8(0); 8]; 256]
  for byte in 0..256 {
    var count = 0
    for bit in 0..8 {
      if (byte >> bit) & 1 == 0 { continue }
      all[byte][count] = u8(bit)
      count += 1
    }
  }

  all
}

inline fn field(bytes: [u8], first_bit: Size, width: Size) -> Size {
  Int((bytes.load_le64(first_bit >> 3) >> (first_bit & 7)) & ((u64(1) << width) - 1))
}
