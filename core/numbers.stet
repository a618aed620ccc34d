// Codes the part numbers of one leaf.
//
// Neighbors are usually listed near each other. So if it saves room, a leaf has its least number in
// whole bytes, and then each part's difference from that. Otherwise it has the numbers themselves.
import hint
import ./row { Lanes, fan_out }

// Either the bits that each difference takes, or `whole`.
pub type Form = u8 where it < 32

const whole: Form = 31

// Reading numbers may touch this many bytes after them.
pub const padding = 32

// Returns the bits that a whole number takes.
pub inline fn width_for(part_count: Size) -> Size { u64(max(part_count - 1, 0)).bit_width() }

// The bytes that a leaf's least number takes, and the bits for each part after it.
data Layout { base_size: Size, width: Size }

inline fn Layout.new(form: Form, whole_width: Size) -> Layout {
  Layout {
    base_size: if form == whole { 0 } else { (whole_width + 7) >> 3 },
    width: if form == whole { whole_width } else { Int(form) },
  }
}

// Returns the form that takes the least room.
pub inline fn form_for(numbers: [Int], whole_width: Size) -> Form {
  range = (numbers.max() else 0) - (numbers.min() else 0)
  form = Form.of(u8(u64(range).bit_width())) else whole
  is_smaller = size(form, numbers.size, whole_width) < size(whole, numbers.size, whole_width)
  if is_smaller { form } else { whole }
}

pub inline fn size(form: Form, count: Size, whole_width: Size) -> Size {
  layout = Layout(form, whole_width)
  layout.base_size + ((count * layout.width + 7) >> 3)
}

// `out` has to be zeros, with 8 to spare.
pub fn write(edit out: [u8], numbers: [Int], form: Form, whole_width: Size) {
  layout = Layout(form, whole_width)
  base = if form == whole { 0 } else { numbers.min() else 0 }
  put_field(edit out, 0, base)
  for i, number in numbers {
    put_field(edit out, 8 * layout.base_size + i * layout.width, number - base)
  }
}

fn put_field(edit bytes: [u8], first_bit: Size, value: Int) {
  at = first_bit / 8
  bytes.store_le64(at, bytes.load_le64(at) | (u64(value) << (first_bit % 8)))
}

// Returns one of the numbers that are coded at the start of `bytes`.
pub inline fn get(bytes: [u8], form: Form, whole_width: Size, index: Size) -> Size {
  layout = Layout(form, whole_width)
  base = field(bytes, 0, 8 * layout.base_size)
  base + field(bytes, 8 * layout.base_size + index * layout.width, layout.width)
}

// Puts the numbers of some lanes at the start of `out`, and overwrites the rest of it.
pub inline fn select(bytes: [u8], form: Form, whole_width: Size, lanes: Lanes, edit out: [Int]) {
  require out.size == fan_out

  layout = Layout(form, whole_width)
  if layout.width > 31 {
    hint.cold_path()
    var count = 0
    for lane in lanes {
      out[count] = get(bytes, form, whole_width, lane)
      count += 1
    }

    return
  }

  base = field(bytes, 0, 8 * layout.base_size)
  (first, second) = (u8.wrap(lanes.mask), u8.wrap(lanes.mask >> 8))
  select_of_eight(bytes[layout.base_size..], base, layout.width, first, edit out[..8])

  // Eight numbers take as many bytes as each has bits. A small leaf has nothing that far along.
  at = layout.base_size + if second == 0 { 0 } else { layout.width }
  edit rest = out[first.count_ones()..]
  select_of_eight(bytes[at..], base, layout.width, second, edit rest[..8])
}

inline fn select_of_eight(bytes: [u8], base: Size, width: Size, mask: u8, edit out: [Int]) {
  require width < 32, out.size == 8, bytes.size >= 32

  var words = [u32(0); 8], differences = [u32(0); 8]
  for k in 0..8 { words[k] = bytes.load_le32(4 * k) }
  for k in 0..8 {
    first_bit = u32(set_bits[Int(mask)][k]) * u32(width)
    start = words[Int(first_bit >> 5)] >> Int(first_bit & 31)
    rest = (words[Int(((first_bit >> 5) + 1) & 7)] <<% 1) <<% Int(~first_bit & 31)
    differences[k] = (start | rest) & ((u32(1) << width) - 1)
  }

  for k in 0..8 { out[k] = base + Int(differences[k]) }
}

type Under8 = u8 where it < 8

// For each byte, this lists the bits that are set.
const set_bits = all_set_bits()

fn all_set_bits() -> [[Under8; 8]; 256] {
  var all: [[Under8; 8]; 256] = [[0; 8]; 256]
  for byte in 0..256 {
    var count = 0
    for bit in 0..8 {
      if (byte >> bit) & 1 == 0 { continue }
      all[byte][count] = u8(bit)
      count += 1
    }
  }

  all
}

inline fn field(bytes: [u8], first_bit: Size, width: Size) -> Size {
  Int((bytes.load_le64(first_bit >> 3) >> (first_bit & 7)) & ((u64(1) << width) - 1))
}
