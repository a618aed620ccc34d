// The packed tree's format. The branches come first and then the leaves, with siblings together. A
// node has up to 16 children, which are all parts, all leaves or all branches, and these fields,
// each in whole bytes:
//
//   head          4 bytes. From the lowest bit: the shift of each axis's ruler in 5 bits each, its
//                 bits per side in 4 each, and its form in 5. That's how a leaf's numbers are coded,
//                 or in a branch, 1 if it holds leaves and otherwise 0
//   x, y and z    for each child, its low offset and then its high one
//   in a leaf     the part numbers (numbers.stet)
//   in a branch   5 bytes that say where the first child is, and a link of 2 bytes to each child.
//                 That has how far it is past the first, above 4 bits for its own count less one
//
// The shifts could be worked out from the node's decoded box. With them stored, a search only needs
// that box's low corner.
import ./budget { offsets_size }
import ./geometry { per_axis }
import ./grid { GridBox }
import ./numbers { Form }
import ./row { Cells, ChildCount, Lane, Lanes, Row, fan_out }
import ./span { max_bits, step_end, step_start }

pub const head_size = 4
pub const address_size = 5
pub const link_size = 2

// With these spare bytes at the end, any field can be read by whole vectors.
pub const padding = 34

// All that's needed to read a node. `corner` is the low corner of its decoded box.
pub data Node { at: Size, corner: [i32; 3], count: ChildCount }

// `box` is the root's exact box, and `root_count` is 0 if there are no parts.
pub data Packed { bytes: List<u8>, part_count: Size, box: GridBox, root_count: u8 }

// The root is the first node, and is always a branch.
pub inline fn Packed.root(self) -> Node? {
  count = try ChildCount.of(@root_count)
  Node { at: 0, corner: per_axis(axis => @box.spans[axis].low), count }
}

// Where the fields after a node's offsets are, and the top of its head, which describes them.
pub data Tail { at: Size, form: Form }

// The boxes are in whole steps, so they may reach outside the node's own. Lanes past its count have
// no meaning.
pub data Decoded { boxes: Row, tail: Tail }

pub inline fn Packed.decode(self, node: Node) -> Decoded {
  head = @bytes.load_le32(node.at)
  var boxes = Row {}, at = node.at + head_size
  for axis in 0..3 {
    shift = Int((head >> (5 * axis)) & 31)
    bits = Int((head >> (15 + 4 * axis)) & 15)
    pairs = unpack(@bytes, at, bits)
    mask = (i32(1) << bits) - 1
    for lane in 0..fan_out {
      boxes.low[axis][lane] = step_start(node.corner[axis], shift, pairs[lane] & mask)
      boxes.high[axis][lane] = step_end(node.corner[axis], shift, (pairs[lane] >> bits) & mask)
    }

    at += offsets_size(node.count, bits)
  }

  Decoded { boxes, tail: Tail { at, form: u8(head >> 27) } }
}

// Returns each lane's two offsets in its lowest bits.
//
// A pair has at most 16 bits. So it's wholly inside one of the field's 32-bit words, or one of
// those that start two bytes later.
inline fn unpack(bytes: [u8], at: Size, bits: Size) -> [i32; fan_out] {
  field = bytes[at..at + 34]
  var words = [u32(0); 16], pairs = [i32(0); fan_out]
  for k in 0..8 { words[k] = field.load_le32(4 * k) }
  for k in 0..8 { words[8 + k] = field.load_le32(2 + 4 * k) }
  for lane in 0..fan_out {
    word = words[Int(pair_places[bits].words[lane])]
    pairs[lane] = i32.wrap(word >> Int(pair_places[bits].shifts[lane]))
  }

  pairs
}

type Under16 = u32 where it < 16
data PairPlaces { words: [Under16; fan_out], shifts: [Under16; fan_out] }

const pair_places = all_pair_places()

fn all_pair_places() -> [PairPlaces; max_bits + 1] {
  var all = [PairPlaces { words: [0; fan_out], shifts: [0; fan_out] }; max_bits + 1]
  for bits in 0..=max_bits {
    for lane in 0..fan_out {
      first_bit = 2 * bits * lane
      all[bits].words[lane] = u32(first_bit / 32 + first_bit / 16 % 2 * 8)
      all[bits].shifts[lane] = u32(first_bit % 16)
    }
  }

  all
}

pub inline fn Tail.holds_leaves(self) -> Bool { @form == 1 }

// All that's needed to find a branch's children.
pub data Opened {
  corners: [Cells; 3] = [[0; fan_out]; 3],
  links: [u16; fan_out] = [0; fan_out],
  first: Size = 0,
}

pub inline fn Packed.open(self, branch: Node, decoded: Decoded) -> Opened {
  tail = @bytes[decoded.tail.at..decoded.tail.at + address_size + fan_out * link_size]
  var corners = [[i32(0); fan_out]; 3], links = [u16(0); fan_out]
  for axis in 0..3 {
    for lane in 0..fan_out {
      corners[axis][lane] = max(decoded.boxes.low[axis][lane], branch.corner[axis])
    }
  }

  for lane in 0..fan_out {
    links[lane] = tail.load_le16(address_size + lane * link_size)
  }

  first = Int(tail.load_le64(0) & ((1 << (8 * address_size)) - 1))
  Opened { corners, links, first }
}

pub inline fn Opened.child(self, lane: Lane) -> Node {
  link = Int(@links[lane])
  Node {
    at: @first + (link >> 4),
    count: u8(link & 15) + 1,
    corner: per_axis(axis => @corners[axis][lane]),
  }
}

// Starts loading a node, most of which are in two or three cache lines.
pub inline fn Packed.prefetch(self, node: Node) {
  for line in 0..3 { @bytes.prefetch(node.at + 64 * line) }
}

// Puts the part numbers of some lanes at the start of `out`, and overwrites the rest of it.
pub inline fn Packed.part_numbers(self, leaf: Tail, lanes: Lanes, edit out: [Int]) {
  require out.size == fan_out

  numbers.select(@bytes[leaf.at..], leaf.form, numbers.width_for(@part_count), lanes, edit out)
}

pub inline fn Packed.part_number(self, leaf: Tail, lane: Lane) -> Size {
  numbers.get(@bytes[leaf.at..], leaf.form, numbers.width_for(@part_count), lane)
}

// Calls `visit` with the number and the decoded box of each part.
pub fn Packed.each_part<E>(self, visit: fn(Size, GridBox) fails E) fails E {
  if @root() is some(root) { @each_part_under(root, false, @box, visit) }
}

// allow(may-not-terminate): each call is one level nearer to the leaves.
simd fn Packed.each_part_under<E>(
  self,
  node: Node,
  is_leaf: Bool,
  box: GridBox,
  visit: fn(Size, GridBox) fails E,
) fails E {
  decoded = @decode(node)
  for lane in 0..Int(node.count) {
    child_box = decoded.boxes.box_within(lane, box)
    if is_leaf {
      visit(@part_number(decoded.tail, lane), child_box)
    } else {
      child = @open(node, decoded).child(lane)
      @each_part_under(child, decoded.tail.holds_leaves(), child_box, visit)
    }
  }
}
