// The packed tree's format. Siblings are stored one after another, and each node has these bytes:
//
//   8, in a branch   its link. The high 40 bits say where its first child is. The low 24 have 3 for
//                    each child, which give that child's bits per side, less one
//   w, in a leaf     its 8 part numbers, of w bits each
//   6 × b            for low x, high x, low y and so on, its 8 children's offsets, of b bits each
//
// Every field starts at its lowest bit, and is zero for a child that's absent.
import ./grid { GridBox }
import ./hierarchy { Group, Hierarchy, fan_out, node_count }
import ./row { Lane, Row }
import ./span { Bits, Ruler, min_bits }

// What one more bit for each side adds to a node.
pub const bytes_per_bit = 6

const link_size = 8

// With these spare bytes at the end, any field can be read by one 64-bit load.
const padding = 7

// All that's needed to read a node. `box` is decoded, and a leaf's height is 0.
pub data Node { at: Size, bits: Bits, box: GridBox, height: Size, part_count: Size }

pub type Packed { pub readonly bytes: List<u8>, pub readonly root: Node?, number_width: Size }

// Packs a hierarchy, with `bits[i]` for each side of the children of its node i.
pub fn Packed.new(tree: Hierarchy, bits: [Bits]) -> Packed {
  require bits.size == tree.nodes.size

  claim result.bytes.size == packed_size(tree.parts.size, bits.sum())

  number_width = number_width_for(tree.parts.size)
  var starts = List<Size>(), end = 0
  for i, node in tree.nodes {
    starts.push(end)
    end += head_size(node.is_leaf, number_width) + bytes_per_bit * bits[i]
  }

  var bytes = List.filled(packed_size(tree.parts.size, bits.sum()), u8(0))
  top = tree.nodes.last() else return Packed { bytes, root: none, number_width }

  // A parent is written first, since its children are coded within what it decodes to.
  var decoded = List.filled(tree.nodes.size, top.box)
  for i, node in reverse tree.nodes {
    edit out = bytes[starts[i]..]
    if node.is_leaf {
      for lane in 0..node.count {
        put_field(edit out, lane * number_width, tree.parts[node.first + lane].number)
      }
    } else {
      out.store_le64(0, link(starts[node.first], bits[node.first..node.first + node.count]))
    }

    for axis in 0..3 {
      ruler = Ruler(decoded[i].spans[axis], bits[i])
      edit sides = out[head_size(node.is_leaf, number_width) + 2 * axis * bits[i]..]
      for lane in 0..node.count {
        child = tree.child_box(node, lane).spans[axis]
        put_field(edit sides, lane * bits[i], ruler.low_offset(child.low))
        put_field(edit sides, (fan_out + lane) * bits[i], ruler.high_offset(child.high))
        if not node.is_leaf {
          decoded[node.first + lane].spans[axis] = ruler.round_trip(child)
        }
      }
    }
  }

  last = tree.nodes.size - 1
  root = Node {
    at: starts[last],
    bits: bits[last],
    box: top.box,
    height: max(number_width - 1, 0) / 3,
    part_count: tree.parts.size,
  }

  Packed { bytes, root, number_width }
}

// Returns the size of a tree whose nodes' bits per side add up to `total_bits`.
pub fn packed_size(part_count: Size, total_bits: Size) -> Size {
  leaves = part_count.ceil_div(fan_out)
  heads = leaves * number_width_for(part_count) + (node_count(part_count) - leaves) * link_size
  heads + total_bits * bytes_per_bit + padding
}

fn number_width_for(part_count: Size) -> Size { u64(max(part_count - 1, 0)).bit_width() }

// Returns the bytes that come before a node's offsets.
fn head_size(is_leaf: Bool, number_width: Size) -> Size {
  if is_leaf { number_width } else { link_size }
}

fn link(first_child_at: Size, child_bits: [Bits]) -> u64 {
  var word = u64(first_child_at) << 24
  for lane, bits in child_bits { word |= u64(bits - min_bits) << (3 * lane) }
  word
}

fn put_field(edit bytes: [u8], first_bit: Size, value: Int) {
  at = first_bit / 8
  bytes.store_le64(at, bytes.load_le64(at) | (u64(value) << (first_bit % 8)))
}

pub inline fn Node.is_leaf(self) -> Bool { @height == 0 }

pub inline fn Node.child_count(self) -> Int { ((@part_count - 1) >> (3 * @height)) + 1 }

// Decodes the boxes of a node's children. A lane with no child gets the node's own box.
pub inline fn Packed.decode(self, node: Node) -> Row {
  start = node.at + head_size(node.is_leaf(), @number_width)
  var row = Row {}
  for axis in 0..3 {
    ruler = Ruler(node.box.spans[axis], node.bits)
    lows = unpack(@bytes.load_le64(start + 2 * axis * node.bits), node.bits)
    highs = unpack(@bytes.load_le64(start + (2 * axis + 1) * node.bits), node.bits)
    for lane in 0..fan_out { row.low[axis][lane] = ruler.low_at(lows[lane]) }
    for lane in 0..fan_out { row.high[axis][lane] = ruler.high_at(highs[lane]) }
  }

  row
}

// Four offsets fit in 32 bits, so each lane shifts its own half of the word.
inline fn unpack(word: u64, bits: Bits) -> [i32; fan_out] {
  first = u32.wrap(word)
  second = u32.wrap(word >> (4 * bits))
  places: [u32; fan_out] = [0, 1, 2, 3, 4, 5, 6, 7]
  mask = (u32(1) << bits) - 1
  var offsets = [i32(0); fan_out]
  for lane in 0..fan_out {
    half = if places[lane] < 4 { first } else { second }
    offsets[lane] = i32.wrap((half >> Int(((places[lane] & 3) *% u32(bits)) & 31)) & mask)
  }

  offsets
}

// Returns one of a branch's children, given the box that it decoded to.
pub inline fn Packed.child(self, branch: Node, lane: Lane, box: GridBox) -> Node {
  word = @bytes.load_le64(branch.at)
  height = branch.height - 1
  earlier_heads = lane * head_size(height == 0, @number_width)
  earlier_bits = lane * min_bits + sum_of_octal_digits(word & ((u64(1) << (3 * lane)) - 1))
  full_count = 1 << (3 * branch.height)
  Node {
    at: Int(word >> 24) + earlier_heads + earlier_bits * bytes_per_bit,
    bits: min_bits + Int((word >> (3 * lane)) & 7),
    box,
    height,
    part_count: min(full_count, branch.part_count - lane * full_count),
  }
}

// Adds up the lowest seven digits, first in pairs and then by one multiplication.
inline fn sum_of_octal_digits(digits: u64) -> Int {
  pairs = (digits & 0o07070707) + ((digits >> 3) & 0o00070707)
  Int(((pairs * 0o01010101) >> 18) & 0o77)
}

pub inline fn Packed.part_number(self, leaf: Node, lane: Lane) -> Size {
  first_bit = lane * @number_width
  word = @bytes.load_le64(leaf.at + first_bit / 8)
  Int((word >> (first_bit % 8)) & ((u64(1) << @number_width) - 1))
}

// Calls `visit` with the number and the decoded box of each part under a node.
// allow(may-not-terminate): each call is one level nearer to the leaves.
pub fn Packed.each_part<E>(self, node: Node, visit: fn(Size, GridBox) fails E) fails E {
  row = @decode(node)
  for lane in 0..node.child_count() {
    if node.is_leaf() {
      visit(@part_number(node, lane), row.box(lane))
    } else {
      @each_part(@child(node, lane, row.box(lane)), visit)
    }
  }
}
