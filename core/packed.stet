// The packed tree's format. The branches come first and then the leaves, with siblings together. A
// node has up to 16 children, which are all parts, all leaves or all branches, and these fields,
// each in whole bytes:
//
//   head          4 bytes. From the lowest bit: the shift of each axis's ruler in 5 bits each, its
//                 bits per side in 4 each, and its form in 5. That's how a leaf's numbers are coded,
//                 or in a branch, 1 if it holds leaves and otherwise 0
//   x, y and z    for each child, its low offset and then its high one
//   in a leaf     the part numbers (numbers.stet)
//   in a branch   5 bytes that say where the first child is, and a link of 2 bytes to each child.
//                 That has how far it is past the first, above 4 bits for its own count less one
//
// The shifts could be worked out from the node's decoded box. With them stored, a search only needs
// that box's low corner.
import ./format
import ./geometry { Axis, per_axis }
import ./grid { GridBox }
import ./numbers { Form }
import ./pairs { Pairs, pairs_size }
import ./row { Cells, ChildCount, Lane, Lanes, Row, fan_out }
import ./span { Bits, step_end, step_start }

pub const head_size = 4
pub const address_size = 5
pub const link_size = 2

// With these spare bytes at the end, any field can be read by whole vectors.
pub const padding = pairs.read_size

pub type Address = Int where 0 <= it < 1 << (8 * address_size + 1)

// All that's needed to read a node. `corner` is the low corner of its decoded box.
pub data Node { at: Address, corner: [i32; 3], count: ChildCount }

// `box` is the root's exact box, and `root_count` is 0 if there are no parts.
pub data Packed { bytes: List<u8>, part_count: Size, box: GridBox, root_count: u8 }

// The root is the first node, and is always a branch.
pub inline fn Packed.root(self) -> Node? {
  count = try ChildCount.of(@root_count)
  Node { at: 0, corner: @box.corner(), count }
}

// Where the fields after a node's offsets are, and the top of its head, which describes them.
pub data Tail { at: Int, form: Form }

// The boxes are in whole steps, so they may reach outside the node's own. Lanes past its count have
// no meaning.
pub data Decoded { boxes: Row, tail: Tail }

// The lanes along the axes before `end` are what the format says.
pub spec fn has_steps(boxes: Row, bytes: [u8], node: Node, end: Int) -> Bool {
  every axis in 0..min(end, 3) {
    every lane in 0..fan_out {
      boxes.low[axis][lane] == format.low_at(bytes, node, axis, lane)
        and boxes.high[axis][lane] == format.high_at(bytes, node, axis, lane)
    }
  }
}

pub spec fn Tail.is_of(self, bytes: [u8], node: Node) -> Bool {
  @at == format.tail_at(bytes, node) and @form == format.form_at(bytes, node.at)
}

pub spec fn Decoded.is_of(self, bytes: [u8], node: Node) -> Bool {
  has_steps(@boxes, bytes, node, 3) and @tail.is_of(bytes, node)
}

pub inline fn Packed.decode(self, node: Node) -> Decoded {
  claim result.is_of(@bytes, node)

  head = @bytes.load_le32(node.at)
  proof format.head_has_fields(@bytes, node.at)
  var boxes = Row {}, at = node.at + head_size
  for axis in 0..3 {
    invariant at == format.offsets_at(@bytes, node, axis) and has_steps(boxes, @bytes, node, axis)

    bits = Bits((head >> (15 + 4 * axis)) & 15)
    set_steps(edit boxes, axis, node, head, Pairs.read(@bytes, at, bits), proof_only(@bytes))
    at += pairs_size(node.count, bits)
  }

  Decoded { boxes, tail: Tail { at, form: u8(head >> 27) } }
}

// Passes a decoded branch to `use`. There's a quicker way for 8 bits on every axis, which busy
// branches have. Each way gets its own copy of `use`, so that the boxes stay in registers.
pub inline fn Packed.decode_branch(self, node: Node, use: fn(Decoded)) {
  if @has_whole_bytes(node) { use(@decode_bytes(node)) } else { use(@decode(node)) }
}

inline fn Packed.has_whole_bytes(self, node: Node) -> Bool {
  (@bytes.load_le32(node.at) >> 15) & 0xfff == 0x888
}

inline fn Packed.decode_bytes(self, node: Node) -> Decoded {
  proved require node.at + head_size <= @bytes.size and @has_whole_bytes(node)

  claim result.is_of(@bytes, node)

  head = @bytes.load_le32(node.at)
  proof format.head_has_fields(@bytes, node.at)
  prove every axis in 0..3 { format.bits_at(@bytes, node.at, axis) == 8 }
  (start, size) = (node.at + head_size, 2 * Int(node.count))
  var boxes = Row {}
  for axis in 0..3 {
    set_steps(
      edit boxes,
      axis,
      node,
      head,
      Pairs.read_bytes(@bytes, start + axis * size),
      proof_only(@bytes),
    )
  }

  Decoded { boxes, tail: Tail { at: start + 3 * size, form: u8(head >> 27) } }
}

inline fn set_steps(
  edit boxes: Row,
  axis: Axis,
  node: Node,
  head: u32,
  offsets: Pairs,
  bytes: ProofOnly<[u8]>,
) {
  proved require has_steps(boxes, bytes, node, axis)
  proved require format.shift_at(bytes, node.at, axis) == (head >> (5 * axis)) & 31
  proved require offsets.are_at(
    bytes,
    format.offsets_at(bytes, node, axis),
    format.bits_at(bytes, node.at, axis),
    fan_out,
  )

  claim has_steps(boxes, bytes, node, axis + 1)

  shift = Int((head >> (5 * axis)) & 31)
  for lane in 0..fan_out {
    invariant every done in 0..lane {
      boxes.low[axis][done] == format.low_at(bytes, node, axis, done)
        and boxes.high[axis][done] == format.high_at(bytes, node, axis, done)
    }

    boxes.low[axis][lane] = step_start(node.corner[axis], shift, offsets.low[lane])
    boxes.high[axis][lane] = step_end(node.corner[axis], shift, offsets.high[lane])
  }
}

pub inline fn Tail.holds_leaves(self) -> Bool { @form == 1 }

// All that's needed to find the children of some branches, each of which has a slot of 16 lanes.
pub type Opened<slots, lanes> {
  corners: [[i32; lanes]; 3] = [[0; lanes]; 3],
  links: [u16; lanes] = [0; lanes],
  firsts: [FirstAddress; slots] = [0; slots],
}

type FirstAddress = Int where 0 <= it < 1 << (8 * address_size)

pub inline fn Opened.new() -> Opened<slots, lanes> { Opened {} }

pub inline fn Opened.put(edit self, slot: Size, tree: Packed, branch: Node, decoded: Decoded) {
  require slot < slots, lanes == slots * fan_out
  proved require decoded.is_of(tree.bytes, branch)

  claim every lane in 0..fan_out {
    @child(slot * fan_out + lane) == format.child_of(tree.bytes, branch, lane)
  }

  claim every lane in 0..slot * fan_out { @child(lane) == (old self).child(lane) }

  for axis in 0..3 {
    for lane in 0..fan_out {
      @corners[axis][slot * fan_out + lane] =
        max(decoded.boxes.low[axis][lane], branch.corner[axis])
    }
  }

  tail = tree.bytes[decoded.tail.at..decoded.tail.at + address_size + fan_out * link_size]
  for lane in 0..fan_out {
    @links[slot * fan_out + lane] = tail.load_le16(address_size + lane * link_size)
  }

  @firsts[slot] = Int(tail.load_le64(0) & ((1 << (8 * address_size)) - 1))
}

pub inline fn Opened.child(self, lane: Size) -> Node {
  link = Int(@links[lane])
  Node {
    at: @firsts[lane >> 4] + (link >> 4),
    count: u8(link & 15) + 1,
    corner: per_axis(axis => @corners[axis][lane]),
  }
}

// Starts loading a node, most of which are in two or three cache lines.
pub inline fn Packed.prefetch(self, node: Node) {
  for line in 0..3 { @bytes.prefetch(node.at + 64 * line) }
}

pub spec fn Packed.number_in(self, leaf: Tail, lane: Lane) -> Int {
  numbers.number_in(@bytes, leaf.at, leaf.form, numbers.width_for(@part_count), lane)
}

// Puts the part numbers of some lanes at the start of `out`, as `numbers.select` does.
pub inline fn Packed.part_numbers(self, leaf: Tail, lanes: Lanes, edit out: [Int]) {
  claim every lane in 0..fan_out {
    if lanes.has(lane) {
      lanes.place_of(lane) < out.size and out[lanes.place_of(lane)] == @number_in(leaf, lane)
    }
  }

  numbers.select(@bytes, leaf.at, leaf.form, numbers.width_for(@part_count), lanes, edit out)
}

pub inline fn Packed.part_number(self, leaf: Tail, lane: Lane) -> Size {
  claim result == @number_in(leaf, lane)

  numbers.get(@bytes, leaf.at, leaf.form, numbers.width_for(@part_count), lane)
}

// Calls `visit` with the number and the decoded box of each part.
pub fn Packed.each_part<E>(self, visit: fn(Size, GridBox) fails E) fails E {
  if @root() is some(root) { @each_part_under(root, false, @box, visit) }
}

// allow(may-not-terminate): each call is one level nearer to the leaves.
simd fn Packed.each_part_under<E>(
  self,
  node: Node,
  is_leaf: Bool,
  box: GridBox,
  visit: fn(Size, GridBox) fails E,
) fails E {
  decoded = @decode(node)
  var opened = Opened<1, fan_out>()
  if not is_leaf { opened.put(0, self, node, decoded) }
  for lane in 0..Int(node.count) {
    child_box = decoded.boxes.box_within(lane, box)
    if is_leaf {
      visit(@part_number(decoded.tail, lane), child_box)
    } else {
      child = opened.child(lane)
      @each_part_under(child, decoded.tail.holds_leaves(), child_box, visit)
    }
  }
}
