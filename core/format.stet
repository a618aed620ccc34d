// Reads the format that packed.stet describes, a field at a time. It's only for claims, which tie
// both the packing and the searches' vector code to it.
import cursor/low_bits { number_at }
import ./fields
import ./geometry { Axis }
import ./grid { GridBox }
import ./numbers
import ./packed { Node, Packed, address_size, head_size, link_size }
import ./pairs { field_size }
import ./row { Lane }
import ./span { Span, grid_bits, step_end, step_start }

// A part, and its decoded box.
pub spec data Entry { part: Int, box: GridBox }

pub spec fn shift_at(bytes: [u8], at: Int, axis: Int) -> Int {
  claim 0 <= result < 32

  number_at(bytes, 8 * at + 5 * axis, 5)
}

pub spec fn bits_at(bytes: [u8], at: Int, axis: Int) -> Int {
  claim 0 <= result < 16

  number_at(bytes, 8 * at + 15 + 4 * axis, 4)
}

pub spec fn form_at(bytes: [u8], at: Int) -> Int {
  claim 0 <= result < 32

  number_at(bytes, 8 * at + 27, 5)
}

// Where a node's offsets along an axis start.
pub spec fn offsets_at(bytes: [u8], node: Node, axis: Int) -> Int {
  node.at
    + head_size
    + (if axis > 0 { field_size(node.count, bits_at(bytes, node.at, 0)) } else { 0 })
    + (if axis > 1 { field_size(node.count, bits_at(bytes, node.at, 1)) } else { 0 })
    + (if axis > 2 { field_size(node.count, bits_at(bytes, node.at, 2)) } else { 0 })
}

pub spec fn tail_at(bytes: [u8], node: Node) -> Int { offsets_at(bytes, node, 3) }

// The first and last cells of the steps that a lane's offsets name.
pub spec fn low_at(bytes: [u8], node: Node, axis: Axis, lane: Lane) -> i32 {
  opaque

  offset = pairs.low_in(bytes, offsets_at(bytes, node, axis), bits_at(bytes, node.at, axis), lane)
  step_start(node.corner[axis], shift_at(bytes, node.at, axis), i32(offset))
}

pub spec fn high_at(bytes: [u8], node: Node, axis: Axis, lane: Lane) -> i32 {
  opaque

  offset = pairs.high_in(bytes, offsets_at(bytes, node, axis), bits_at(bytes, node.at, axis), lane)
  step_end(node.corner[axis], shift_at(bytes, node.at, axis), i32(offset))
}

// The cells of a lane that are in its parent. There's none unless its steps are on the grid.
pub spec fn span_at(bytes: [u8], node: Node, axis: Axis, lane: Lane, parent: Span) -> Span? {
  (low, high) = (low_at(bytes, node, axis, lane), high_at(bytes, node, axis, lane))
  if low < 0 or high >= 1 << grid_bits or max(low, parent.low) > min(high, parent.high) {
    return none
  }

  Span { low: max(low, parent.low), high: min(high, parent.high) }
}

pub spec fn box_at(bytes: [u8], node: Node, lane: Lane, parent: GridBox) -> GridBox? {
  x = try span_at(bytes, node, 0, lane, parent.spans[0])
  y = try span_at(bytes, node, 1, lane, parent.spans[1])
  z = try span_at(bytes, node, 2, lane, parent.spans[2])
  GridBox { spans: [x, y, z] }
}

// Where a branch's first child is, from the tail that starts at byte `at`.
pub spec fn first_child_at(bytes: [u8], at: Int) -> Int {
  claim 0 <= result < 1 << (8 * address_size)

  two_bytes(bytes, at) + (two_bytes(bytes, at + 2) << 16) + (Int(byte_or_zero(bytes, at + 4)) << 32)
}

pub spec fn link_at(bytes: [u8], at: Int, lane: Int) -> Int {
  two_bytes(bytes, at + address_size + lane * link_size)
}

spec fn two_bytes(bytes: [u8], at: Int) -> Int {
  Int(byte_or_zero(bytes, at)) + (Int(byte_or_zero(bytes, at + 1)) << 8)
}

pub spec fn child_of(bytes: [u8], node: Node, lane: Lane) -> Node {
  tail = tail_at(bytes, node)
  link = link_at(bytes, tail, lane)
  Node {
    at: first_child_at(bytes, tail) + link / 16,
    count: u8(link % 16 + 1),
    corner: [
      max(low_at(bytes, node, 0, lane), node.corner[0]),
      max(low_at(bytes, node, 1, lane), node.corner[1]),
      max(low_at(bytes, node, 2, lane), node.corner[2]),
    ],
  }
}

pub spec fn holds_leaves(bytes: [u8], node: Node) -> Bool { form_at(bytes, node.at) == 1 }

pub spec fn part_at(tree: Packed, leaf: Node, lane: Int) -> Int {
  numbers.number_in(
    tree.bytes,
    tail_at(tree.bytes, leaf),
    u8(form_at(tree.bytes, leaf.at)),
    numbers.width_for(tree.part_count),
    lane,
  )
}

// Lists each part in a packed tree, with its decoded box.
pub spec fn entries(tree: Packed) -> [Entry] {
  root = tree.root() else return []
  entries_under(tree, root, false, tree.box, root.count)
}

// The same for a node's children before `end`. It passes over any that the packing wouldn't write.
pub spec fn entries_under(
  tree: Packed,
  node: Node,
  is_leaf: Bool,
  box: GridBox,
  end: Int,
) -> [Entry] {
  decreases (tree.bytes.size - node.at, end)

  if not (0 < end <= node.count) { return [] }

  before = entries_under(tree, node, is_leaf, box, end - 1)
  inner = box_at(tree.bytes, node, end - 1, box) else return before
  if is_leaf {
    return before + [Entry { part: part_at(tree, node, end - 1), box: inner }]
  }

  child = child_of(tree.bytes, node, end - 1)
  if not (node.at < child.at < tree.bytes.size) { return before }
  before + entries_under(tree, child, holds_leaves(tree.bytes, node), inner, child.count)
}

// There's a way down from a node to a part, and each lane on it surrounds the part's box.
pub spec fn leads_to(tree: Packed, node: Node, is_leaf: Bool, entry: Entry) -> Bool {
  opaque

  decreases (tree.bytes.size - node.at, 1)

  any lane in 0..Int(node.count) { lane_leads(tree, node, is_leaf, lane, entry) }
}

pub spec fn lane_leads(tree: Packed, node: Node, is_leaf: Bool, lane: Lane, entry: Entry) -> Bool {
  decreases (tree.bytes.size - node.at, 0)

  if not surrounds(tree.bytes, node, lane, entry.box) { return false }
  if is_leaf { return part_at(tree, node, lane) == entry.part }

  child = child_of(tree.bytes, node, lane)
  node.at < child.at < tree.bytes.size
    and leads_to(tree, child, holds_leaves(tree.bytes, node), entry)
}

spec fn surrounds(bytes: [u8], node: Node, lane: Lane, box: GridBox) -> Bool {
  every axis in 0..3 {
    box.spans[axis].is_between(low_at(bytes, node, axis, lane), high_at(bytes, node, axis, lane))
  }
}

pub proof fn entries_are_reached(
  tree: Packed,
  node: Node,
  is_leaf: Bool,
  box: GridBox,
  end: Int,
  entry: Entry,
) {
  require entries_under(tree, node, is_leaf, box, end).has(entry)
  decreases (tree.bytes.size - node.at, end)

  claim box.contains(entry.box) and leads_to(tree, node, is_leaf, entry)

  if entries_under(tree, node, is_leaf, box, end - 1).has(entry) {
    entries_are_reached(tree, node, is_leaf, box, end - 1, entry)
  } else if box_at(tree.bytes, node, end - 1, box) is some(inner) {
    child = child_of(tree.bytes, node, end - 1)
    if not is_leaf {
      entries_are_reached(tree, child, holds_leaves(tree.bytes, node), inner, child.count, entry)
    }

    prove inner.contains(entry.box) and lane_leads(tree, node, is_leaf, end - 1, entry)
  }
}

pub proof fn head_has_fields(bytes: [u8], at: Int) {
  require 0 <= at <= bytes.size - head_size

  spec head = bytes.load_le32(at)
  claim form_at(bytes, at) == head >> 27
  claim every axis in 0..3 {
    shift_at(bytes, at, axis) == (head >> (5 * axis)) & 31
      and bits_at(bytes, at, axis) == (head >> (15 + 4 * axis)) & 15
  }
}
