// Writes a hierarchy in the format that packed.stet describes.
import parallel
import ./budget { Precision, offsets_size, spent }
import ./grid { GridBox, first_cell }
import ./hierarchy { Branch, Foliage, Hierarchy, coded_size, leaf_count }
import ./model { Model }
import ./numbers { Form }
import ./packed { Packed, address_size, head_size, link_size, padding }
import ./pairs { pairs_size }
import ./row { ChildCount, Row, fan_out }
import ./rulers { Rulers }

// Returns the size of a tree that has no bits for any offset.
pub fn bare_size(tree: Hierarchy) -> Size {
  claim result == bare_bytes(tree.branches) + padding

  tails = tree.branches.sum(branch => links_size(branch.count) + branch.foliage.numbers_size())
  tree.node_count() * head_size + tails + padding
}

// The bytes that some branches and their leaves take, apart from their offsets.
pub spec fn bare_bytes(branches: [Branch]) -> Int {
  branches.sum(branch => own_size(branch.count, branch.foliage))
}

pub spec fn own_size(count: Int, foliage: Foliage) -> Int {
  branch_size(count) + foliage.leaves.size * head_size + foliage.numbers_size()
}

pub spec fn branch_size(count: Int) -> Int { head_size + address_size + count * link_size }

inline fn links_size(count: Size) -> Size { address_size + count * link_size }

// Returns the size of a node's head and offsets.
inline fn boxes_size(count: ChildCount, precision: Precision) -> Size {
  claim result == head_size + offsets_size(count, precision)

  [x, y, z] = precision
  head_size + pairs_size(count, x) + pairs_size(count, y) + pairs_size(count, z)
}

// Packs a hierarchy, with `precisions[i]` for the children of its node i.
pub fn pack(tree: Hierarchy, model: Model, precisions: [Precision]) -> Packed {
  require precisions.size == tree.node_count()

  claim result.bytes.size
    == bare_bytes(tree.branches) + padding + spent(tree.counts, precisions, precisions.size)

  part_count = model.parts.size
  root = tree.branches.first() else return Packed {
    bytes: List.filled(padding, u8(0)),
    part_count,
    box: first_cell,
    root_count: 0,
  }

  // Stretch i is branch i, and stretch count + i is that branch's leaves.
  count = tree.branches.size
  bounds = stretch_bounds(tree, precisions)
  job = Job { tree, model, precisions, bounds, decoded: decode_branches(tree, precisions) }
  var bytes = List.filled(bounds[2 * count] + padding, u8(0))
  parallel.parts(edit bytes[..bounds[2 * count]], bounds, (i, edit out) => {
    if i < count {
      job.write_branch(i, edit out)
    } else if not out.is_empty() {
      job.write_leaves(i - count, edit out)
    }
  })

  Packed { bytes, part_count, box: root.box, root_count: root.count }
}

// Returns where each stretch starts, and where the last one ends.
fn stretch_bounds(tree: Hierarchy, precisions: [Precision]) -> List<Int> {
  require precisions.size == tree.node_count()

  claim result.size == 2 * tree.branches.size + 1
  claim every i, start in result { start == stretch_start(tree, precisions, i) }

  var bounds: List<Int> = [0]
  bounds.reserve_exact(2 * tree.branches.size)
  for i, size in parallel.filled_by(
    2 * tree.branches.size,
    i => stretch_size(tree, precisions, i),
  ) {
    invariant bounds.size == i + 1
    invariant every k, start in bounds { start == stretch_start(tree, precisions, k) }

    bounds.push(bounds[i] + size)
  }

  bounds
}

// Adds up the nodes before a stretch, and their links and part numbers.
spec fn stretch_start(tree: Hierarchy, precisions: [Precision], i: Int) -> Int {
  require 0 <= i <= 2 * tree.branches.size

  branches = tree.branches[..min(i, tree.branches.size)]
  twigs = tree.branches[..max(i - tree.branches.size, 0)]
  nodes = branches.size + leaf_count(twigs)
  nodes * head_size
    + spent(tree.counts, precisions, nodes)
    + branches.sum(branch => address_size + Int(branch.count) * link_size)
    + twigs.sum(branch => branch.foliage.numbers_size())
}

fn stretch_size(tree: Hierarchy, precisions: [Precision], i: Size) -> Size {
  require precisions.size == tree.node_count(), i < 2 * tree.branches.size

  claim result == stretch_start(tree, precisions, i + 1) - stretch_start(tree, precisions, i)

  if tree.branches.get(i) is some(branch) {
    return boxes_size(branch.count, precisions[i]) + links_size(branch.count)
  }

  parent = tree.branches[i - tree.branches.size]
  var size = parent.foliage.numbers_size()
  for lane, leaf in parent.foliage.leaves {
    invariant size
      == parent.foliage.numbers_size()
        + lane * head_size
        + spent(tree.counts, precisions, parent.first + lane)
        - spent(tree.counts, precisions, parent.first)

    size += boxes_size(leaf.count, precisions[parent.first + lane])
  }

  size
}

// Returns the box that each branch decodes to.
fn decode_branches(tree: Hierarchy, precisions: [Precision]) -> List<GridBox> {
  var decoded: List<GridBox> = [tree.branches[0].box]
  decoded.reserve_exact(tree.branches.size - 1)
  for i, branch in tree.branches {
    if branch.holds_leaves() { continue }
    rulers = Rulers(decoded[i], precisions[i])
    for lane in 0..Int(branch.count) {
      decoded.push(rulers.round_trip(tree.branches[branch.first + lane].box))
    }
  }

  decoded
}

data Job {
  tree: read Hierarchy,
  model: Model,
  precisions: [Precision],
  bounds: [Int],
  decoded: List<GridBox>,
}

simd fn Job.write_branch(self, i: Size, edit out: [u8]) {
  branch = @tree.branches[i]
  form = u8(Int(branch.holds_leaves()))
  rulers = Rulers(@decoded[i], @precisions[i])
  boxes = @tree.child_boxes(branch)
  boxes.check_within(@decoded[i])
  at = rulers.write(boxes, branch.count, form, edit out)

  first = @bounds[if branch.holds_leaves() { @tree.branches.size + i } else { branch.first }]
  out.store_le32(at, u32(first & 0xffff_ffff))
  out[at + 4] = u8(first >> 32)

  var distance = 0
  for lane in 0..Int(branch.count) {
    count = @tree.child_count(i, lane)
    out.store_le16(at + links_size(lane), u16((distance << 4) | (Int(count) - 1)))
    distance += boxes_size(count, @precisions[branch.first + lane])
    distance += if branch.holds_leaves() {
      branch.foliage.numbers_size_of(lane)
    } else {
      links_size(count)
    }
  }
}

// Writes the leaves of branch i.
simd fn Job.write_leaves(self, i: Size, edit out: [u8]) {
  branch = @tree.branches[i]
  branch_rulers = Rulers(@decoded[i], @precisions[i])
  leaf_boxes = @tree.child_boxes(branch)
  listing = branch.foliage.listing()
  var at = 0, numbers_at = 0
  for lane, leaf in branch.foliage.leaves {
    invariant numbers_at == coded_size(branch.foliage.leaves[..lane], branch.foliage.whole_width)

    boxes = branch.foliage.boxes_of(lane, listing, @model)
    coded_numbers = branch.foliage.coded_numbers(lane, numbers_at)
    decoded = branch_rulers.round_trip(leaf_boxes.box_within(lane, branch.box))
    rulers = Rulers(decoded, @precisions[branch.first + lane])
    boxes.check_within(decoded)
    at += rulers.write(boxes, leaf.count, leaf.form, edit out[at..])
    out[at..at + coded_numbers.size].copy_from(coded_numbers)
    (at, numbers_at) = (at + coded_numbers.size, numbers_at + coded_numbers.size)
  }
}
