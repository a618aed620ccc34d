// Writes a hierarchy in the format that packed.stet describes.

part proofs/packing

import parallel
import ./budget { Precision, offsets_size, spent }
import ./fields
import ./format
import ./grid { GridBox, first_cell }
import ./hierarchy {
  Branch, Foliage, Hierarchy, Leaf, coded_size, is_numbered, leaf_count, next_child,
}
import ./model { Model }
import ./numbers
import ./packed { Node, Packed, address_size, head_size, link_size, padding }
import ./pairs { pairs_size }
import ./rounding
import ./row { ChildCount, Lane, Row, fan_out }
import ./rulers { Rulers, rounded }

// Returns the size of a tree that has no bits for any offset.
pub fn bare_size(tree: Hierarchy) -> Size {
  claim result == bare_bytes(tree.branches) + padding

  tails = tree.branches.sum(branch => links_size(branch.count) + branch.foliage.numbers_size())
  tree.node_count() * head_size + tails + padding
}

// The bytes that some branches and their leaves take, apart from their offsets.
pub spec fn bare_bytes(branches: [Branch]) -> Int {
  branches.sum(branch => own_size(branch.count, branch.foliage))
}

pub spec fn own_size(count: Int, foliage: Foliage) -> Int {
  branch_size(count) + foliage.leaves.size * head_size + foliage.numbers_size()
}

pub spec fn branch_size(count: Int) -> Int { head_size + address_size + count * link_size }

inline fn links_size(count: Size) -> Size { address_size + count * link_size }

// Returns the size of a node's head and offsets.
inline fn boxes_size(count: ChildCount, precision: Precision) -> Size {
  claim result == head_size + offsets_size(count, precision)

  [x, y, z] = precision
  head_size + pairs_size(count, x) + pairs_size(count, y) + pairs_size(count, z)
}

// Packs a hierarchy, with `precisions[i]` for the children of its node i.
pub fn pack(tree: Hierarchy, model: Model, precisions: [Precision]) -> Packed {
  require precisions.size == tree.node_count()

  claim result.bytes.size
    == bare_bytes(tree.branches) + padding + spent(tree.counts, precisions, precisions.size)
  claim format.entries(result) == rounding.entries(tree, model, precisions)
  claim rounding.are_nested(tree, model)
  claim result.part_count == model.parts.size

  part_count = model.parts.size
  root = tree.branches.first() else return Packed {
    bytes: List.filled(padding, u8(0)),
    part_count,
    box: first_cell,
    root_count: 0,
  }

  bounds = stretch_bounds(tree, precisions)
  decoded = decode_branches(tree, precisions)
  job = Job { tree, model, precisions, bounds, decoded }
  var bytes = List.filled(bounds[bounds.size - 1] + padding, u8(0))
  job.write(edit bytes)
  done = Packed { bytes, part_count, box: root.box, root_count: root.count }
  proof job.branch_reads_back(
    done,
    0,
    Node { at: 0, corner: root.box.corner(), count: root.count },
    root.count,
  )
  prove every i in 0..tree.branches.size { rounding.is_nested(tree, model, i) } by {
    job.was_nested(done, i)
  }

  done
}

// Returns where each stretch starts, and where the last one ends. There's one for each branch, and
// then one for each branch's leaves.
fn stretch_bounds(tree: Hierarchy, precisions: [Precision]) -> List<Int> {
  require precisions.size == tree.node_count()

  claim result.size == 2 * tree.branches.size + 1
  claim every i, start in result { start == stretch_start(tree, precisions, i) }

  var bounds: List<Int> = [0]
  bounds.reserve_exact(2 * tree.branches.size)
  for i, size in parallel.filled_by(
    2 * tree.branches.size,
    i => stretch_size(tree, precisions, i),
  ) {
    bounds.push(bounds[i] + size)
  }

  bounds
}

// Adds up the nodes before a stretch, and their links and part numbers.
spec fn stretch_start(tree: Hierarchy, precisions: [Precision], i: Int) -> Int {
  require 0 <= i <= 2 * tree.branches.size

  branches = tree.branches[..min(i, tree.branches.size)]
  twigs = tree.branches[..max(i - tree.branches.size, 0)]
  nodes = branches.size + leaf_count(twigs)
  nodes * head_size
    + spent(tree.counts, precisions, nodes)
    + branches.sum(branch => address_size + Int(branch.count) * link_size)
    + twigs.sum(branch => branch.foliage.numbers_size())
}

fn stretch_size(tree: Hierarchy, precisions: [Precision], i: Size) -> Size {
  require precisions.size == tree.node_count(), i < 2 * tree.branches.size

  claim result == stretch_start(tree, precisions, i + 1) - stretch_start(tree, precisions, i)

  if tree.branches.get(i) is some(branch) {
    return boxes_size(branch.count, precisions[i]) + links_size(branch.count)
  }

  parent = tree.branches[i - tree.branches.size]
  var size = parent.foliage.numbers_size()
  for lane, leaf in parent.foliage.leaves {
    invariant size
      == parent.foliage.numbers_size()
        + lane * head_size
        + spent(tree.counts, precisions, parent.first + lane)
        - spent(tree.counts, precisions, parent.first)

    size += boxes_size(leaf.count, precisions[parent.first + lane])
  }

  size
}

// Returns the box that each branch decodes to.
fn decode_branches(tree: Hierarchy, precisions: [Precision]) -> List<GridBox> {
  require precisions.size == tree.node_count(), tree.branches.size > 0

  claim result.size == tree.branches.size and result[0] == tree.branches[0].box
  claim every i in 0..result.size { result[i].contains(tree.branches[i].box) }
  claim every i in 0..result.size { has_decoded_children(tree, precisions, result, i) }

  var decoded: List<GridBox> = [tree.branches[0].box]
  decoded.reserve_exact(tree.branches.size - 1)
  for i, branch in tree.branches {
    invariant decoded.size == next_child(tree.branches[..i]) <= tree.branches.size
    invariant every k in 0..i { has_decoded_children(tree, precisions, decoded, k) }

    if branch.holds_leaves() { continue }
    spec before = decoded
    rulers = Rulers(decoded[i], precisions[i])
    for lane in 0..Int(branch.count) {
      invariant decoded.size == before.size + lane and before.is_prefix_of(decoded)
      invariant every k in before.size..decoded.size {
        decoded[k] == rounded(before[i], precisions[i], tree.branches[k].box)
      }

      decoded.push(rulers.round_trip(tree.branches[branch.first + lane].box))
    }
  }

  decoded
}

type Job {
  tree: read Hierarchy,
  model: Model,
  precisions: [Precision],
  bounds: [Int],
  decoded: [GridBox],
}
  claim @precisions.size == @tree.counts.size and @decoded.size == @tree.branches.size
  claim @bounds.size == 2 * @tree.branches.size + 1
  claim every i, start in @bounds { start == stretch_start(@tree, @precisions, i) }
  claim every i, box in @decoded { box.contains(@tree.branches[i].box) }
  claim every i in 0..@decoded.size { has_decoded_children(@tree, @precisions, @decoded, i) }

fn Job.write(self, edit bytes: [u8]) {
  claim every i in 0..2 * @tree.branches.size { @has_stretch(bytes, i) }

  parallel.parts(edit bytes, @bounds, (i, edit out) => {
    // Stretches don't overlap, so writing one leaves the earlier ones alone.
    invariant every done in 0..i { @has_stretch(bytes, done) }

    count = @tree.branches.size
    if i < count { @write_branch(i, edit out) } else { @write_leaves(i - count, edit out) }
    prove every done in 0..i { @has_stretch(bytes, done) } by { rising(@bounds, done + 1, i) }
  })
}

simd fn Job.write_branch(self, i: Size, edit out: [u8]) {
  require i < @tree.branches.size

  claim @is_branch(out, i)

  branch = @tree.branches[i]
  proof @tree.children_exist(i)
  rulers = Rulers(@decoded[i], @precisions[i])
  boxes = @tree.child_boxes(branch)
  boxes.check_within(branch.box)
  at = rulers.write(boxes, branch.count, branch.form(), edit out)

  spec before = out
  @write_links(i, edit out[at..])
  prove boxes.list(branch.count) == @tree.child_list(branch)
  proof rulers.fields_stay(before, 0, out, 0, boxes.list(branch.count), branch.form(), 3)
}

inline fn Job.write_links(self, i: Size, edit out: [u8]) {
  require i < @tree.branches.size

  claim @has_links(out, i, @tree.branches[i].count)

  branch = @tree.branches[i]
  first = @bounds[if branch.holds_leaves() { @tree.branches.size + i } else { branch.first }]
  out.store_le32(0, u32(first & 0xffff_ffff))
  out[4] = u8(first >> 32)

  var distance = 0
  for lane in 0..Int(branch.count) {
    invariant distance == @distance_to(i, lane) and @has_links(out, i, lane)

    count = @tree.child_count(i, lane)
    out.store_le16(links_size(lane), u16((distance << 4) | (Int(count) - 1)))
    distance += boxes_size(count, @precisions[branch.first + lane])
    distance += if branch.holds_leaves() {
      branch.foliage.numbers_size_of(lane)
    } else {
      links_size(count)
    }
  }
}

// Writes the leaves of branch i.
simd fn Job.write_leaves(self, i: Size, edit out: [u8]) {
  require i < @tree.branches.size

  claim @has_leaves(out, i, @tree.branches[i].foliage.leaves.size)

  branch = @tree.branches[i]
  if not branch.holds_leaves() { return }
  if branch.foliage.whole_width != numbers.width_for(@model.parts.size) {
    panic("these are another model's leaves")
  }

  proof @tree.children_exist(i)
  prove is_numbered(@tree.branches, @tree.counts, i)
  branch_rulers = Rulers(@decoded[i], @precisions[i])
  leaf_boxes = @tree.child_boxes(branch)
  leaf_boxes.check_within(branch.box)
  listing = branch.foliage.listing()
  var at = 0, numbers_at = 0
  for lane, leaf in branch.foliage.leaves {
    invariant numbers_at == coded_size(branch.foliage.leaves[..lane], branch.foliage.whole_width)
    invariant at == @distance_to(i, lane) and @has_leaves(out, i, lane)

    boxes = branch.foliage.boxes_of(lane, listing, @model)
    exact = leaf_boxes.box_within(lane, branch.box)
    boxes.check_within(exact)
    prove exact == @tree.child_box(branch, lane)
    prove boxes.list(leaf.count) == @model.cells_of(branch.foliage.leaf_parts[lane])

    rulers = Rulers(branch_rulers.round_trip(exact), @precisions[branch.first + lane])
    coded = branch.foliage.coded_numbers(lane, numbers_at)
    size = boxes_size(leaf.count, rulers.precision) + coded.size

    spec before = out
    write_leaf(rulers, boxes, leaf, coded, edit out[at..at + size])
    prove @is_leaf(out[at..at + size], i, lane)
    proof @leaves_stay(before, out, i, lane)
    (at, numbers_at) = (at + size, numbers_at + coded.size)
  }
}

inline fn write_leaf(rulers: Rulers, boxes: Row, leaf: Leaf, coded_numbers: [u8], edit out: [u8]) {
  proved require boxes.is_within(rulers.parent())

  claim rulers.has_fields(out, 0, boxes.list(leaf.count), leaf.form, 3)
  claim head_size + offsets_size(leaf.count, rulers.precision) <= out.size
  claim out[head_size + offsets_size(leaf.count, rulers.precision)..] == coded_numbers

  at = rulers.write(boxes, leaf.count, leaf.form, edit out)
  spec before = out
  out[at..].copy_from(coded_numbers)
  proof rulers.fields_stay(before, 0, out, 0, boxes.list(leaf.count), leaf.form, 3)
}
