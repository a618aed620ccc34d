// A tree of boxes, which only lasts until it has been packed.
//
// It doesn't keep the parts' own boxes, since snapping them again is about as quick as storing
// them.
import ./fields { same_bytes }
import ./geometry { Axis, per_axis }
import ./grid { GridBox }
import ./item { Item, Sides }
import ./model { Model }
import ./numbers { Form, Width }
import ./row { ChildCount, Lanes, Row, fan_out }
import ./span { Ruler, Span, max_bits, span_or_zero }

// A leaf's box is kept as offsets of 8 bits within its parent's exact box. The packed tree can't
// have finer steps than those, so it rounds this box just as it would the exact one.
pub data Leaf { low: [u8; 3], high: [u8; 3], count: ChildCount, form: Form }

inline fn finest_rulers(box: GridBox) -> [Ruler; 3] {
  per_axis(axis => Ruler(box.spans[axis], max_bits))
}

// A leaf that has no twig yet. Its items come straight after those of the one before it.
pub data Sprout { box: Sides, count: Size }

pub spec fn items_in(sprouts: [Sprout]) -> Int { sprouts.sum(sprout => sprout.count) }

// The leaves of one branch, and their coded part numbers, one leaf's after another's.
pub type Foliage {
  pub readonly leaves: List<Leaf> = [],
  coded: List<u8> = [],
  pub readonly whole_width: Width = 0,
  pub readonly leaf_parts: ProofOnly<List<List<Int>>> = proof_only([]),
}
  claim are_coded(@leaves, @leaf_parts, @coded, @whole_width)
  claim max(@coded.size - numbers.padding, 0) == coded_size(@leaves, @whole_width)

pub spec fn Foliage.parts(self) -> [Int] { @leaf_parts.flat_map(parts => parts) }

pub spec fn coded_size(leaves: [Leaf], whole_width: Width) -> Int {
  claim result >= 0

  leaves.sum(leaf => numbers.size(leaf.form, leaf.count, whole_width))
}

spec fn are_coded(
  leaves: [Leaf],
  leaf_parts: [List<Int>],
  coded: [u8],
  whole_width: Width,
) -> Bool {
  leaf_parts.size == leaves.size and every lane, leaf in leaves {
    leaf_parts[lane].size == leaf.count
      and numbers.are_at(
        leaf_parts[lane],
        coded,
        coded_size(leaves[..lane], whole_width),
        leaf.form,
        whole_width,
      )
  }
}

proof fn stay_coded(
  leaves: [Leaf],
  leaf_parts: [List<Int>],
  was: [u8],
  now: [u8],
  whole_width: Width,
) {
  require are_coded(leaves, leaf_parts, was, whole_width)
  require same_bytes(was, 0, now, 0, coded_size(leaves, whole_width))

  claim are_coded(leaves, leaf_parts, now, whole_width)

  prove every lane, leaf in leaves {
    numbers.are_at(
      leaf_parts[lane],
      now,
      coded_size(leaves[..lane], whole_width),
      leaf.form,
      whole_width,
    )
  } by {
    at = coded_size(leaves[..lane], whole_width)
    numbers.stay_at(leaf_parts[lane], was, at, now, at, leaf.form, whole_width)
  }
}

// Makes the leaves of some items within a box. None of the items may be a bundle.
pub inline fn Foliage.new(
  box: GridBox,
  items: [Item],
  sprouts: [Sprout],
  whole_width: Width,
) -> Foliage {
  proved require items_in(sprouts) == items.size

  claim result.leaves.size == sprouts.size
  claim result.parts() == items.map(item => item.first())
  claim 8 * result.numbers_size() <= items.size * whole_width + 7 * sprouts.size

  rulers = finest_rulers(box)
  var leaves = List<Leaf>(), coded = [u8(0); fan_out * fan_out * 8], parts = [0; fan_out]
  var at = 0, size = 0
  spec var leaf_parts: List<List<Int>> = []
  leaves.reserve_exact(sprouts.size)
  for lane, sprout in sprouts {
    invariant leaves.size == lane and at == items_in(sprouts[..lane])
    invariant 0 <= 8 * size <= at * whole_width + 7 * lane
    invariant size == coded_size(leaves, whole_width)
      and are_coded(leaves, leaf_parts, coded, whole_width)
    invariant leaf_parts.flat_map(own => own) == items[..at].map(item => item.first())

    for i, item in items[at..at + sprout.count] { parts[i] = item.first() }

    spec before = coded[..]
    form = numbers.write(edit coded[size..], parts[..sprout.count], whole_width)
    proof stay_coded(leaves, leaf_parts, before, coded, whole_width)
    proof numbers.stay_at(parts[..sprout.count], coded[size..], 0, coded, size, form, whole_width)
    spec leaf_parts = leaf_parts + [parts[..sprout.count]]
    (at, size) = (at + sprout.count, size + numbers.size(form, sprout.count, whole_width))
    own = sprout.box.box()
    leaves.push(Leaf {
      low: per_axis(axis => u8(rulers[axis].offset(own.spans[axis].low))),
      high: per_axis(axis => u8(rulers[axis].offset(own.spans[axis].high))),
      count: ChildCount(sprout.count),
      form,
    })
  }

  kept = copy coded[..size + numbers.padding]
  proof stay_coded(leaves, leaf_parts, coded, kept, whole_width)
  Foliage { leaves, coded: kept, whole_width, leaf_parts: proof_only(leaf_parts) }
}

pub inline fn Foliage.numbers_size(self) -> Size { max(@coded.size - numbers.padding, 0) }

pub inline fn Foliage.numbers_size_of(self, lane: Size) -> Size {
  numbers.size(@leaves[lane].form, @leaves[lane].count, @whole_width)
}

// The part numbers of each leaf, from its first lane on.
pub type Listing = [[Int; fan_out]; fan_out]

pub spec fn Foliage.is_listed(self, listing: Listing, end: Int) -> Bool {
  0 <= end <= min(@leaves.size, fan_out) and every lane in 0..end {
    every i in 0..Int(@leaves[lane].count) { listing[lane][i] == @leaf_parts[lane][i] }
  }
}

pub inline fn Foliage.listing(self) -> Listing {
  claim @is_listed(result, @leaves.size)

  var listing = [[0; fan_out]; fan_out], at = 0
  for lane, leaf in @leaves {
    invariant at == coded_size(@leaves[..lane], @whole_width) and @is_listed(listing, lane)

    lanes = Lanes.first(leaf.count)
    numbers.select(@coded, at, leaf.form, @whole_width, lanes, edit listing[lane])
    prove every i in 0..Int(leaf.count) { listing[lane][i] == @leaf_parts[lane][i] } by {
      prove numbers.are_at(@leaf_parts[lane], @coded, at, leaf.form, @whole_width)
    }

    at += @numbers_size_of(lane)
  }

  listing
}

// Returns the boxes of a leaf's parts. Go through the leaves in order, since each one's parts are
// fetched while the two before it are used.
pub inline fn Foliage.boxes_of(self, lane: Size, listing: Listing, model: Model) -> Row {
  require lane < @leaves.size

  claim every i in 0..fan_out {
    model.is_in(result, i, listing[lane][min(i, Int(@leaves[lane].count) - 1)])
  }

  for next in (if lane == 0 { 0 } else { lane + 2 })..min(lane + 3, @leaves.size) {
    for part in listing[next][..@leaves[next].count] { model.parts.prefetch(part) }
  }

  model.boxes(@leaves[lane].count, i => listing[lane][i])
}

// Returns a leaf's coded numbers, which start at byte `at` of them all.
pub inline fn Foliage.coded_numbers(self, lane: Size, at: Size) -> [u8] {
  require lane < @leaves.size
  proved require at == coded_size(@leaves[..lane], @whole_width)

  claim result.size == @numbers_size_of(lane)
  claim numbers.are_at(@leaf_parts[lane], result, 0, @leaves[lane].form, @whole_width)

  own = @coded[at..at + @numbers_size_of(lane)]
  proof numbers.stay_at(@leaf_parts[lane], @coded, at, own, 0, @leaves[lane].form, @whole_width)
  own
}

// The children are consecutive nodes, from number `first`. They're all leaves or all branches.
pub data Branch { box: GridBox, first: Size, count: ChildCount, foliage: Foliage = Foliage {} }

pub inline fn Branch.holds_leaves(self) -> Bool { not @foliage.leaves.is_empty() }

pub inline fn Branch.form(self) -> Form { u8(Int(@holds_leaves())) }

// The branches are listed breadth first from the root. The leaves are numbered after them.
// `counts` has each node's number of children.
pub type Hierarchy { pub readonly branches: List<Branch>, pub readonly counts: List<ChildCount> }
  claim @counts.size == @branches.size + leaf_count(@branches)
  claim every i in 0..@branches.size { is_numbered(@branches, @counts, i) }
  claim is_tree(@branches)

// Each branch but the root is the child of just one other, which comes before it.
pub spec fn is_tree(branches: [Branch]) -> Bool {
  are_linked(branches) and (branches.size == 0 or next_child(branches) == branches.size)
}

pub spec fn are_linked(branches: [Branch]) -> Bool {
  every i, branch in branches {
    i < next_child(branches[..i])
      and if branch.holds_leaves() {
        branch.count == branch.foliage.leaves.size
      } else {
        branch.first == next_child(branches[..i])
      }
  }
}

// The first branch that's neither the root nor a child of one of these.
pub spec fn next_child(branches: [Branch]) -> Int {
  claim result >= 1

  1 + branches.sum(branch => if branch.holds_leaves() { 0 } else { Int(branch.count) })
}

pub proof fn Hierarchy.children_exist(self, i: Int) {
  require 0 <= i < @branches.size

  spec branch = @branches[i]
  claim i < branch.first and branch.first + branch.count <= @counts.size
  claim if branch.holds_leaves() {
    branch.count == branch.foliage.leaves.size
  } else {
    branch.first + branch.count <= @branches.size
  }
}

pub spec fn leaf_count(branches: [Branch]) -> Int {
  claim result >= 0

  branches.sum(branch => branch.foliage.leaves.size)
}

// Lists the parts in the leaves of some branches.
pub spec fn parts_held(branches: [Branch]) -> [Int] {
  branches.flat_map(branch => branch.foliage.parts())
}

pub spec fn Hierarchy.has_each_part_once(self, part_count: Int) -> Bool {
  is_permutation(parts_held(@branches), range_list(0, part_count))
}

// A branch's leaves come after those of the branches before it, and all have their counts listed.
pub spec fn is_numbered(branches: [Branch], counts: [ChildCount], i: Int) -> Bool {
  require 0 <= i < branches.size

  branch = branches[i]
  i < counts.size
    and counts[i] == branch.count
    and if branch.holds_leaves() {
      branch.first == branches.size + leaf_count(branches[..i])
        and branch.first + branch.foliage.leaves.size <= counts.size
        and every lane, leaf in branch.foliage.leaves { counts[branch.first + lane] == leaf.count }
    }
}

pub inline fn Hierarchy.node_count(self) -> Size { @counts.size }

// Only the number of a branch's first leaf may differ.
pub spec fn is_renumbered(now: Branch, was: Branch) -> Bool {
  identical(now.box, was.box)
    and now.count == was.count
    and identical(now.foliage, was.foliage)
    and (now.holds_leaves() or now.first == was.first)
}

// Numbers the leaves.
pub fn Hierarchy.new(take branches: List<Branch>) -> Hierarchy {
  proved require is_tree(branches)

  claim result.branches.size == old branches.size
  claim every i, branch in result.branches { is_renumbered(branch, (old branches)[i]) }

  var counts = branches.map(branch => branch.count)
  for i in 0..branches.size {
    invariant branches.size == old branches.size
    invariant every k, branch in branches { is_renumbered(branch, (old branches)[k]) }
    invariant counts.size == branches.size + leaf_count(branches[..i])
    invariant every later in i..branches.size { counts[later] == branches[later].count }
    invariant every earlier in 0..i { is_numbered(branches, counts, earlier) }

    if not branches[i].holds_leaves() { continue }
    spec (was, listed) = (branches, counts)
    branches[i].first = counts.size
    for lane, leaf in branches[i].foliage.leaves {
      invariant counts == listed + branches[i].foliage.leaves[..lane].map(each => each.count)

      counts.push(leaf.count)
    }

    prove every end in 0..=branches.size { leaf_count(branches[..end]) == leaf_count(was[..end]) }
  }

  prove every end in 0..=branches.size {
    next_child(branches[..end]) == next_child((old branches)[..end])
  }

  Hierarchy { branches, counts }
}

pub inline fn Hierarchy.child_count(self, i: Size, lane: Size) -> ChildCount {
  @counts[@branches[i].first + lane]
}

// The box of one of a branch's children.
pub spec fn Hierarchy.child_box(self, branch: Branch, lane: Int) -> GridBox {
  opaque

  if branch.foliage.leaves.get(lane) is some(leaf) {
    return GridBox {
      spans: [leaf.span(branch.box, 0), leaf.span(branch.box, 1), leaf.span(branch.box, 2)],
    }
  }

  @branches.get(branch.first + lane)?.box else branch.box
}

pub spec fn Hierarchy.child_list(self, branch: Branch) -> [GridBox] {
  claim result.size == branch.count
    and every lane, box in result { box == @child_box(branch, lane) }

  range_list(0, branch.count).map(lane => @child_box(branch, lane))
}

spec fn Leaf.span(self, parent: GridBox, axis: Axis) -> Span {
  ruler = Ruler(parent.spans[axis], max_bits)
  span_or_zero(ruler.low_at(@low[axis]), ruler.high_at(@high[axis]))
}

// A lane with no child gets a copy of the last one.
pub inline fn Hierarchy.child_boxes(self, branch: Branch) -> Row {
  claim every lane in 0..Int(branch.count) { result.box(lane) == @child_box(branch, lane) }

  var row = Row {}
  last = Int(branch.count) - 1
  if not branch.holds_leaves() {
    for lane in 0..fan_out {
      invariant every done in 0..min(lane, last + 1) { row.has(done, @child_box(branch, done)) }

      row.put(lane, @branches[branch.first + min(lane, last)].box)
    }

    return row
  }

  for axis, ruler in finest_rulers(branch.box) {
    invariant every earlier in 0..axis { has_leaf_sides(row, branch, earlier, last + 1) }

    for lane in 0..fan_out {
      invariant has_leaf_sides(row, branch, axis, min(lane, last + 1))

      leaf = branch.foliage.leaves[min(lane, last)]
      row.low[axis][lane] = ruler.low_at(leaf.low[axis])
      row.high[axis][lane] = ruler.high_at(leaf.high[axis])
    }
  }

  row
}

spec fn has_leaf_sides(row: Row, branch: Branch, axis: Axis, end: Int) -> Bool {
  ruler = Ruler(branch.box.spans[axis], max_bits)
  every lane in 0..min(end, fan_out) {
    branch.foliage.leaves.get(lane) is some(leaf)
      and row.low[axis][lane] == ruler.low_at(leaf.low[axis])
      and row.high[axis][lane] == ruler.high_at(leaf.high[axis])
  }
}
