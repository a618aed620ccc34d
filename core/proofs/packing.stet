// What each stretch of a packed tree holds.
part of packing

spec fn has_decoded_children(
  tree: Hierarchy,
  precisions: [Precision],
  decoded: [GridBox],
  i: Int,
) -> Bool {
  require 0 <= i < tree.branches.size, precisions.size == tree.counts.size

  branch = tree.branches[i]
  branch.holds_leaves()
    or (i < decoded.size
      and branch.first + branch.count <= min(decoded.size, tree.branches.size)
      and every child in branch.first..branch.first + branch.count {
        decoded[child] == rounded(decoded[i], precisions[i], tree.branches[child].box)
      })
}

// The bytes that one of a branch's children takes.
spec fn Job.child_size(self, branch: Branch, lane: Int) -> Int {
  claim result >= 0

  count = @tree.counts.get(branch.first + lane) else return 0
  precision = @precisions.get(branch.first + lane) else return 0
  head_size
    + offsets_size(count, precision)
    + if branch.foliage.leaves.get(lane) is some(leaf) {
      numbers.size(leaf.form, leaf.count, branch.foliage.whole_width)
    } else {
      address_size + Int(count) * link_size
    }
}

// How far a child of branch i is past the first.
spec fn Job.distance_to(self, i: Int, lane: Int) -> Int {
  require 0 <= i < @tree.branches.size

  claim result >= 0

  if lane <= 0 {
    0
  } else {
    @distance_to(i, lane - 1) + @child_size(@tree.branches[i], lane - 1)
  }
}

spec fn Job.first_child(self, i: Int) -> Int {
  require 0 <= i < @tree.branches.size

  branch = @tree.branches[i]
  @bounds.get(if branch.holds_leaves() { @tree.branches.size + i } else { branch.first }) else 0
}

// A branch's tail says where its children before `end` are, and how many each of those has.
spec fn Job.has_links(self, tail: [u8], i: Int, end: Int) -> Bool {
  require 0 <= i < @tree.branches.size

  tail.size >= address_size + end * link_size
    and format.first_child_at(tail, 0) == @first_child(i)
    and every lane in 0..end {
      @tree.counts.get(@tree.branches[i].first + lane) is some(count)
        and format.link_at(tail, 0, lane) == 16 * @distance_to(i, lane) + count - 1
    }
}

spec fn Job.is_branch(self, code: [u8], i: Int) -> Bool {
  opaque

  require 0 <= i < @tree.branches.size

  (branch, box, precision) = (@tree.branches[i], @decoded[i], @precisions[i])
  tail = head_size + offsets_size(branch.count, precision)
  @tree.child_list(branch).all(child => branch.box.contains(child))
    and Rulers(box, precision).has_fields(code, 0, @tree.child_list(branch), branch.form(), 3)
    and tail <= code.size
    and @has_links(code[tail..], i, branch.count)
}

spec fn Job.is_leaf(self, code: [u8], i: Int, lane: Int) -> Bool {
  opaque

  require 0 <= i < @tree.branches.size

  branch = @tree.branches[i]
  leaf = branch.foliage.leaves.get(lane) else return false
  precision = @precisions.get(branch.first + lane) else return false
  exact = @tree.child_box(branch, lane)
  box = rounded(@decoded[i], @precisions[i], exact)
  parts = branch.foliage.leaf_parts[lane]
  tail = head_size + offsets_size(leaf.count, precision)
  @model.cells_of(parts).all(cells => exact.contains(cells))
    and Rulers(box, precision).has_fields(code, 0, @model.cells_of(parts), leaf.form, 3)
    and tail <= code.size
    and numbers.are_at(parts, code[tail..], 0, leaf.form, branch.foliage.whole_width)
}

spec fn Job.has_leaves(self, code: [u8], i: Int, end: Int) -> Bool {
  require 0 <= i < @tree.branches.size

  every lane in 0..end {
    @distance_to(i, lane) <= @distance_to(i, lane + 1) <= code.size
      and @is_leaf(code[@distance_to(i, lane)..@distance_to(i, lane + 1)], i, lane)
  }
}

spec fn Job.has_stretch(self, bytes: [u8], i: Int) -> Bool {
  count = @tree.branches.size
  if not (0 <= i < 2 * count and 0 <= @bounds[i] <= @bounds[i + 1] <= bytes.size) { return false }

  code = bytes[@bounds[i]..@bounds[i + 1]]
  if i < count {
    @is_branch(code, i)
  } else {
    @has_leaves(code, i - count, @tree.branches[i - count].foliage.leaves.size)
  }
}

proof fn rising(bounds: [Int], low: Int, high: Int) {
  require 0 <= low <= high < bounds.size, every k in 1..bounds.size { bounds[k - 1] <= bounds[k] }

  claim bounds[low] <= bounds[high]
}

proof fn Job.distances_rise(self, i: Int, near: Int, far: Int) {
  require 0 <= i < @tree.branches.size, near <= far

  claim @distance_to(i, near) <= @distance_to(i, far)
}

proof fn Job.leaves_stay(self, was: [u8], now: [u8], i: Int, end: Int) {
  require 0 <= i < @tree.branches.size, @has_leaves(was, i, end)
  require @distance_to(i, end) <= was.size,
    now.size == was.size,
    now[..@distance_to(i, end)] == was[..@distance_to(i, end)]

  claim @has_leaves(now, i, end)

  prove every lane in 0..end {
    now[@distance_to(i, lane)..@distance_to(i, lane + 1)]
      == was[@distance_to(i, lane)..@distance_to(i, lane + 1)]
  } by {
    @distances_rise(i, lane + 1, end)
  }
}
