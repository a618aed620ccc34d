// What each stretch of a packed tree holds.
part of packing

spec fn has_decoded_children(
  tree: Hierarchy,
  precisions: [Precision],
  decoded: [GridBox],
  i: Int,
) -> Bool {
  require 0 <= i < tree.branches.size, precisions.size == tree.counts.size

  branch = tree.branches[i]
  branch.holds_leaves()
    or (i < decoded.size
      and branch.first + branch.count <= min(decoded.size, tree.branches.size)
      and every child in branch.first..branch.first + branch.count {
        decoded[child] == rounded(decoded[i], precisions[i], tree.branches[child].box)
      })
}

// The bytes that one of a branch's children takes.
spec fn Job.child_size(self, branch: Branch, lane: Int) -> Int {
  claim result >= 0

  count = @tree.counts.get(branch.first + lane) else return 0
  precision = @precisions.get(branch.first + lane) else return 0
  head_size
    + offsets_size(count, precision)
    + if branch.foliage.leaves.get(lane) is some(leaf) {
      numbers.size(leaf.form, leaf.count, branch.foliage.whole_width)
    } else {
      address_size + Int(count) * link_size
    }
}

// How far a child of branch i is past the first.
spec fn Job.distance_to(self, i: Int, lane: Int) -> Int {
  require 0 <= i < @tree.branches.size

  claim result >= 0

  if lane <= 0 {
    0
  } else {
    @distance_to(i, lane - 1) + @child_size(@tree.branches[i], lane - 1)
  }
}

spec fn Job.first_child(self, i: Int) -> Int {
  require 0 <= i < @tree.branches.size

  branch = @tree.branches[i]
  @bounds.get(if branch.holds_leaves() { @tree.branches.size + i } else { branch.first }) else 0
}

// A branch's tail says where its children before `end` are, and how many each of those has.
spec fn Job.has_links(self, tail: [u8], i: Int, end: Int) -> Bool {
  require 0 <= i < @tree.branches.size

  tail.size >= address_size + end * link_size
    and format.first_child_at(tail, 0) == @first_child(i)
    and every lane in 0..end {
      @tree.counts.get(@tree.branches[i].first + lane) is some(count)
        and format.link_at(tail, 0, lane) == 16 * @distance_to(i, lane) + count - 1
    }
}

spec fn Job.is_branch(self, code: [u8], i: Int) -> Bool {
  opaque

  require 0 <= i < @tree.branches.size

  (branch, box, precision) = (@tree.branches[i], @decoded[i], @precisions[i])
  tail = head_size + offsets_size(branch.count, precision)
  @tree.child_list(branch).all(child => branch.box.contains(child))
    and Rulers(box, precision).has_fields(code, 0, @tree.child_list(branch), branch.form(), 3)
    and tail <= code.size
    and @has_links(code[tail..], i, branch.count)
}

spec fn Job.is_leaf(self, code: [u8], i: Int, lane: Int) -> Bool {
  opaque

  require 0 <= i < @tree.branches.size

  branch = @tree.branches[i]
  leaf = branch.foliage.leaves.get(lane) else return false
  precision = @precisions.get(branch.first + lane) else return false
  exact = @tree.child_box(branch, lane)
  box = rounded(@decoded[i], @precisions[i], exact)
  parts = branch.foliage.leaf_parts[lane]
  tail = head_size + offsets_size(leaf.count, precision)
  @model.cells_of(parts).all(cells => exact.contains(cells))
    and Rulers(box, precision).has_fields(code, 0, @model.cells_of(parts), leaf.form, 3)
    and branch.foliage.whole_width == numbers.width_for(@model.parts.size)
    and tail <= code.size
    and numbers.are_at(parts, code[tail..], 0, leaf.form, branch.foliage.whole_width)
}

spec fn Job.has_leaves(self, code: [u8], i: Int, end: Int) -> Bool {
  require 0 <= i < @tree.branches.size

  every lane in 0..end {
    @distance_to(i, lane) <= @distance_to(i, lane + 1) <= code.size
      and @is_leaf(code[@distance_to(i, lane)..@distance_to(i, lane + 1)], i, lane)
  }
}

spec fn Job.has_stretch(self, bytes: [u8], i: Int) -> Bool {
  count = @tree.branches.size
  if not (0 <= i < 2 * count and 0 <= @bounds[i] <= @bounds[i + 1] <= bytes.size) { return false }

  code = bytes[@bounds[i]..@bounds[i + 1]]
  if i < count {
    @is_branch(code, i)
  } else {
    @has_leaves(code, i - count, @tree.branches[i - count].foliage.leaves.size)
  }
}

proof fn rising(bounds: [Int], low: Int, high: Int) {
  require 0 <= low <= high < bounds.size, every k in 1..bounds.size { bounds[k - 1] <= bounds[k] }

  claim bounds[low] <= bounds[high]
}

proof fn Job.leaves_stay(self, was: [u8], now: [u8], i: Int, end: Int) {
  require 0 <= i < @tree.branches.size, @has_leaves(was, i, end)
  require @distance_to(i, end) <= was.size,
    now.size == was.size,
    now[..@distance_to(i, end)] == was[..@distance_to(i, end)]

  claim @has_leaves(now, i, end)
}

spec fn Job.has_written(self, done: Packed) -> Bool {
  done.part_count == @model.parts.size
    and every i in 0..2 * @tree.branches.size { @has_stretch(done.bytes, i) }
}

spec fn Job.is_node(self, node: Node, i: Int) -> Bool {
  0 <= i < @tree.branches.size
    and node.at == @bounds[i]
    and node.count == @tree.branches[i].count
    and node.corner == @decoded[i].corner()
}

// What one of a branch's children decodes to.
spec fn Job.decoded_child(self, i: Int, lane: Int) -> GridBox {
  require 0 <= i < @tree.branches.size

  rounded(@decoded[i], @precisions[i], @tree.child_box(@tree.branches[i], lane))
}

// Reading the bytes from a branch down finds the parts and boxes that it should.
proof fn Job.branch_reads_back(self, done: Packed, i: Int, node: Node, end: Int) {
  require @has_written(done), @is_node(node, i), 0 <= end <= node.count
  decreases (@tree.branches.size - i, end)

  claim format.entries_under(done, node, false, @decoded[i], end)
    == rounding.entries_under(@tree, @model, @precisions, i, @decoded[i], end)

  if end > 0 {
    (branch, lane) = (@tree.branches[i], end - 1)
    child = format.child_of(done.bytes, node, lane)
    @tree.children_exist(i)
    @branch_reads_back(done, i, node, lane)
    @lane_reads_back(done, i, node, lane)
    @children_come_later(done, i, lane)
    if branch.holds_leaves() {
      @leaf_reads_back(done, i, lane, child)
    } else {
      @branches_are_adjacent(i, lane)
      prove is_numbered(@tree.branches, @tree.counts, branch.first + lane)
      prove @decoded[branch.first + lane] == @decoded_child(i, lane)
      @branch_reads_back(done, branch.first + lane, child, child.count)
    }
  }
}

proof fn Job.lane_reads_back(self, done: Packed, i: Int, node: Node, lane: Lane) {
  require @has_written(done), @is_node(node, i), lane < node.count

  spec branch = @tree.branches[i]
  spec child = format.child_of(done.bytes, node, lane)
  claim format.box_at(done.bytes, node, lane, @decoded[i]) == @decoded_child(i, lane)
  claim format.holds_leaves(done.bytes, node) == branch.holds_leaves()
  claim child.corner == @decoded_child(i, lane).corner()
  claim child.at == @first_child(i) + @distance_to(i, lane)
    and child.count == @tree.counts.get(branch.first + lane)

  code = done.bytes[@bounds[i]..@bounds[i + 1]]
  rulers = Rulers(@decoded[i], @precisions[i])
  tail = head_size + offsets_size(branch.count, @precisions[i])
  prove @is_branch(code, i)
  rulers.fields_stay(code, 0, done.bytes, node.at, @tree.child_list(branch), branch.form(), 3)
  rulers.reads_back(done.bytes, node, @tree.child_list(branch), branch.form(), lane)
  prove format.first_child_at(done.bytes, node.at + tail) == format.first_child_at(code[tail..], 0)
  prove format.link_at(done.bytes, node.at + tail, lane) == format.link_at(code[tail..], 0, lane)
}

proof fn Job.leaf_reads_back(self, done: Packed, i: Int, lane: Lane, node: Node) {
  require @has_written(done),
    0 <= i < @tree.branches.size,
    lane < @tree.branches[i].foliage.leaves.size
  require node.at == @first_child(i) + @distance_to(i, lane),
    node.corner == @decoded_child(i, lane).corner()
  require node.count == @tree.counts.get(@tree.branches[i].first + lane)

  spec branch = @tree.branches[i]
  spec parts = branch.foliage.leaf_parts[lane]
  spec box = @decoded_child(i, lane)
  spec precision = @precisions[branch.first + lane]
  claim format.entries_under(done, node, true, box, node.count)
    == rounding.leaf_entries(@model, parts, box, precision)

  (leaf, stretch) = (branch.foliage.leaves[lane], @tree.branches.size + i)
  prove @has_stretch(done.bytes, stretch) and is_numbered(@tree.branches, @tree.counts, i)
  code = done.bytes[@bounds[stretch]..@bounds[stretch + 1]][
    @distance_to(i, lane)..@distance_to(i, lane + 1)
  ]
  rulers = Rulers(box, precision)
  tail = head_size + offsets_size(leaf.count, precision)
  prove @is_leaf(code, i, lane)
  rulers.fields_stay(code, 0, done.bytes, node.at, @model.cells_of(parts), leaf.form, 3)
  numbers.stay_at(
    parts,
    code[tail..],
    0,
    done.bytes,
    node.at + tail,
    leaf.form,
    branch.foliage.whole_width,
  )
  prove every k in 0..parts.size {
    format.box_at(done.bytes, node, k, box) == rounded(box, precision, @model.cells(parts[k]))
      and format.part_at(done, node, k) == parts[k]
  } by {
    rulers.reads_back(done.bytes, node, @model.cells_of(parts), leaf.form, k)
  }

  prove every end in 0..=parts.size {
    format.entries_under(done, node, true, box, end)
      == rounding.leaf_entries(@model, parts, box, precision)[..end]
  }
}

proof fn Job.stretch_of_branch(self, i: Int) {
  require 0 <= i < @tree.branches.size

  claim @bounds[i + 1] - @bounds[i]
    == branch_size(@tree.counts[i]) + offsets_size(@tree.counts[i], @precisions[i])
}

proof fn Job.branches_are_adjacent(self, i: Int, lane: Int) {
  require 0 <= i < @tree.branches.size, not @tree.branches[i].holds_leaves()
  require 0 <= lane, @tree.branches[i].first + lane < @tree.branches.size

  claim @bounds[@tree.branches[i].first + lane] == @first_child(i) + @distance_to(i, lane)

  if lane > 0 { @branches_are_adjacent(i, lane - 1) }
}

proof fn Job.children_come_later(self, done: Packed, i: Int, lane: Lane) {
  require @has_written(done), 0 <= i < @tree.branches.size, lane < @tree.branches[i].count

  claim @bounds[i] < @first_child(i) + @distance_to(i, lane) < done.bytes.size

  branch = @tree.branches[i]
  stretch = if branch.holds_leaves() { @tree.branches.size + i } else { branch.first + lane }
  @tree.children_exist(i)
  @stretch_of_branch(i)

  rising(@bounds, i + 1, stretch)
  prove @has_stretch(done.bytes, stretch)
  if branch.holds_leaves() {
    prove @distance_to(i, lane)
      < @distance_to(i, lane + 1)
      <= @bounds[stretch + 1] - @bounds[stretch]
  } else {
    @branches_are_adjacent(i, lane)
    @stretch_of_branch(stretch)
  }
}

proof fn Job.was_nested(self, done: Packed, i: Int) {
  require @has_written(done), 0 <= i < @tree.branches.size

  claim rounding.is_nested(@tree, @model, i)

  (branch, stretch) = (@tree.branches[i], @tree.branches.size + i)
  prove @has_stretch(done.bytes, i) and @has_stretch(done.bytes, stretch)
  prove @tree.child_list(branch).all(child => branch.box.contains(child))
  prove every lane in 0..Int(branch.count) { branch.box.contains(@tree.child_list(branch)[lane]) }
  prove every lane, parts in branch.foliage.leaf_parts {
    every k in 0..parts.size {
      @tree.child_box(branch, lane).contains(@model.cells_of(parts)[k])
    }
  } by {
    leaves = done.bytes[@bounds[stretch]..@bounds[stretch + 1]]
    prove @is_leaf(leaves[@distance_to(i, lane)..@distance_to(i, lane + 1)], i, lane)
  }
}
