// Says plainly what a packed tree should hold: each box is rounded within its rounded parent, from
// the root down. It's only for claims.
import ./budget { Precision, is_as_fine }
import ./format { Entry }
import ./grid { GridBox }
import ./hierarchy { Hierarchy, next_child, parts_held }
import ./model { Model }
import ./rulers { rounded }
import ./span

// Lists each part with its decoded box.
pub spec fn entries(tree: Hierarchy, model: Model, precisions: [Precision]) -> [Entry] {
  root = tree.branches.first() else return []
  entries_under(tree, model, precisions, 0, root.box, root.count)
}

// The same for the children before `end` of branch i, which decodes to `box`.
pub spec fn entries_under(
  tree: Hierarchy,
  model: Model,
  precisions: [Precision],
  i: Int,
  box: GridBox,
  end: Int,
) -> [Entry] {
  decreases (tree.branches.size - i, end)

  branch = tree.branches.get(i) else return []
  child = branch.first + end - 1
  if not (0 < end <= branch.count and i < child < precisions.size) { return [] }

  before = entries_under(tree, model, precisions, i, box, end - 1)
  inner = rounded(box, precisions[i], tree.child_box(branch, end - 1))
  if branch.foliage.leaf_parts.get(end - 1) is some(parts) {
    return before + leaf_entries(model, parts, inner, precisions[child])
  }

  below = tree.branches.get(child) else return before
  before + entries_under(tree, model, precisions, child, inner, below.count)
}

pub spec fn leaf_entries(
  model: Model,
  parts: [Int],
  box: GridBox,
  precision: Precision,
) -> [Entry] {
  claim result.size == parts.size
  claim every k, entry in result {
    entry == Entry { part: parts[k], box: rounded(box, precision, model.cells(parts[k])) }
  }

  parts.map(part => Entry { part, box: rounded(box, precision, model.cells(part)) })
}

pub spec fn parts_in(list: [Entry]) -> [Int] { list.map(entry => entry.part) }

pub spec fn cover_their_parts(list: [Entry], model: Model) -> Bool {
  list.all(entry => entry.box.contains(model.cells(entry.part)))
}

// Two lists have the same parts in the same order, and no box of the first is larger on any side.
pub spec fn are_as_tight(tight: [Entry], loose: [Entry]) -> Bool {
  tight.size == loose.size and every k, entry in tight {
    entry.part == loose[k].part and loose[k].box.contains(entry.box)
  }
}

pub spec fn are_nested(tree: Hierarchy, model: Model) -> Bool {
  opaque

  every i in 0..tree.branches.size { is_nested(tree, model, i) }
}

// The exact box of branch i contains its children's, and each of its leaves contains its parts'.
pub spec fn is_nested(tree: Hierarchy, model: Model, i: Int) -> Bool {
  require 0 <= i < tree.branches.size

  branch = tree.branches[i]
  (every lane in 0..Int(branch.count) { branch.box.contains(tree.child_box(branch, lane)) })
    and every lane, parts in branch.foliage.leaf_parts {
      parts.all(part => tree.child_box(branch, lane).contains(model.cells(part)))
    }
}

pub proof fn boxes_cover_parts(tree: Hierarchy, model: Model, precisions: [Precision]) {
  claim cover_their_parts(entries(tree, model, precisions), model)

  if tree.branches.first() is some(root) {
    cover_under(tree, model, precisions, 0, root.box, root.count)
  }
}

proof fn cover_under(
  tree: Hierarchy,
  model: Model,
  precisions: [Precision],
  i: Int,
  box: GridBox,
  end: Int,
) {
  decreases (tree.branches.size - i, end)

  claim cover_their_parts(entries_under(tree, model, precisions, i, box, end), model)

  if tree.branches.get(i) is some(branch)
      and 0 < end <= branch.count
      and i < branch.first + end - 1 < precisions.size {
    cover_under(tree, model, precisions, i, box, end - 1)
    if tree.branches.get(branch.first + end - 1) is some(below) {
      inner = rounded(box, precisions[i], tree.child_box(branch, end - 1))
      cover_under(tree, model, precisions, branch.first + end - 1, inner, below.count)
    }
  }
}

// More bits at any nodes, however far above a part, never make its box larger.
pub proof fn more_bits_only_shrink(
  tree: Hierarchy,
  model: Model,
  fine: [Precision],
  coarse: [Precision],
) {
  require is_as_fine(fine, coarse), fine.size == tree.counts.size
  require are_nested(tree, model)

  claim are_as_tight(entries(tree, model, fine), entries(tree, model, coarse))

  if tree.branches.first() is some(root) {
    shrink_under(tree, model, fine, coarse, 0, root.box, root.box, root.count)
  }
}

proof fn shrink_under(
  tree: Hierarchy,
  model: Model,
  fine: [Precision],
  coarse: [Precision],
  i: Int,
  tight: GridBox,
  loose: GridBox,
  end: Int,
) {
  require is_as_fine(fine, coarse), fine.size == tree.counts.size
  require are_nested(tree, model)
  require 0 <= i < tree.branches.size, 0 <= end <= tree.branches[i].count
  require loose.contains(tight), tight.contains(tree.branches[i].box)
  decreases (tree.branches.size - i, end)

  claim are_as_tight(
    entries_under(tree, model, fine, i, tight, end),
    entries_under(tree, model, coarse, i, loose, end),
  )

  if end > 0 {
    (branch, child) = (tree.branches[i], tree.branches[i].first + end - 1)
    exact = tree.child_box(branch, end - 1)
    (small, large) = (rounded(tight, fine[i], exact), rounded(loose, coarse[i], exact))
    tree.children_exist(i)
    prove is_nested(tree, model, i)
    shrink_under(tree, model, fine, coarse, i, tight, loose, end - 1)
    box_only_shrinks(loose, tight, exact, coarse[i], fine[i])
    if branch.foliage.leaf_parts.get(end - 1) is some(parts) {
      prove every part in parts {
        rounded(large, coarse[child], model.cells(part))
          .contains(rounded(small, fine[child], model.cells(part)))
      } by {
        box_only_shrinks(large, small, model.cells(part), coarse[child], fine[child])
      }

      prove are_as_tight(
        leaf_entries(model, parts, small, fine[child]),
        leaf_entries(model, parts, large, coarse[child]),
      )
    } else {
      shrink_under(tree, model, fine, coarse, child, small, large, tree.branches[child].count)
    }
  }
}

proof fn box_only_shrinks(
  loose: GridBox,
  tight: GridBox,
  child: GridBox,
  few: Precision,
  many: Precision,
) {
  require loose.contains(tight),
    tight.contains(child),
    every axis in 0..3 { few[axis] <= many[axis] }

  claim rounded(loose, few, child).contains(rounded(tight, many, child))

  prove every axis in 0..3 {
    rounded(loose, few, child).spans[axis].contains(rounded(tight, many, child).spans[axis])
  } by {
    span.precision_only_shrinks(
      loose.spans[axis],
      tight.spans[axis],
      child.spans[axis],
      few[axis],
      many[axis],
    )
  }
}

// Going down from the root reaches each leaf once.
pub proof fn every_leaf_is_reached(tree: Hierarchy, model: Model, precisions: [Precision]) {
  require precisions.size == tree.counts.size

  claim is_permutation(parts_in(entries(tree, model, precisions)), parts_held(tree.branches))

  if tree.branches.first() is some(root) {
    parts_under(tree, model, precisions, 0, root.box, root.count)
    queue_has_the_rest(tree, 0)
    tree.children_exist(0)
    prove next_child(tree.branches[..0]) == 1 and tree.branches[0..].size == tree.branches.size
    prove parts_in(entries(tree, model, precisions)) == parts_below(tree, 0, 1)
    prove is_permutation(parts_below(tree, 0, 1), parts_held(tree.branches))
  }
}

// The parts that are under the branches from `start` up to `end`.
spec fn parts_below(tree: Hierarchy, start: Int, end: Int) -> [Int] {
  decreases (tree.branches.size - start, end - start)

  if not (0 <= start < end <= tree.branches.size) { return [] }
  branch = tree.branches[end - 1]
  parts_below(tree, start, end - 1)
    + if branch.holds_leaves() or branch.first < end {
      branch.foliage.parts()
    } else {
      parts_below(tree, branch.first, branch.first + branch.count)
    }
}

proof fn parts_under(
  tree: Hierarchy,
  model: Model,
  precisions: [Precision],
  i: Int,
  box: GridBox,
  end: Int,
) {
  require precisions.size == tree.counts.size,
    0 <= i < tree.branches.size,
    0 <= end <= tree.branches[i].count
  decreases (tree.branches.size - i, end)

  spec branch = tree.branches[i]
  claim parts_in(entries_under(tree, model, precisions, i, box, end))
    == if branch.holds_leaves() {
      branch.foliage.leaf_parts.first_items(end).flat_map(parts => parts)
    } else {
      parts_below(tree, branch.first, branch.first + end)
    }

  tree.children_exist(i)
  if end > 0 {
    child = branch.first + end - 1
    inner = rounded(box, precisions[i], tree.child_box(branch, end - 1))
    parts_under(tree, model, precisions, i, box, end - 1)
    if branch.holds_leaves() {
      parts = branch.foliage.leaf_parts[end - 1]
      prove parts_in(leaf_entries(model, parts, inner, precisions[child])) == parts
    } else {
      tree.children_exist(child)
      parts_under(tree, model, precisions, child, inner, tree.branches[child].count)
    }
  }
}

proof fn parts_below_join(tree: Hierarchy, start: Int, middle: Int, end: Int) {
  require 0 <= start <= middle <= end <= tree.branches.size

  claim parts_below(tree, start, end)
    == parts_below(tree, start, middle) + parts_below(tree, middle, end)
}

// Once a breadth-first walk has done the branches before i, its queue is above all the other parts.
proof fn queue_has_the_rest(tree: Hierarchy, i: Int) {
  require 0 <= i <= tree.branches.size, tree.branches.size > 0
  decreases tree.branches.size - i

  spec end = next_child(tree.branches[..i])
  claim i <= end <= tree.branches.size
    and is_permutation(parts_below(tree, i, end), parts_held(tree.branches[i..]))

  if i < tree.branches.size {
    later_end = next_child(tree.branches[..i + 1])
    tree.children_exist(i)
    queue_has_the_rest(tree, i + 1)
    parts_below_join(tree, i, i + 1, end)
    parts_below_join(tree, i + 1, end, later_end)
    prove parts_held(tree.branches[i..])
      == tree.branches[i].foliage.parts() + parts_held(tree.branches[i + 1..])
  }
}
