// The terms of citybox's claims, and the rules that are about more than one call.
part of citybox

// What the tree's bytes hold: each part's number, with the cells of its decoded box.
spec fn Tree.entries(self) -> [Entry] { format.entries(@packed) }

// Each part is in exactly one leaf, and its decoded box contains its original.
pub spec fn Tree.holds(self, parts: [Bounds]) -> Bool {
  @edits is none
    and @part_count() == parts.size
    and is_permutation(rounding.parts_in(@entries()), range_list(0, parts.size))
    and @entries().all(entry => @is_around(entry, parts))
}

spec fn Tree.is_around(self, entry: Entry, parts: [Bounds]) -> Bool {
  0 <= entry.part < parts.size and @grid.bounds_of(entry.box).contains(parts[entry.part])
}

// An edit has named this part of the build, so its entry no longer counts.
spec fn Tree.hides(self, number: Int) -> Bool {
  @edits is some(changed) and changed.hidden.hides(number)
}

// An edit has given this part this box, and it's still there.
spec fn Tree.places(self, number: Int, box: Bounds) -> Bool {
  @edits is some(changed) and changed.places(number, box)
}

// A part has been placed at this box, or is there as built, with a decoded box that contains it.
pub spec fn Tree.covers(self, number: Int, box: Bounds) -> Bool {
  @places(number, box) or any entry in @entries() {
    entry.part == number
      and 0 <= number < @packed.part_count
      and not @hides(number)
      and @grid.bounds_of(entry.box).contains(box)
  }
}

fn Tree.edits_so_far(self) -> Edits {
  if @edits is some(changed) { changed.value } else { Edits(@packed.part_count) }
}

// Two trees list the same parts, and none has a larger box in this one.
spec fn Tree.is_as_tight(self, other: Tree) -> Bool {
  (own, others) = (@entries(), other.entries())
  own.size == others.size and every k, entry in own {
    entry.part == others[k].part
      and other.grid.bounds_of(others[k].box).contains(@grid.bounds_of(entry.box))
  }
}

// These name what a build makes of some good parts, for its claims.
fn model_of(parts: [Bounds]) -> Model {
  Model { parts, grid: Grid(bundles.enclose(bundles.of(parts) else panic("a part is bad"))) }
}

fn groups_of(parts: [Bounds]) -> Hierarchy {
  grouped(model_of(parts), bundles.of(parts) else panic("a part is bad"))
}

// This is worded apart from the code's own test, so that one slip can't change both.
spec fn is_sound(part: Bounds) -> Bool {
  every axis in 0..3 {
    -F64.max_value() <= part.low[axis] <= part.high[axis] <= F64.max_value()
  }
}

spec fn is_first_bad(parts: [Bounds], number: Int) -> Bool {
  0 <= number < parts.size and parts[..number].all(is_sound) and not is_sound(parts[number])
}

// For the same parts and sight lines, a larger budget never makes a decoded box larger.
pub proof fn larger_budget_only_shrinks(
  parts: [Bounds],
  sight_lines: [Ray],
  small: Int,
  large: Int,
) {
  require small <= large

  claim if Tree(parts, small, sight_lines) returns loose {
    if Tree(parts, large, sight_lines) returns tight { tight.is_as_tight(loose) }
  } by {
    if Tree(parts, small, sight_lines) returns loose {
      build.larger_budget_only_shrinks(groups_of(parts), model_of(parts), sight_lines, small, large)
      if Tree(parts, large, sight_lines) returns tight { fewer_cells_are_tighter(tight, loose) }
    }
  }
}

proof fn fewer_cells_are_tighter(tight: Tree, loose: Tree) {
  require identical(tight.grid, loose.grid), rounding.are_as_tight(tight.entries(), loose.entries())

  claim tight.is_as_tight(loose)

  prove every k, entry in tight.entries() {
    loose.grid.bounds_of(loose.entries()[k].box).contains(tight.grid.bounds_of(entry.box))
  } by {
    tight.grid.fewer_cells_shrink(entry.box, loose.entries()[k].box)
  }
}

// A build covers each of its parts. `Tree.apply` claims what any edit then does to `covers`.
pub proof fn builds_cover_every_part(tree: Tree, parts: [Bounds], number: Size) {
  require tree.holds(parts), number < parts.size

  claim tree.covers(number, parts[number])

  prove range_list(0, parts.size)[number] == number and range_list(0, parts.size).has(number)
  prove any entry in tree.entries() { entry.part == number and tree.is_around(entry, parts) }
}

// A region search finds each part that it touches, if the tree covers that part's box.
pub proof fn regions_miss_nothing_after_edits(
  tree: Tree,
  number: Int,
  box: Bounds,
  region: Bounds,
) {
  require tree.covers(number, box), region.is_ordered(), region.overlaps(box)

  claim if tree.in_region(region) returns found { found.has(number) }
}

// So it finds each part of a build that it touches.
pub proof fn regions_miss_nothing(tree: Tree, parts: [Bounds], region: Bounds, number: Size) {
  require tree.holds(parts),
    number < parts.size,
    region.is_ordered(),
    region.overlaps(parts[number])

  claim if tree.in_region(region) returns found { found.has(number) }

  builds_cover_every_part(tree, parts, number)

  // A build is just a tree that has had no edits yet.
  regions_miss_nothing_after_edits(tree, number, parts[number], region)
}

proof fn entries_are_around(model: Model, entries: [Entry]) {
  require model.parts.all(part => model.grid.model.contains(part))
  require is_permutation(rounding.parts_in(entries), range_list(0, model.parts.size))
  require rounding.cover_their_parts(entries, model)

  claim every entry in entries {
    0 <= entry.part < model.parts.size
      and model.grid.bounds_of(entry.box).contains(model.parts[entry.part])
  } by {
    model.grid.more_cells_cover(model.parts[entry.part], model.cells(entry.part), entry.box)
    model.grid.cells_contain(model.parts[entry.part], entry.box)
  }
}
