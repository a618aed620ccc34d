// Stores a city model's bounding boxes in a few bits per side, and searches them as they're packed.
//
// A part is known by its number, which is its position in the list that the tree was built from,
// or the number that an edit gave it.
//
// Boxes are rounded outward, so a search returns candidates: every part that it truly touches, and
// some that it only comes near.

pub module

part laws

import ./core/beam { Beam }
import ./core/build { grouped, header_size, packed_within }
import ./core/bundles { Bundle }
import ./core/changes { last_change }
import ./core/edits { Edits }
import ./core/floats
import ./core/format { Entry }
import ./core/geometry
import ./core/grid { Grid }
import ./core/hierarchy { Hierarchy }
import ./core/model { Model }
import ./core/packed { Packed }
import ./core/pick
import ./core/probe { Probe, Progress }
import ./core/rounding
import ./core/search
import ./core/specks { are_mostly_specks, is_first_furthest }

pub type Point = geometry.Point
pub type Bounds = geometry.Bounds
pub type Ray = geometry.Ray
pub type BadRay = geometry.BadRay
pub type Hit = pick.Hit
pub type Change = changes.Change
pub type EditError = edits.EditError

// The bits for each side of a box, from 1 to 8.
pub type Bits = Int where 1 <= it <= 8

pub type Tree { packed: Packed, grid: Grid, edits: Box<Edits>? = none }
  claim if @edits is some(changed) { changed.built_count == @packed.part_count }

// These hold the number of the first bad part, the least budget that would do, and the number of
// the part that reaches furthest from zero.
pub type BuildError = bad_part(Size) | budget_too_small(Size) | far_part(Size)

BuildError is Shown {
  fn text(self) -> Text {
    match self {
      :bad_part(number) =>
        "part {number} has a coordinate that isn't finite, or a low above its high"
      :budget_too_small(least) => "these parts need a budget of at least {least} bytes"
      :far_part(number) =>
        "most parts are too small for a model this large: remove any stray or huge part "
          + "(part {number} reaches furthest from zero, but may not be the one), "
          + "or enlarge the tiny parts"
    }
  }
}

// Returns the budget in bytes for an average of `bits` for each side. One bit is the least that's
// accepted.
//
// It's the size of a plain tree with that many bits throughout, eight children to a node and whole
// part numbers. Whatever the real tree saves on those goes to precision.
pub fn budget_for(part_count: Size, bits: Bits) -> Size { build.plain_size(part_count, bits) }

// Builds a tree of at most `budget_bytes`. It doesn't keep `parts`.
//
// Precision goes where it saves the most work for searches like `sight_lines`. With none, it goes
// where it would for random lines.
pub fn Tree.new(parts: [Bounds], budget_bytes: Int, sight_lines: [Ray] = []) -> Tree
    fails BuildError {
  claim if succeeds { result.size_in_bytes() <= budget_bytes }
  spec is_affordable = parts.all(is_sound) and budget_bytes >= budget_for(parts.size, 1)
  claim succeeds == (is_affordable and not are_mostly_specks(parts, model_of(parts).grid.model))
  claim if fails :bad_part(number) { is_first_bad(parts, number) }
  claim if fails :budget_too_small(least) {
    parts.all(is_sound) and budget_bytes < least and least == budget_for(parts.size, 1)
  }

  claim if fails :far_part(number) { is_affordable and is_first_furthest(parts, number) }

  claim if succeeds { result.holds(parts) }

  // The budget has no say in the tree's shape, but only in its nodes' bits.
  claim if succeeds { identical(result.grid, model_of(parts).grid) }
  claim if succeeds { rounding.are_nested(groups_of(parts), model_of(parts)) }
  claim if succeeds {
    identical(
      result.packed,
      packed_within(groups_of(parts), model_of(parts), sight_lines, budget_bytes),
    )
  }

  bundle_lists = checked_bundles(parts)
  least = budget_for(parts.size, 1)
  if budget_bytes < least { fail :budget_too_small(least) }

  proof bundles.enclosed_parts(bundle_lists, parts)
  model = Model { parts, grid: Grid(bundles.enclose(bundle_lists)) }
  if specks.far_part(parts, model.grid.model) is some(number) { fail :far_part(number) }

  packed = packed_within(grouped(model, bundle_lists), model, sight_lines, budget_bytes)
  proof entries_are_around(model, format.entries(packed))
  Tree { packed, grid: model.grid }
}

fn checked_bundles(parts: [Bounds]) -> List<List<Bundle>> fails BuildError {
  claim succeeds == parts.all(is_sound)
  claim if succeeds { bundles.all_surround(result, parts) }
  claim if succeeds { bundles.parts_in_all(result) == range_list(0, parts.size) }
  claim if fails problem { problem is :bad_part(number) and is_first_bad(parts, number) }

  if bundles.of(parts) is some(bundle_lists) { return bundle_lists }

  fail :bad_part(parts.find_where(part => not geometry.is_good(part)) else panic("no part is bad"))
}

// Makes some changes in order, and returns the numbers of the parts that they add. If one is
// faulty, or the tree wouldn't then fit in `budget_bytes`, it fails and changes nothing.
pub fn Tree.apply(edit self, changes: [Change], budget_bytes: Int) -> ignorable List<Int>
    fails EditError {
  spec earlier_edits = (old self).edits_so_far()
  claim if fails { identical(self, old self) }
  claim if fails problem { earlier_edits.is_refused(changes, budget_bytes, problem) }
  claim if succeeds { earlier_edits.accepts(changes, changes.size) }
  claim if succeeds { @size_in_bytes() <= budget_bytes }
  claim if succeeds {
    result == range_list((old self).next_number(), @next_number())
  }

  claim if succeeds { @edits_so_far().follows(earlier_edits, changes) }

  // No part is lost, and none that's removed lingers.
  claim if succeeds {
    every number: Int {
      every box: Bounds {
        @covers(number, box)
          == match last_change(changes, changes.size, (old self).next_number(), number) {
            some(change) => identical(change.box(), box)
            none => (old self).covers(number, box)
          }
      }
    }
  }

  // A part that no edit has named keeps its decoded box.
  claim identical(@packed, old @packed) and identical(@grid, old @grid)

  if changes.is_empty() {
    if budget_bytes < @size_in_bytes() { fail :budget_too_small(@size_in_bytes()) }
    return []
  }

  built_size = @built_size()
  if edit @edits is some(earlier) { return earlier.apply(changes, built_size, budget_bytes) }

  var first = Edits(@packed.part_count)
  added = first.apply(changes, built_size, budget_bytes)
  @edits = Box.of(first)
  added
}

// Returns a budget that's enough for any edit, so long as at most `changed_count` parts have then
// ever been added, placed or removed. A part counts once, however often it changes.
pub fn Tree.budget_for_edits(self, changed_count: Size) -> Int {
  @built_size() + edits.allowance(@packed.part_count, changed_count)
}

// Counts the parts that are there now.
pub fn Tree.part_count(self) -> Size { @edits?.part_count() else @packed.part_count }

// Returns the memory that the tree asks for, including its part numbers, header and edits.
pub fn Tree.size_in_bytes(self) -> Int { @built_size() + (@edits?.size_in_bytes() else 0) }

fn Tree.next_number(self) -> Size { @edits?.next_number else @packed.part_count }

fn Tree.built_size(self) -> Size { header_size + @packed.bytes.size }

// Calls `visit` with each part's number and decoded box, and stops if it fails.
pub fn Tree.each_part<E>(self, visit: fn(Int, Bounds) fails E) fails E {
  @packed.each_part((number, box) => {
    is_hidden = @edits is some(changed) and changed.hidden.has(number)
    if not is_hidden { visit(number, @grid.bounds_of(box)) }
  })

  if @edits is some(changed) { changed.each_part(visit) }
}

// Returns every part's decoded box, by its number. A removed part has an empty box, with lows of
// +infinity and highs of -infinity.
pub fn Tree.decoded_boxes(self) -> List<Bounds> {
  var boxes = List.filled(@next_number(), geometry.empty)
  @each_part((number, box) => { boxes[number] = box })
  boxes
}

pub data BadOrigin {}

BadOrigin is Shown {
  fn text(self) -> Text { "the origin has a coordinate that isn't finite" }
}

// Returns the decoded boxes as a graphics card takes them, measured from `origin`. Part n's six
// floats start at 6n, and are its low x, y and z and then its high ones. They're rounded outward.
// A removed part has lows of +infinity and highs of -infinity.
pub fn Tree.decoded_floats(self, origin: Point) -> List<F32> fails BadOrigin {
  claim succeeds == every x in origin { -F64.max_value() <= x <= F64.max_value() }
  claim if succeeds { result.size == 6 * @next_number() }

  if not origin.all(x => x.is_finite()) { fail BadOrigin {} }

  var sides = List.filled_by(6 * @next_number(), at => floats.empty[at % 6])
  @each_part((number, box) => {
    for at, side in floats.sides_from(origin, box) { sides[6 * number + at] = side }
  })

  sides
}

pub data BadRegion {}

BadRegion is Shown {
  fn text(self) -> Text {
    "the region has a coordinate that's NaN, or a low above its high"
  }
}

// Returns the candidates that may touch a region, each once and in no particular order. The region
// may be infinite on any side.
pub fn Tree.in_region(self, bounds: Bounds) -> List<Int> fails BadRegion {
  claim fails == not bounds.is_ordered()
  claim if succeeds {
    every entry in @entries() {
      if not @hides(entry.part) and bounds.overlaps(@grid.bounds_of(entry.box)) {
        result.has(entry.part)
      }
    }
  }

  claim if succeeds {
    every number: Int {
      every box: Bounds {
        if @places(number, box) and bounds.overlaps(box) { result.has(number) }
      }
    }
  }

  if not bounds.is_ordered() { fail BadRegion {} }

  prove every entry in @entries() {
    if bounds.overlaps(@grid.bounds_of(entry.box)) {
      bounds.overlaps(@grid.model) and @grid.touching(bounds).overlaps(entry.box)
    }
  } by {
    @grid.touches_cells(entry.box, bounds)
  }

  var found = List<Int>()
  if bounds.overlaps(@grid.model) { search.within(@packed, @grid.touching(bounds), edit found) }
  if @edits is some(changed) { changed.within(bounds, edit found) }
  found
}

// Returns the candidates that a ray may touch, each once and in no particular order.
pub fn Tree.along_ray(self, ray: Ray) -> List<Int> {
  claim every entry in @entries() {
    every progress: Progress {
      if not @hides(entry.part) and Probe(ray, @grid).is_in(entry.box, progress) {
        result.has(entry.part)
      }
    }
  }

  claim every number: Int {
    every box: Bounds {
      if @places(number, box) and Beam(ray).meets(box) { result.has(number) }
    }
  }

  var found = List<Int>()
  _ = @search_along(ray, edit found)
  found
}

// Lists a ray's candidates in `found`, which starts empty, and returns how many nodes were visited.
inline fn Tree.search_along(self, ray: Ray, edit found: List<Int>) -> Int {
  visited = search.along(@packed, Probe(ray, @grid), edit found)
  if @edits is some(changed) { visited + changed.along(ray, edit found) } else { visited }
}

// Returns the first part that a ray truly hits, or the lowest number in a tie.
//
// `hit_at` tests the real shape of a candidate, and returns the t at which the ray meets it, if it
// does. That point has to be in the part's box. A t that's infinite, or isn't from 0 to the ray's
// reach, is a miss.
pub fn Tree.pick<E>(self, ray: Ray, hit_at: fn(Int) -> F64? fails E) -> Hit? fails E {
  // A hit is at a real point of the ray, whatever `hit_at` returns.
  claim if succeeds and result is some(hit) { hit.t.is_finite() and 0.0 <= hit.t <= ray.reach }

  changed = @edits else return pick.nearest(@packed, @grid, ray, hit_at)
  packed_hit = pick.nearest(@packed, @grid, ray, part => {
    if changed.hidden.has(part) { none } else { hit_at(part) }
  })

  changed.nearest(ray, packed_hit, hit_at)
}

// The work that searches took.
pub data Effort { nodes_visited: Int, candidates: Int }

// Adds up the work that `along_ray` does for these rays, so that budgets can be compared.
pub fn Tree.effort(self, sight_lines: [Ray]) -> Effort {
  var total = Effort { nodes_visited: 0, candidates: 0 }, found = List<Int>()
  for ray in sight_lines {
    found.clear()
    total.nodes_visited += @search_along(ray, edit found)
    total.candidates += found.size
  }

  total
}
