// What edits have done to a tree. The packed bytes never change, and nor does the decoded box of a
// part that no edit has named. A part that's been added or placed is in a layer, with its plain
// box.
//
// An edit makes one new layer, and merges into it those that aren't much larger. So there are few
// layers, and on average an edit's work goes by its own size, and not by all the edits before it.

part proofs/edits

import ./beam { Beam }
import ./changes { Change, last_change, next_after }
import ./geometry { Bounds, Ray, is_good }
import ./hidden { Hidden }
import ./layer { Layer, Placed, lists }
import ./pick { Hit }

// These hold the position of the first faulty change, or else the least budget that would do.
pub type EditError = no_such_part(Size) | bad_box(Size) | budget_too_small(Size)

pub EditError is Shown {
  fn text(self) -> Text {
    match self {
      :no_such_part(at) => "change {at} names a part that was never added, or removes one twice"
      :bad_box(at) => "change {at} has a coordinate that isn't finite, or a low above its high"
      :budget_too_small(least) => "this edit needs a budget of at least {least} bytes"
    }
  }
}

pub type Edits {
  pub readonly hidden: Hidden,
  layers: List<Layer> = [],
  pub readonly built_count: Size,
  counts: Counts,
  pub readonly next_number: Size,
}
  // No part is in two layers, or in both a layer and the packed tree.
  claim are_apart(@layers)
  claim every number: Int {
    every box: Bounds {
      if hold(@layers, number, box) {
        is_good(box)
          and 0 <= number < @next_number
          and (number >= @built_count or @hidden.hides(number))
      }
    }
  }

// An edit has given this part this box, and it's still there.
pub spec fn Edits.places(self, number: Int, box: Bounds) -> Bool { hold(@layers, number, box) }

// This part is there as it was built.
pub spec fn Edits.is_as_built(self, number: Int) -> Bool {
  0 <= number < @built_count and not @hidden.hides(number)
}

// The parts that are there, in the packed tree and in the layers.
data Counts { packed: Size, placed: Size }

// The budget is charged this much for an Edits itself, apart from what its lists hold.
const header_size = 80

pub fn Edits.new(built_count: Size) -> Edits {
  claim result.built_count == built_count and result.next_number == built_count
  claim every number: Int {
    not result.hidden.hides(number) and every box: Bounds { not result.places(number, box) }
  }

  Edits {
    hidden: Hidden(built_count),
    built_count,
    counts: Counts { packed: built_count, placed: 0 },
    next_number: built_count,
  }
}

pub fn Edits.part_count(self) -> Size { @counts.packed + @counts.placed }

pub fn Edits.size_in_bytes(self) -> Int { @size_with(@layers.size, 0) }

// Returns the size with only the first layers kept, and a new one of `loose_count` parts.
fn Edits.size_with(self, kept: Size, loose_count: Size) -> Int {
  header_size
    + @hidden.size_in_bytes()
    + size_of(@layers[..kept])
    + if loose_count > 0 { layer.size_for(loose_count) } else { 0 }
}

fn size_of(layers: [Layer]) -> Int { layers.sum(one => layer.size_for(one.slot_count())) }

// Edits never take more than this, if they've changed that many parts.
pub fn allowance(built_count: Size, changed_count: Size) -> Int {
  4096 + built_count.ceil_div(8) + 100 * changed_count
}

// Makes all of the changes or none, and returns the added numbers. `built_size` is what the rest of
// the tree takes of the budget.
pub fn Edits.apply(edit self, changes: [Change], built_size: Size, budget_bytes: Int) -> List<Int>
    fails EditError {
  claim if fails { identical(self, old self) }
  claim if fails problem { (old self).is_refused(changes, budget_bytes, problem) }
  claim if succeeds { (old self).accepts(changes, changes.size) }
  claim if succeeds { built_size + @size_in_bytes() <= budget_bytes }
  claim if succeeds {
    @follows(old self, changes) and result == range_list(old @next_number, @next_number)
  }

  outcome = @outcome_of(changes)
  counts = @counts_after(outcome)
  merge = @merge_for(outcome, counts.placed)
  least = built_size + @size_with(merge.kept, merge.loose.size)
  if budget_bytes < least { fail :budget_too_small(least) }

  added = List.filled_by(outcome.next_number - @next_number, i => @next_number + i)
  merge.carry_out(edit @layers, outcome)
  outcome.hide(edit @hidden, @built_count)
  (@counts, @next_number) = (counts, outcome.next_number)
  added
}

// `latest` has the last box of each part that an edit names, or none if it ends up removed.
data Outcome { latest: Map<Int, Bounds?> = Map(), next_number: Size }

// Hides the parts of the build that the edit names.
fn Outcome.hide(self, edit hidden: Hidden, built_count: Size) {
  claim hidden.size_in_bytes() == (old hidden).size_in_bytes()
  claim every number: Int {
    hidden.hides(number)
      == ((old hidden).hides(number) or (number < built_count and @latest.has(number)))
  }

  for number, _ in @latest {
    if number < built_count { hidden.add(number) }
  }
}

// Takes the parts that the edit names out of a layer.
fn Outcome.vacate(self, edit one: Layer) {
  claim one.slot_count() == (old one).slot_count()
  claim every number: Int {
    every box: Bounds {
      one.holds(number, box) == ((old one).holds(number, box) and not @latest.has(number))
    }
  }

  for number, _ in @latest { one.remove(number) }
}

fn Edits.outcome_of(self, changes: [Change]) -> Outcome fails EditError {
  claim if fails problem { @is_first_fault(changes, problem) }
  claim if succeeds {
    @accepts(changes, changes.size) and result.is_of(self, changes, changes.size)
  }

  var outcome = Outcome { next_number: @next_number }
  for at, change in changes {
    invariant @accepts(changes, at) and outcome.is_of(self, changes, at)

    match change {
      :add(box) => {
        if not is_good(box) { fail :bad_box(at) }
        outcome.latest[outcome.next_number] = box
        outcome.next_number += 1
      }
      :place(number, box) => {
        if not (0 <= number < outcome.next_number) { fail :no_such_part(at) }
        if not is_good(box) { fail :bad_box(at) }
        outcome.latest[number] = box
      }
      :remove(number) => {
        is_there = if outcome.latest.get(number) is some(box) {
          box is not none
        } else {
          @has(number)
        }

        if not is_there { fail :no_such_part(at) }
        outcome.latest[number] = none
      }
    }
  }

  outcome
}

fn Edits.has(self, number: Int) -> Bool {
  claim result == @is_there(number)

  @is_packed(number) or @is_placed(number)
}

fn Edits.is_packed(self, number: Int) -> Bool {
  0 <= number < @built_count and not @hidden.has(number)
}

fn Edits.is_placed(self, number: Int) -> Bool { @layers.any(one => one.has(number)) }

fn Edits.counts_after(self, outcome: Outcome) -> Counts {
  var counts = @counts
  for number, latest in outcome.latest {
    if @is_packed(number) { counts.packed -= 1 }
    if @is_placed(number) { counts.placed -= 1 }
    if latest is not none { counts.placed += 1 }
  }

  counts
}

// An edit keeps the first few layers, and puts the `loose` parts in a new one. Those are the parts
// that it places, and what's left of the other layers.
data Merge { kept: Size, loose: List<Placed> }

// A layer is kept if it's over this many times as large as the new one. A higher ratio gives
// searches fewer layers to visit, and edits more to merge.
const ratio = 8

fn Edits.merge_for(self, outcome: Outcome, placed_count: Size) -> Merge {
  claim result.is_of(@layers, outcome)

  var kept = @layers.size, loose = outcome.placed()

  // A part that leaves a layer leaves an empty slot there, which only a merge frees.
  while kept > 0
      and (@layers[kept - 1].slot_count() <= ratio * loose.size
        or @size_with(kept, loose.size) > allowance(@built_count, placed_count)) {
    // The merge loses no part wherever this stops, so its rule only affects speed and size.
    invariant 0 <= kept and Merge { kept, loose }.is_of(@layers, outcome)

    kept -= 1
    outcome.keep_others(@layers[kept], edit loose)
  }

  Merge { kept, loose }
}

fn Outcome.placed(self) -> List<Placed> {
  claim every number: Int {
    every box: Bounds { lists(result, number, box) == @places(number, box) }
  }

  var parts = List<Placed>()
  for number, latest in @latest {
    invariant every other: Int {
      every box: Bounds {
        lists(parts, other, box) == (@places(other, box) and not _rest.has(other))
      }
    }

    if latest is some(box) { parts.push(Placed { number, box }) }
  }

  parts
}

// Adds the parts of a layer that the edit doesn't name.
fn Outcome.keep_others(self, one: Layer, edit loose: List<Placed>) {
  claim every number: Int {
    every box: Bounds {
      lists(loose, number, box)
        == (lists(old loose, number, box) or (one.holds(number, box) and not @latest.has(number)))
    }
  }

  for slot in 0..one.slot_count() {
    invariant every number: Int {
      every box: Bounds {
        lists(loose, number, box)
          == (lists(old loose, number, box)
            or (one.holds_before(slot, number, box) and not @latest.has(number)))
      }
    }

    if one.part_in(slot) is some(part) and not @latest.has(part.number) { loose.push(part) }
  }
}

fn Merge.carry_out(self, edit layers: List<Layer>, outcome: Outcome) {
  proved require are_apart(layers) and @is_of(layers, outcome)

  claim are_apart(layers)
  claim size_of(layers)
    == size_of((old layers)[..@kept])
      + if @loose.size > 0 { layer.size_for(@loose.size) } else { 0 }
  claim every number: Int {
    every box: Bounds {
      hold(layers, number, box)
        == if outcome.latest.has(number) {
          outcome.places(number, box)
        } else {
          hold(old layers, number, box)
        }
    }
  }

  // This takes most of the time and memory, so it's done before anything changes.
  fresh = if @loose.is_empty() { none } else { some(Layer(@loose)) }
  layers.truncate(@kept)
  for i in 0..@kept {
    invariant layers.size == @kept
      and every k in 0..@kept { layers[k].slot_count() == (old layers)[k].slot_count() }
    invariant every k in 0..@kept {
      every number: Int {
        every box: Bounds {
          layers[k].holds(number, box)
            == ((old layers)[k].holds(number, box) and (k >= i or not outcome.latest.has(number)))
        }
      }
    }

    outcome.vacate(edit layers[i])
  }

  if take fresh is some(one) { layers.push(one) }

  // The budget depends on this, since `size_with` charges nothing for a list's spare room.
  layers.shrink_to_fit()
}

// Calls `visit` with the number and the box of each part that's been added or placed.
pub fn Edits.each_part<E>(self, visit: fn(Int, Bounds) fails E) fails E {
  for one in @layers { one.each_part(visit) }
}

// These three finish a search. They're given what it found in the packed tree.
pub fn Edits.within(self, region: Bounds, edit found: List<Int>) {
  claim every number in old found { @hidden.hides(number) or found.has(number) }
  claim every number: Int {
    every box: Bounds {
      if @places(number, box) and region.overlaps(box) { found.has(number) }
    }
  }

  found.retain(number => not @hidden.has(number))
  for i, one in @layers {
    invariant every k in 0..i {
      every number: Int {
        every box: Bounds {
          if @layers[k].holds(number, box) and region.overlaps(box) { found.has(number) }
        }
      }
    }

    one.within(region, edit found)
  }
}

// Returns how many rows were visited.
pub fn Edits.along(self, ray: Ray, edit found: List<Int>) -> Int {
  claim every number in old found { @hidden.hides(number) or found.has(number) }
  claim every number: Int {
    every box: Bounds {
      if @places(number, box) and Beam(ray).meets(box) { found.has(number) }
    }
  }

  found.retain(number => not @hidden.has(number))
  beam = Beam(ray)
  var visited = 0
  for i, one in @layers {
    invariant every k in 0..i {
      every number: Int {
        every box: Bounds {
          if @layers[k].holds(number, box) and beam.meets(box) { found.has(number) }
        }
      }
    }

    visited += one.along(beam, edit found)
  }

  visited
}

pub fn Edits.nearest<E>(self, ray: Ray, packed_hit: Hit?, hit_at: fn(Int) -> F64? fails E) -> Hit?
    fails E {
  claim if succeeds and result is some(hit) {
    identical(hit, packed_hit) or 0.0 <= hit.t <= (packed_hit else pick.miss(ray)).t
  }

  var beam = Beam(ray), best = packed_hit else pick.miss(ray)
  if packed_hit is some(hit) { beam.end_after(hit.t) }
  for one in @layers {
    invariant pick.is_as_near(best, packed_hit else pick.miss(ray))

    one.pick(edit beam, edit best, hit_at)
  }

  pick.unless_miss(best)
}
