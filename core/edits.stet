// What edits have done to a tree. The packed bytes never change, and nor does the decoded box of a
// part that no edit has named. A part that's been added or placed is in a layer, with its plain
// box.
//
// An edit makes one new layer, and merges into it those that aren't much larger. So there are few
// layers, and on average an edit's work goes by its own size, and not by all the edits before it.
import ./beam { Beam }
import ./bundles { is_good }
import ./geometry { Bounds, Ray }
import ./hidden { Hidden }
import ./layer { Layer, Placed }
import ./pick { Hit }

// `place` also brings back a removed part.
pub type Change = add(Bounds) | place(Int, Bounds) | remove(Int)

// These hold the position of the first faulty change, or else the least budget that would do.
pub type EditError = no_such_part(Size) | bad_box(Size) | budget_too_small(Size)

pub EditError is Shown {
  fn text(self) -> Text {
    match self {
      :no_such_part(at) => "change {at} names a part that was never added, or removes one twice"
      :bad_box(at) => "change {at} has a coordinate that isn't finite, or a low above its high"
      :budget_too_small(least) => "this edit needs a budget of at least {least} bytes"
    }
  }
}

pub type Edits {
  pub readonly hidden: Hidden,
  layers: List<Layer> = [],
  built_count: Size,
  counts: Counts,
  pub readonly next_number: Size,
}

// The parts that are there, in the packed tree and in the layers.
data Counts { packed: Size, placed: Size }

// The budget is charged this much for an Edits itself, apart from what its lists hold.
const header_size = 80

pub fn Edits.new(built_count: Size) -> Edits {
  Edits {
    hidden: Hidden(built_count),
    built_count,
    counts: Counts { packed: built_count, placed: 0 },
    next_number: built_count,
  }
}

pub fn Edits.part_count(self) -> Size { @counts.packed + @counts.placed }

pub fn Edits.size_in_bytes(self) -> Int { @size_with(@layers.size, 0) }

// Returns the size with only the first layers kept, and a new one of `loose_count` parts.
fn Edits.size_with(self, kept: Size, loose_count: Size) -> Int {
  header_size
    + @hidden.size_in_bytes()
    + @layers[..kept].sum(one => layer.size_for(one.slot_count()))
    + if loose_count > 0 { layer.size_for(loose_count) } else { 0 }
}

// Edits never take more than this, if they've changed that many parts.
pub fn allowance(built_count: Size, changed_count: Size) -> Int {
  4096 + built_count.ceil_div(8) + 100 * changed_count
}

// Makes all of the changes or none, and returns the added numbers. `built_size` is what the rest of
// the tree takes of the budget.
pub fn Edits.apply(edit self, changes: [Change], built_size: Size, budget_bytes: Int) -> List<Int>
    fails EditError {
  outcome = @outcome_of(changes)
  counts = @counts_after(outcome)
  merge = @merge_for(outcome, counts.placed)
  least = built_size + @size_with(merge.kept, merge.loose.size)
  if budget_bytes < least { fail :budget_too_small(least) }

  added = List.filled_by(outcome.next_number - @next_number, i => @next_number + i)
  (@counts, @next_number) = (counts, outcome.next_number)
  @layers.truncate(merge.kept)
  for number, _ in outcome.latest {
    if number < @built_count { @hidden.add(number) }
    for edit one in @layers { one.remove(number) }
  }

  if not merge.loose.is_empty() { @layers.push(Layer(merge.loose)) }
  @layers.shrink_to_fit()
  added
}

// `latest` has the last box of each part that an edit names, or none if it ends up removed.
data Outcome { latest: Map<Int, Bounds?> = Map(), next_number: Size }

fn Edits.outcome_of(self, changes: [Change]) -> Outcome fails EditError {
  var outcome = Outcome { next_number: @next_number }
  for at, change in changes {
    match change {
      :add(box) => {
        if not is_good(box) { fail :bad_box(at) }
        outcome.latest[outcome.next_number] = box
        outcome.next_number += 1
      }
      :place(number, box) => {
        if not (0 <= number < outcome.next_number) { fail :no_such_part(at) }
        if not is_good(box) { fail :bad_box(at) }
        outcome.latest[number] = box
      }
      :remove(number) => {
        is_there = if outcome.latest.get(number) is some(box) {
          box is not none
        } else {
          @has(number)
        }

        if not is_there { fail :no_such_part(at) }
        outcome.latest[number] = none
      }
    }
  }

  outcome
}

fn Edits.has(self, number: Int) -> Bool { @is_packed(number) or @is_placed(number) }

fn Edits.is_packed(self, number: Int) -> Bool {
  0 <= number < @built_count and not @hidden.has(number)
}

fn Edits.is_placed(self, number: Int) -> Bool { @layers.any(one => one.has(number)) }

fn Edits.counts_after(self, outcome: Outcome) -> Counts {
  var counts = @counts
  for number, latest in outcome.latest {
    if @is_packed(number) { counts.packed -= 1 } else if @is_placed(number) { counts.placed -= 1 }

    if latest is not none { counts.placed += 1 }
  }

  counts
}

// An edit keeps the first few layers, and puts the `loose` parts in a new one. Those are the parts
// that it places, and what's left of the other layers.
data Merge { kept: Size, loose: List<Placed> }

// A layer is kept if it's over this many times as large as the new one. A higher ratio gives
// searches fewer layers to visit, and edits more to merge.
const ratio = 8

fn Edits.merge_for(self, outcome: Outcome, placed_count: Size) -> Merge {
  var kept = @layers.size, loose = List<Placed>()
  for number, latest in outcome.latest {
    if latest is some(box) { loose.push(Placed { number, box }) }
  }

  // A part that leaves a layer leaves an empty slot there, which only a merge frees.
  while kept > 0
      and (@layers[kept - 1].slot_count() <= ratio * loose.size
        or @size_with(kept, loose.size) > allowance(@built_count, placed_count)) {
    kept -= 1
    @layers[kept].each_part((number, box) => {
      if not outcome.latest.has(number) { loose.push(Placed { number, box }) }
    })
  }

  Merge { kept, loose }
}

// Calls `visit` with the number and the box of each part that's been added or placed.
pub fn Edits.each_part<E>(self, visit: fn(Int, Bounds) fails E) fails E {
  for one in @layers { one.each_part(visit) }
}

// These three finish a search. They're given what it found in the packed tree.
pub fn Edits.within(self, region: Bounds, edit found: List<Int>) {
  found.retain(number => not @hidden.has(number))
  for one in @layers { one.within(region, edit found) }
}

// Returns how many rows were visited.
pub fn Edits.along(self, ray: Ray, edit found: List<Int>) -> Int {
  found.retain(number => not @hidden.has(number))
  beam = Beam(ray)
  var visited = 0
  for one in @layers { visited += one.along(beam, edit found) }
  visited
}

pub fn Edits.nearest<E>(self, ray: Ray, packed_hit: Hit?, hit_at: fn(Int) -> F64? fails E) -> Hit?
    fails E {
  var beam = Beam(ray), best = packed_hit else pick.miss(ray)
  if packed_hit is some(hit) { beam.end_after(hit.t) }
  for one in @layers { one.pick(edit beam, edit best, hit_at) }
  pick.unless_miss(best)
}
