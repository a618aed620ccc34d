// What edits have done to a tree. The packed bytes never change, and nor does the decoded box of a
// part that no edit has named. A part that's been added or placed is in a layer, with its plain
// box.
import ./beam { Beam }
import ./bundles { is_good }
import ./geometry { Bounds, Ray }
import ./hidden { Hidden }
import ./layer { Layer, Placed }
import ./pick { Hit }

// `place` also brings back a removed part.
pub type Change = add(Bounds) | place(Int, Bounds) | remove(Int)

// These hold the position of the first faulty change, or else the least budget that would do.
pub type EditError = no_such_part(Size) | bad_box(Size) | budget_too_small(Size)

pub EditError is Shown {
  fn text(self) -> Text {
    match self {
      :no_such_part(at) => "change {at} names a part that was never added, or removes one twice"
      :bad_box(at) => "change {at} has a coordinate that isn't finite, or a low above its high"
      :budget_too_small(least) => "this edit needs a budget of at least {least} bytes"
    }
  }
}

pub type Edits {
  pub readonly hidden: Hidden,
  layers: List<Layer> = [],
  built_count: Size,
  pub readonly part_count: Size,
  pub readonly next_number: Size,
}

// The budget is charged this much for an Edits itself, apart from what its lists hold.
const header_size = 72

pub fn Edits.new(built_count: Size) -> Edits {
  Edits {
    hidden: Hidden(built_count),
    built_count,
    part_count: built_count,
    next_number: built_count,
  }
}

pub fn Edits.size_in_bytes(self) -> Int { @size_with(@layers.size, 0) }

// Returns the size with only the first layers kept, and a new one of `loose_count` parts.
fn Edits.size_with(self, kept: Size, loose_count: Size) -> Int {
  header_size
    + @hidden.size_in_bytes()
    + @layers[..kept].sum(one => layer.size_for(one.slot_count()))
    + if loose_count > 0 { layer.size_for(loose_count) } else { 0 }
}

// Edits never take more than this, if they've changed that many parts.
pub fn allowance(built_count: Size, changed_count: Size) -> Int {
  4096 + built_count.ceil_div(8) + 100 * changed_count
}

// Makes all of the changes or none, and returns the added numbers. `built_size` is what the rest of
// the tree takes of the budget.
pub fn Edits.apply(edit self, changes: [Change], built_size: Size, budget_bytes: Int) -> List<Int>
    fails EditError {
  outcome = @outcome_of(changes)
  loose = @loose_parts(outcome)
  least = built_size + @size_with(0, loose.size)
  if budget_bytes < least { fail :budget_too_small(least) }

  added = List.filled_by(outcome.next_number - @next_number, i => @next_number + i)
  (@part_count, @next_number) = (@count_after(outcome), outcome.next_number)
  for number, _ in outcome.latest {
    if number < @built_count { @hidden.add(number) }
  }

  @layers.clear()
  if not loose.is_empty() { @layers.push(Layer(loose)) }
  @layers.shrink_to_fit()
  added
}

// `latest` has the last box of each part that an edit names, or none if it ends up removed.
data Outcome { latest: Map<Int, Bounds?> = Map(), next_number: Size }

fn Edits.outcome_of(self, changes: [Change]) -> Outcome fails EditError {
  var outcome = Outcome { next_number: @next_number }
  for at, change in changes {
    match change {
      :add(box) => {
        if not is_good(box) { fail :bad_box(at) }
        outcome.latest[outcome.next_number] = box
        outcome.next_number += 1
      }
      :place(number, box) => {
        if not (0 <= number < outcome.next_number) { fail :no_such_part(at) }
        if not is_good(box) { fail :bad_box(at) }
        outcome.latest[number] = box
      }
      :remove(number) => {
        is_there = if outcome.latest.get(number) is some(box) {
          box is not none
        } else {
          @has(number)
        }

        if not is_there { fail :no_such_part(at) }
        outcome.latest[number] = none
      }
    }
  }

  outcome
}

fn Edits.has(self, number: Int) -> Bool {
  (0 <= number < @built_count and not @hidden.has(number)) or @layers.any(one => one.has(number))
}

fn Edits.count_after(self, outcome: Outcome) -> Size {
  var count: Int = @part_count
  for number, box in outcome.latest { count += Int(box is not none) - Int(@has(number)) }
  count
}

// Returns the parts that need a new layer.
fn Edits.loose_parts(self, outcome: Outcome) -> List<Placed> {
  var loose = List<Placed>()
  for number, latest in outcome.latest {
    if latest is some(box) { loose.push(Placed { number, box }) }
  }

  @each_part((number, box) => {
    if not outcome.latest.has(number) { loose.push(Placed { number, box }) }
  })

  loose
}

// Calls `visit` with the number and the box of each part that's been added or placed.
pub fn Edits.each_part<E>(self, visit: fn(Int, Bounds) fails E) fails E {
  for one in @layers { one.each_part(visit) }
}

// These three finish a search. They're given what it found in the packed tree.
pub fn Edits.within(self, region: Bounds, edit found: List<Int>) {
  found.retain(number => not @hidden.has(number))
  for one in @layers { one.within(region, edit found) }
}

// Returns how many rows were visited.
pub fn Edits.along(self, ray: Ray, edit found: List<Int>) -> Int {
  found.retain(number => not @hidden.has(number))
  beam = Beam(ray)
  var visited = 0
  for one in @layers { visited += one.along(beam, edit found) }
  visited
}

pub fn Edits.nearest<E>(self, ray: Ray, packed_hit: Hit?, hit_at: fn(Int) -> F64? fails E) -> Hit?
    fails E {
  var beam = Beam(ray), best = packed_hit else pick.miss(ray)
  if packed_hit is some(hit) { beam.end_after(hit.t) }
  for one in @layers { one.pick(edit beam, edit best, hit_at) }
  pick.unless_miss(best)
}
