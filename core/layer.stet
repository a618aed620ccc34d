// A search tree of some parts that edits have added or placed, with their plain boxes.
//
// It has no links. A part's slot is its position among the lanes of the lowest level, and the box
// around each row is in the lane with that row's position, one level up.

part proofs/layer

import ./beam { Beam }
import ./geometry { Bounds }
import ./neighbors
import ./pick { Hit }
import ./plain_row { PlainRow }
import ./row { Lane, Lanes, fan_out }

pub data Placed { number: Int, box: Bounds }

pub spec fn lists(parts: [Placed], number: Int, box: Bounds) -> Bool {
  any part in parts { part.number == number and identical(part.box, box) }
}

// `levels` go from the leaves up to a single row. `numbers` has the part in each slot, and
// `by_number` has the slots in the order of those.
pub type Layer { levels: List<List<PlainRow>>, numbers: List<Int>, by_number: List<Int> }
  claim @levels.size > 0 and @levels[@levels.size - 1].size == 1 and are_nested(@levels)
  claim @levels[0].size == @numbers.size.ceil_div(fan_out)
  claim every slot in @numbers.size..@levels[0].size * fan_out { box_in(@levels[0], slot) is none }
  claim is_index(@by_number, @numbers)

// Some slot has this part, with this box.
pub spec fn Layer.holds(self, number: Int, box: Bounds) -> Bool {
  @holds_before(@numbers.size, number, box)
}

pub spec fn Layer.holds_before(self, end: Int, number: Int, box: Bounds) -> Bool {
  any slot in 0..min(end, @numbers.size) {
    @numbers[slot] == number and identical(box_in(@levels[0], slot), box)
  }
}

// The parts' numbers have to differ.
pub fn Layer.new(parts: [Placed]) -> Layer {
  require not parts.is_empty()

  claim result.slot_count() == parts.size
  claim every number: Int {
    every box: Bounds { result.holds(number, box) == lists(parts, number, box) }
  }

  order = neighbors.order(parts.size, i => parts[i].box)
  numbers = List.filled_by(parts.size, slot => parts[order[slot]].number)
  by_number = index_of(numbers)

  // No part is in `order` twice, so none is left out.
  prove every slot in 0..order.size {
    0 <= order[slot] < parts.size and numbers[slot] == parts[order[slot]].number
  }

  proof pigeonhole_in_range(order, i => i, 0, parts.size)

  leaves = rows_of(parts.size, slot => parts[order[slot]].box)
  Layer { levels: levels_over(leaves), numbers, by_number }
}

fn levels_over(take leaves: List<PlainRow>) -> List<List<PlainRow>> {
  require not leaves.is_empty()

  claim result.size > 0 and result[result.size - 1].size == 1 and are_nested(result)
  claim identical(result[0], old leaves)

  var levels: List<List<PlainRow>> = [leaves]

  // allow(may-not-terminate): each level has fewer rows.
  while levels[levels.size - 1].size > 1 { levels.push(rows_around(levels[levels.size - 1])) }

  // The budget depends on this, since `size_for` charges nothing for a list's spare room.
  levels.shrink_to_fit()
  levels
}

fn rows_around(rows: [PlainRow]) -> List<PlainRow> {
  claim surround(result, rows)

  rows_of(rows.size, index => rows[index].enclosure())
}

inline fn rows_of(count: Size, box_at: pure fn(Int) -> Bounds) -> List<PlainRow> {
  claim result.size == count.ceil_div(fan_out)
  claim every i in 0..count { identical(box_in(result, i), box_at(i)) }
  claim every i in count..result.size * fan_out { box_in(result, i) is none }

  var rows = List.filled(count.ceil_div(fan_out), PlainRow {})
  for i in 0..count { rows[i / fan_out].put(i % fan_out, box_at(i)) }

  rows
}

fn index_of(numbers: [Int]) -> List<Int> {
  claim is_index(result, numbers)

  var slots = List.filled_by(numbers.size, slot => slot)
  slots.sort_by_int(slot => numbers[slot])
  for i in 1..slots.size {
    if numbers[slots[i - 1]] >= numbers[slots[i]] { panic("a part is in a layer twice") }
  }

  slots
}

// The bytes of a List's own fields, of a row, and of a part's number and its place in `by_number`.
const list_size = 24
const row_size = 776
const slot_size = 16

// Returns the memory that a layer of this many parts takes, including its own fields.
pub fn size_for(count: Size) -> Int {
  var size = 3 * list_size + count * slot_size, rows = count

  // allow(may-not-terminate): each level has fewer rows.
  loop {
    rows = rows.ceil_div(fan_out)
    size += list_size + rows * row_size
    if rows <= 1 { return size }
  }
}

pub fn Layer.slot_count(self) -> Size { @numbers.size }

pub fn Layer.has(self, number: Int) -> Bool {
  claim result == any box: Bounds { @holds(number, box) }

  slot = @slot_of(number) else return false
  @levels[0][slot / fan_out].get(slot % fan_out) is not none
}

// Empties a part's slot, if it has one. The boxes above it stay as they are.
pub fn Layer.remove(edit self, number: Int) {
  claim @slot_count() == (old self).slot_count()
  claim every other: Int {
    every box: Bounds {
      @holds(other, box) == (other != number and (old self).holds(other, box))
    }
  }

  slot = @slot_of(number) else return
  @levels[0][slot / fan_out].remove(slot % fan_out)
}

fn Layer.slot_of(self, number: Int) -> Int? {
  claim if result is some(slot) { 0 <= slot < @numbers.size }
  claim every slot in 0..@numbers.size { (@numbers[slot] == number) == (result == slot) }

  slot = try @by_number.get(@by_number.partition_point(other => @numbers[other] < number))
  if @numbers[slot] == number { slot } else { none }
}

pub inline fn Layer.part_in(self, slot: Size) -> Placed? {
  box = try @levels[0][slot / fan_out].get(slot % fan_out)
  Placed { number: @numbers[slot], box }
}

pub fn Layer.each_part<E>(self, visit: fn(Int, Bounds) fails E) fails E {
  for slot in 0..@slot_count() {
    if @part_in(slot) is some(part) { visit(part.number, part.box) }
  }
}

// Adds the number of each part that a region overlaps.
pub fn Layer.within(self, region: Bounds, edit found: List<Int>) {
  claim (old found).is_prefix_of(found)
  claim every number: Int {
    every box: Bounds {
      if @holds(number, box) and box.is_ordered() and region.overlaps(box) { found.has(number) }
    }
  }

  _ = @search_all(:region(region), edit found)
}

// Adds the number of each part that a ray may touch, and returns how many rows were visited.
pub fn Layer.along(self, beam: Beam, edit found: List<Int>) -> Int {
  claim (old found).is_prefix_of(found)
  claim every number: Int {
    every box: Bounds {
      if @holds(number, box) and box.is_ordered() and beam.meets(box) { found.has(number) }
    }
  }

  @search_all(:ray(beam), edit found)
}

type Query = ray(Beam) | region(Bounds)

inline fn Query.meet(self, row: PlainRow) -> Lanes {
  claim every lane: Lane {
    if row.get(lane) is some(box) and @meets(box) { result.has(lane) }
  }

  match self {
    :ray(beam) => beam.cross(row).lanes
    :region(bounds) => row.overlapping(bounds)
  }
}

inline fn Layer.search_all(self, query: Query, edit found: List<Int>) -> Int {
  claim (old found).is_prefix_of(found)
  claim every slot in 0..@numbers.size {
    if @is_wanted(query, slot) { found.has(@numbers[slot]) }
  } by {
    @leads_to(query, slot, @levels.size - 1)
  }

  @search(@levels.size - 1, 0, query, edit found)
}

// allow(may-not-terminate): each call is one level nearer to the leaves.
simd fn Layer.search(self, level: Int, index: Int, query: Query, edit found: List<Int>) -> Int {
  claim (old found).is_prefix_of(found)
  claim every slot in 0..@numbers.size {
    if @is_wanted(query, slot) and position(slot, level) / fan_out == index {
      found.has(@numbers[slot])
    }
  }

  var visited = 1, left = query.meet(@levels[level][index])
  prove every slot in 0..@numbers.size {
    if @is_wanted(query, slot) and position(slot, level) / fan_out == index {
      left.has(position(slot, level) % fan_out)
    }
  } by {
    @leads_to(query, slot, level)
  }

  while left.lowest() is some(lane) {
    invariant every slot in 0..@numbers.size {
      if @is_wanted(query, slot) and position(slot, level) / fan_out == index {
        left.has(position(slot, level) % fan_out) or found.has(@numbers[slot])
      }
    }

    left = left.without(lane)
    child = index * fan_out + lane
    if level == 0 {
      found.push(@numbers[child])
    } else {
      visited += @search(level - 1, child, query, edit found)
    }
  }

  visited
}

// Replaces `best` with the nearest hit that beats it, if there is one.
pub fn Layer.pick<E>(self, edit beam: Beam, edit best: Hit, hit_at: fn(Int) -> F64? fails E)
    fails E {
  claim pick.is_as_near(best, old best)

  @pick_under(@levels.size - 1, 0, edit beam, edit best, hit_at)
}

// allow(may-not-terminate): each call is one level nearer to the leaves.
simd fn Layer.pick_under<E>(
  self,
  level: Int,
  index: Int,
  edit beam: Beam,
  edit best: Hit,
  hit_at: fn(Int) -> F64? fails E,
) fails E {
  claim pick.is_as_near(best, old best)

  var waiting = beam.cross(@levels[level][index])

  // allow(may-not-terminate): each pass takes a lane.
  while waiting.pop_nearest(beam) is some(lane) {
    child = index * fan_out + lane
    if level > 0 {
      @pick_under(level - 1, child, edit beam, edit best, hit_at)
      continue
    }

    part = @numbers[child]
    hit = Hit { part, t: hit_at(part) else continue }
    if pick.beats(hit, best) {
      best = hit
      beam.end_after(hit.t)
    }
  }
}
