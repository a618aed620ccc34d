// A search tree of some parts that edits have added or placed, with their plain boxes.
//
// It has no links. A part's slot is its position among the lanes of the lowest level, and the box
// around each row is in the lane with that row's position, one level up.
import ./beam { Beam }
import ./geometry { Bounds }
import ./neighbors
import ./pick { Hit }
import ./plain_row { PlainRow }
import ./row { Lanes, fan_out }

pub data Placed { number: Int, box: Bounds }

// `levels` go from the leaves up to a single row. `numbers` has the part in each slot, and
// `by_number` has the slots in the order of those.
pub type Layer { levels: List<List<PlainRow>>, numbers: List<Int>, by_number: List<Int> }

pub fn Layer.new(parts: [Placed]) -> Layer {
  require not parts.is_empty()

  order = neighbors.order(parts.size, i => parts[i].box)
  var levels = List<List<PlainRow>>(), rows = rows_of(parts.size, slot => parts[order[slot]].box)

  // allow(may-not-terminate): each level has fewer rows.
  while rows.size > 1 {
    above = rows_of(rows.size, index => rows[index].enclosure())
    levels.push(replace(edit rows, above))
  }

  levels.push(rows)
  levels.shrink_to_fit()

  numbers = List.filled_by(parts.size, slot => parts[order[slot]].number)
  var by_number = List.filled_by(parts.size, slot => slot)
  by_number.sort_by_int(slot => numbers[slot])
  Layer { levels, numbers, by_number }
}

fn rows_of(count: Size, box_at: pure fn(Int) -> Bounds) -> List<PlainRow> {
  var rows = List.filled(count.ceil_div(fan_out), PlainRow {})
  for i in 0..count { rows[i / fan_out].put(i % fan_out, box_at(i)) }
  rows
}

// The bytes of a List's own fields, of a row, and of a part's number and its place in `by_number`.
const list_size = 24
const row_size = 776
const slot_size = 16

// Returns the memory that a layer of this many parts takes, including its own fields.
pub fn size_for(count: Size) -> Int {
  var size = 3 * list_size + count * slot_size, rows = count

  // allow(may-not-terminate): each level has fewer rows.
  loop {
    rows = rows.ceil_div(fan_out)
    size += list_size + rows * row_size
    if rows <= 1 { return size }
  }
}

pub fn Layer.slot_count(self) -> Size { @numbers.size }

pub fn Layer.has(self, number: Int) -> Bool {
  @slot_of(number) is some(slot)
    and (@levels[0][slot / fan_out].lanes.mask >> (slot % fan_out)) & 1 == 1
}

// Empties a part's slot, if it has one. The boxes above it stay as they are.
pub fn Layer.remove(edit self, number: Int) {
  slot = @slot_of(number) else return
  edit leaf = @levels[0][slot / fan_out]
  leaf.lanes = leaf.lanes.without(slot % fan_out)
}

fn Layer.slot_of(self, number: Int) -> Int? {
  slot = try @by_number.get(@by_number.partition_point(other => @numbers[other] < number))
  if @numbers[slot] == number { slot } else { none }
}

pub fn Layer.each_part<E>(self, visit: fn(Int, Bounds) fails E) fails E {
  for index, leaf in @levels[0] {
    for lane in copy leaf.lanes { visit(@numbers[index * fan_out + lane], leaf.box(lane)) }
  }
}

// Adds the number of each part that a region overlaps.
pub fn Layer.within(self, region: Bounds, edit found: List<Int>) {
  _ = @search(@levels.size - 1, 0, row => row.overlapping(region), edit found)
}

// Adds the number of each part that a ray may touch, and returns how many rows were visited.
pub fn Layer.along(self, beam: Beam, edit found: List<Int>) -> Int {
  @search(@levels.size - 1, 0, row => beam.cross(row).lanes, edit found)
}

// allow(may-not-terminate): each call is one level nearer to the leaves.
simd fn Layer.search(
  self,
  level: Int,
  index: Int,
  meet: pure fn(PlainRow) -> Lanes,
  edit found: List<Int>,
) -> Int {
  var visited = 1
  for lane in meet(@levels[level][index]) {
    child = index * fan_out + lane
    if level == 0 {
      found.push(@numbers[child])
    } else {
      visited += @search(level - 1, child, meet, edit found)
    }
  }

  visited
}

// Replaces `best` with the nearest hit that beats it, if there is one.
pub fn Layer.pick<E>(self, edit beam: Beam, edit best: Hit, hit_at: fn(Int) -> F64? fails E)
    fails E {
  @pick_under(@levels.size - 1, 0, edit beam, edit best, hit_at)
}

// allow(may-not-terminate): each call is one level nearer to the leaves.
simd fn Layer.pick_under<E>(
  self,
  level: Int,
  index: Int,
  edit beam: Beam,
  edit best: Hit,
  hit_at: fn(Int) -> F64? fails E,
) fails E {
  var waiting = beam.cross(@levels[level][index])

  // allow(may-not-terminate): each pass takes a lane.
  while waiting.pop_nearest(beam) is some(lane) {
    child = index * fan_out + lane
    if level > 0 {
      @pick_under(level - 1, child, edit beam, edit best, hit_at)
      continue
    }

    part = @numbers[child]
    hit = Hit { part, t: hit_at(part) else continue }
    if pick.beats(hit, best) {
      best = hit
      beam.end_after(hit.t)
    }
  }
}
