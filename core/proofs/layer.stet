// How a layer's rows and its index fit together.
part of layer

// The box at a position among the lanes of a level.
spec fn box_in(rows: [PlainRow], at: Int) -> Bounds? {
  if 0 <= at < rows.size * fan_out { rows[at / fan_out].get(at % fan_out) } else { none }
}

// Each row's boxes are inside the box at its position in the level above.
spec fn surround(above: [PlainRow], rows: [PlainRow]) -> Bool {
  above.size == rows.size.ceil_div(fan_out) and every at in 0..rows.size * fan_out {
    if box_in(rows, at) is some(box) and box.is_ordered() {
      box_in(above, at / fan_out) is some(around) and around.contains(box)
    }
  }
}

spec fn are_nested(levels: [List<PlainRow>]) -> Bool {
  every level in 1..levels.size { surround(levels[level], levels[level - 1]) }
}

// `slots` has every slot, in the order of their numbers, which all differ.
spec fn is_index(slots: [Int], numbers: [Int]) -> Bool {
  (every slot in slots { 0 <= slot < numbers.size })
    and (every slot in 0..numbers.size { slots.has(slot) })
    and every later in 0..slots.size {
      every earlier in 0..later { numbers[slots[earlier]] < numbers[slots[later]] }
    }
}

// The position of the box that's around a slot's, at some level.
spec fn position(slot: Int, level: Int) -> Int {
  if level <= 0 { slot } else { position(slot, level - 1) / fan_out }
}

spec fn Query.meets(self, box: Bounds) -> Bool {
  match self {
    :ray(beam) => beam.meets(box)
    :region(region) => region.overlaps(box)
  }
}

// A search has to find this slot's part.
spec fn Layer.is_wanted(self, query: Query, slot: Int) -> Bool {
  box_in(@levels[0], slot) is some(box) and box.is_ordered() and query.meets(box)
}

// So it meets a box around that part at every level.
proof fn Layer.leads_to(self, query: Query, slot: Int, level: Int) {
  require 0 <= level < @levels.size
  decreases level

  claim if @is_wanted(query, slot) {
    box_in(@levels[level], position(slot, level)) is some(around)
      and around.is_ordered()
      and query.meets(around)
  }

  if level > 0 {
    @leads_to(query, slot, level - 1)
    if query is :ray(beam)
        and box_in(@levels[level - 1], position(slot, level - 1)) is some(box)
        and box_in(@levels[level], position(slot, level)) is some(around) {
      beam.meets_larger(box, around)
    }
  }
}
