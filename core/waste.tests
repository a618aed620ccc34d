import random
import ./grid { first_cell }

fn reached_by(line_counts: [Size]) -> List<Traffic> {
  line_counts.map(count => {
    Traffic { box: first_cell, lines: List.filled_by(count, i => i), share: 0.5, flow: [1.0; 3] }
  })
}

test "branches keep all their lines while there's room" {
  var children = reached_by([600, 0, 399, 1])
  share_room(edit children, each(1000, Int.max_value()))
  expect children.map(child => child.lines)
    == reached_by([600, 0, 399, 1]).map(child => child.lines)
}

test "branches that are short of room keep lines in proportion, from every camera" {
  var children = reached_by([6000, 0, 2000])
  share_room(edit children, 2000)
  expect children.map(child => child.lines.size) == [1500, 0, 500]
  expect children.all(child => child.share == 0.5 and Set.of(child.lines).size == child.lines.size)

  // The four cameras may have been listed in turn, or one after another.
  camera = each(0..4)
  expect children[2].lines.count(line => line % 4 == camera) >= 100
  expect children[2].lines.count(line => line / 500 == camera) >= 100
}

// Returns how many times its area's share each child gets. They all have the same box.
fn crowding_of(line_counts: [Size]) -> List<F64> {
  var children = reached_by(line_counts)
  share_searches(edit children, reached_by([line_counts.sum()])[0])
  children.map(child => child.share / 0.5)
}

test "counts that chance explains leave the shares as areas predict" {
  expect crowding_of(each([0, 0, 0, 0], [1, 0, 0, 0], [14, 9, 12, 8], [1020, 990, 1005, 985]))
    == [1.0, 1.0, 1.0, 1.0]
}

test "a child that has all the lines gains, and the others never drop to nothing" {
  [busy, quiet, ..] = crowding_of([each(50, 100_000), 0, 0, 0, 0, 0, 0, 0]) else panic("8 children")
  expect busy > 4.0 and 0.0 < quiet < 0.25
}

test "a child with more lines never gets a smaller share" (seed: u32) {
  var rng = random.new(seed)
  var counts: List<Size> =
    List.filled_by(rng.between(1, fan_out), _ => rng.below(1 << rng.below(10)))
  counts.sort()
  crowding = crowding_of(counts)
  expect crowding == crowding.sorted_by(times => times)
  expect crowding.all(times => 0.0 < times <= F64(counts.size))
}
