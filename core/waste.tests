import ./grid { first_cell }

fn reached_by(line_counts: [Size]) -> List<Traffic> {
  line_counts.map(count => {
    Traffic { box: first_cell, lines: List.filled_by(count, i => i), share: 0.5 }
  })
}

test "branches keep all their lines while there's room" {
  var children = reached_by([600, 0, 399, 1])
  share_room(edit children, each(1000, Int.max_value()))
  expect children.map(child => child.lines)
    == reached_by([600, 0, 399, 1]).map(child => child.lines)
}

test "branches that are short of room keep lines in proportion, from every camera" {
  var children = reached_by([6000, 0, 2000])
  share_room(edit children, 2000)
  expect children.map(child => child.lines.size) == [1500, 0, 500]
  expect children.all(child => child.share == 0.5 and Set.of(child.lines).size == child.lines.size)

  // The four cameras may have been listed in turn, or one after another.
  camera = each(0..4)
  expect children[2].lines.count(line => line % 4 == camera) >= 100
  expect children[2].lines.count(line => line / 500 == camera) >= 100
}
