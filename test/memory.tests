// The memory that a tree holds, and that its build needs.
import bytes
import citybox { Bounds, Ray, Tree }
import random
import tasks
import ../core/build { header_size }
import ./support/fixtures { cube, street, with_corners }
import ./support/inputs { Terrain, buildings }

// The proof of the budget takes the header's size on trust. `memory_size` includes the allocator's
// rounding, which the budget doesn't, so this takes away a list of the same size. A list's own
// fields are 24 bytes of the header.
test "a tree holds nothing but its header and its bytes" {
  tree = Tree(street(each(0, 1, 300)), each(1300, 100_000))
  alone = bytes.memory_size(List.filled(tree.size_in_bytes() - header_size, u8(0)))
  expect bytes.memory_size(tree) == alone.map(size => size + header_size - 24)
}

// The test fails if the build takes more memory than this.
fn build_within(memory: Int, parts: [Bounds], sight_lines: [Ray]) {
  allowed = citybox.budget_for(parts.size, 3)
  size = tasks.isolated(limits: tasks.Limits { memory }, () => {
    Tree(parts, allowed, sight_lines).size_in_bytes()
  })

  expect size <= allowed
}

// The stray part makes the whole street one cell, so every sight line reaches every node.
test "a stray part doesn't make the sight lines fill memory" {
  set_time_limit(120s)
  parts = each(street(50_000), with_corners(street(25_000) + [cube(1e30, 1e30)]))
  gaps = List.filled_by(20_000, i => Ray([F64(10 * i + 2), -5.0, 0.5], [0.0, 1.0, 0.0]))
  build_within(12_000_000, parts, gaps)
}

// Many of these parts overlap, so a line may meet most of the tree.
test "a build's memory grows with its parts plus its sight lines, however they lie" {
  set_time_limit(120s)
  var rng = random.new(1)
  terrain = each(Terrain.all)
  (part_count, line_count) = each((50_000, 10_000), (10_000, 20_000), (300, 20_000))
  parts = match each(0..3) {
    0 => inputs.boxes(edit rng, terrain, part_count)
    1 => buildings(edit rng, terrain, part_count)
    else => List.filled(part_count, inputs.box(edit rng, terrain))
  }

  sight_lines = List.filled_by(line_count, _ => {
    Ray(inputs.corner(edit rng, parts), inputs.point(edit rng, :local))
  })

  build_within(100 * parts.size + 500 * sight_lines.size, parts, sight_lines)
}
