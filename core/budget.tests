const steady: WasteCurve = [14.0, 12.0, 10.0, 8.0, 6.0, 4.0, 2.0, 0.0]

test "bits go where they save the most" {
  halving: WasteCurve = [24.0, 12.0, 6.0, 3.0, 1.5, 0.75, 0.5, 0.25]
  expect allocate([halving, steady], 0) == [1, 1]
  expect allocate([halving, steady], 5) == [4, 3]
  expect allocate([halving, steady], 99) == [8, 8]
}

test "a node gets a bit that only helps along with later ones" {
  late: WasteCurve = [9.0, 9.0, 9.0, 0.0, 0.0, 0.0, 0.0, 0.0]
  expect allocate([late, steady], 3) == [4, 1]
}

type Levels = List<[u8; 8]> where it.size <= 12

// These curves have many ties, and needn't fall.
fn rough_curve(levels: [u8; 8]) -> WasteCurve {
  var curve = [F32(0); 8]
  for i, level in levels { curve[i] = F32(level % 4) }
  curve
}

test "one more upgrade adds a bit to one node, and takes none away" (levels: Levels) {
  curves = levels.map(rough_curve)
  for spare in 0..curves.size * 7 {
    fewer = allocate(curves, spare)
    more = allocate(curves, spare + 1)
    expect more.sum() == curves.size + spare + 1
    for node, bits in more { expect bits >= fewer[node] }
  }
}
