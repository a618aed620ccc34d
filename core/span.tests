test "offsets, worked by hand" {
  // Steps of 16 would start at 96, 112 … 192, which is too many for two bits. Steps of 32 fit.
  ruler = Ruler(Span { low: 100, high: 200 }, 2)
  expect ruler.shift == 5
  expect ruler.offset(130) == 1 and ruler.offset(199) == 3
  expect ruler.round_trip(Span { low: 130, high: 150 }) == Span { low: 128, high: 159 }
  expect ruler.round_trip(Span { low: 101, high: 199 }) == ruler.parent
}

test "a short parent codes its children exactly" {
  child = Span { low: 1003, high: 1003 }
  expect Ruler(Span { low: 1001, high: 1008 }, 3).round_trip(child) == child
  expect Ruler(child, 1).round_trip(child) == child
}

test "one bit halves the whole grid" {
  ruler = Ruler(Span { low: 0, high: (1 << 30) - 1 }, 1)
  expect ruler.round_trip(Span { low: 5, high: 6 }) == Span { low: 0, high: (1 << 29) - 1 }
}

test "with no bits, a child decodes to its parent" {
  parent = Span { low: (1 << 29) - 5, high: (1 << 29) + 5 }
  expect Ruler(parent, 0).round_trip(Span { low: 1 << 29, high: 1 << 29 }) == parent
}
