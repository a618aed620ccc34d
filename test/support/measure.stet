// Takes figures, and holds them to limits.
import bytes
import citybox { Ray, Tree }

pub fn confirm(holds: Bool, rule: Str) {
  if not holds { panic("it isn't true that {rule}") }
}

// Prints a figure, and panics if it's over its limit.
pub fn limit(name: Str, figure: F64, most: F64) {
  Console.print("{name}: {figure.to_fixed(3)}")
  if figure > most { panic("a figure is over its limit") }
}

pub fn seconds_for<E>(work: fn() -> Int fails E) -> F64 fails E {
  start = Clock.monotonic()

  // Using the result keeps the work from being optimized away.
  if work() < 0 { panic("a count is negative") }
  (Clock.monotonic() - start).float_seconds()
}

// Returns a search's mean time, in the best of five rounds.
pub fn microseconds_each<Query, E>(queries: [Query], search: fn(Query) -> Int fails E) -> F64
    fails E {
  var best = F64.infinity()
  for _ in 0..5 { best = min(best, seconds_for(() => queries.sum(search))) }
  best * 1e6 / F64(queries.size)
}

// The limits are for any draw, so a check takes a seed as its argument.
pub fn seed() -> Int {
  [given] = Env.args() else return 1
  given.to_int() else panic("the seed isn't a number")
}

// These two are means for a line.
pub fn nodes(tree: Tree, lines: [Ray]) -> F64 {
  F64(tree.effort(lines).nodes_visited) / F64(lines.size)
}

pub fn candidates(tree: Tree, lines: [Ray]) -> F64 {
  F64(tree.effort(lines).candidates) / F64(lines.size)
}

// Whether a value's own fields take this many bytes. It measures many copies, since `memory_size`
// includes the allocator's rounding.
pub fn has_size<T: Owned + Copy>(value: T, size: Size) -> Bool {
  bytes.memory_size(List.filled(4096, value)) == bytes.memory_size(List.filled(4096 * size, u8(0)))
}
