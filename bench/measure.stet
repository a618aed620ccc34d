// What the benchmarks that have limits share.

// Prints a figure, and panics if it's over its limit.
pub fn limit(name: Str, figure: F64, most: F64) {
  Console.print("{name}: {figure.to_fixed(3)}")
  if figure > most { panic("a figure is over its limit") }
}

pub fn seconds_for<E>(work: fn() -> Int fails E) -> F64 fails E {
  start = Clock.monotonic()

  // Using the result keeps the work from being optimized away.
  if work() < 0 { panic("a count is negative") }
  (Clock.monotonic() - start).float_seconds()
}
