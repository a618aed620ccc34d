import random

test "numbers come back as they went in, and never take more room than whole ones" (seed: u32) {
  var rng = random.new(seed)
  whole_width = rng.between(0, 40)
  range = 1 << rng.between(0, whole_width)
  least = rng.below((1 << whole_width) - range + 1)
  given = List.filled_by(rng.between(1, 16), _ => least + rng.below(range))

  var bytes = List.filled(16 * 5 + padding, u8(0xff))
  form = write(edit bytes, given, whole_width)
  room = size(form, given.size, whole_width)
  expect room <= (given.size * whole_width).ceil_div(8)

  bytes.truncate(room + padding)
  bytes[room..].fill(0xff)
  for i, number in given { expect get(bytes, 0, form, whole_width, i) == number }

  lanes = Lanes { mask: u32(rng.below(1 << given.size)) }
  var expected = List<Int>(), selected = [0; 16]
  for lane in lanes { expected.push(given[lane]) }
  select(bytes, 0, form, whole_width, lanes, edit selected)
  expect selected[..expected.size] == expected
}

test "close numbers are stored as differences" {
  var bytes = [u8(0); 32]
  expect write(edit bytes, [3_000_000, 3_000_031, 3_000_007], 22) == 3
  expect size(3, 3, 22) == 3 + 3
  expect write(edit bytes, [0, 3_000_000], 22) == whole
}
