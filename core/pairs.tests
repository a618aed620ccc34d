// The plain version takes one bit at a time.
fn plain_field(bytes: [u8], first_bit: Int, width: Int) -> Int {
  var value = 0
  for k in 0..width {
    value |= ((Int(bytes[(first_bit + k) / 8]) >> ((first_bit + k) % 8)) & 1) << k
  }

  value
}

test "pairs read as in a plain version" (bytes: [u8; 35]) {
  for bits in 0..=8 {
    (pairs, joined) = (Pairs.read(bytes, 1, bits), read_joined(bytes, 1, bits))
    for lane in 0..16 {
      expect pairs.low[lane] == plain_field(bytes, 8 + 2 * lane * bits, bits)
      expect pairs.high[lane] == plain_field(bytes, 8 + (2 * lane + 1) * bits, bits)
      expect joined[lane] == plain_field(bytes, 8 + 2 * lane * bits, 2 * bits)
    }
  }

  expect Pairs.read_bytes(bytes, 1) == Pairs.read(bytes, 1, 8)
}
