// The parts of a build that edits have moved or removed, with a bit for each part. The packed tree
// still has them, so a search drops them from what it finds there.

pub type Hidden { bits: List<u8> }

pub fn Hidden.new(part_count: Size) -> Hidden {
  claim result.size_in_bytes() == part_count.ceil_div(8)
  claim every number: Int { not result.hides(number) }

  Hidden { bits: List.filled(part_count.ceil_div(8), u8(0)) }
}

pub fn Hidden.size_in_bytes(self) -> Size { @bits.size }

pub spec fn Hidden.hides(self, number: Int) -> Bool {
  0 <= number < 8 * @bits.size and has_bit(@bits[number / 8], number % 8)
}

pub inline fn Hidden.has(self, number: Int) -> Bool {
  claim result == @hides(number)

  (@bits[number >> 3] >> (number & 7)) & 1 == 1
}

pub fn Hidden.add(edit self, number: Int) {
  claim @size_in_bytes() == (old self).size_in_bytes()
  claim every other: Int {
    @hides(other) == (other == number or (old self).hides(other))
  }

  @bits[number >> 3] |= u8(1) << (number & 7)
}
