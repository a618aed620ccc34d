// The parts of a build that edits have moved or removed, with a bit for each part. The packed tree
// still has them, so a search drops them from what it finds there.

pub type Hidden { bits: List<u8> }

pub fn Hidden.new(part_count: Size) -> Hidden {
  Hidden { bits: List.filled(part_count.ceil_div(8), u8(0)) }
}

pub fn Hidden.size_in_bytes(self) -> Size { @bits.size }

pub inline fn Hidden.has(self, number: Int) -> Bool {
  (@bits[number >> 3] >> (number & 7)) & 1 == 1
}

pub fn Hidden.add(edit self, number: Int) { @bits[number >> 3] |= u8(1) << (number & 7) }
