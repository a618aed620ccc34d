// Laws of the offset coding.
part of span

pub proof fn offsets_fit(parent: Span, child: Span, bits: Bits) {
  require parent.contains(child)

  claim 0 <= Ruler(parent, bits).offset(child.low) < 1 << bits
  claim 0 <= Ruler(parent, bits).offset(child.high) < 1 << bits
}

// Neither more bits nor a tighter parent can make a decoded child larger.
pub proof fn precision_only_shrinks(loose: Span, tight: Span, child: Span, few: Bits, many: Bits) {
  require loose.contains(tight), tight.contains(child), few <= many

  claim Ruler(loose, few).round_trip(child).contains(Ruler(tight, many).round_trip(child))

  spec coarse = Ruler(loose, few)
  spec fine = Ruler(tight, many)

  // With no bits, the coarse step is the longest that there is.
  if few > 0 {
    // The coarse step fits the loose parent, and the tight one spans no more of those steps.
    prove (loose.high >> coarse.shift) - (loose.low >> coarse.shift) < 1 << few by bits
    prove (tight.high >> coarse.shift) <= (loose.high >> coarse.shift) by bits
    prove (tight.low >> coarse.shift) >= (loose.low >> coarse.shift) by bits

    // So the fine step can't be longer.
    step_is_finest(tight, many, coarse.shift)
  }

  finer_step_only_shrinks(coarse, fine, child)
}

// No bits are wasted: any step whose offsets would fit is at least as long as the chosen one.
pub proof fn step_is_finest(parent: Span, bits: Bits, shift: Shift) {
  require bits > 0, (parent.high >> shift) - (parent.low >> shift) < 1 << bits

  claim Ruler(parent, bits).shift <= shift by bits
}

proof fn finer_step_only_shrinks(coarse: Ruler, fine: Ruler, child: Span) {
  require coarse.parent.contains(fine.parent), fine.parent.contains(child)
  require fine.shift <= coarse.shift

  claim coarse.round_trip(child).low <= fine.round_trip(child).low by bits
  claim coarse.round_trip(child).high >= fine.round_trip(child).high by bits
}

// The steps that a child's offsets name are on the grid, so decoding them doesn't wrap.
pub proof fn steps_are_cells(ruler: Ruler, child: Span) {
  require ruler.parent.contains(child)

  claim step_start(ruler.parent.low, ruler.shift, ruler.offset(child.low)) >= 0
  claim step_end(ruler.parent.low, ruler.shift, ruler.offset(child.high)) < 1 << grid_bits
}
