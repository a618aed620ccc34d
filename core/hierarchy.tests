// Reads a leaf's part numbers one at a time, so that tests don't rest on the build's own `listing`.
pub fn parts_in_leaf(foliage: Foliage, lane: Size) -> List<Size> {
  var at = 0
  for earlier in 0..lane { at += foliage.numbers_size_of(earlier) }
  leaf = foliage.leaves[lane]
  List.filled_by(leaf.count, i => numbers.get(foliage.coded, at, leaf.form, foliage.whole_width, i))
}
