// Searches the packed tree for the parts that overlap a box.
import ./grid { GridBox }
import ./packed { Node, Packed }
import ./row { Lanes, Row }

// Adds the number of each part under `node` whose decoded box overlaps the region.
// allow(may-not-terminate): each call is one level nearer to the leaves.
pub simd fn search(tree: Packed, node: Node, region: GridBox, edit found: List<Int>) {
  if region.contains(node.box) { return add_all(tree, node, edit found) }

  row = tree.decode(node)
  for lane in overlapping(row, region).below(node.child_count()) {
    if node.is_leaf() {
      found.push(tree.part_number(node, lane))
    } else {
      search(tree, tree.child(node, lane, row.box(lane)), region, edit found)
    }
  }
}

inline fn overlapping(row: Row, region: GridBox) -> Lanes {
  [x, y, z] = region.spans
  Lanes.matching(lane => {
    in_x = (row.low[0][lane] <= x.high) & (x.low <= row.high[0][lane])
    in_y = (row.low[1][lane] <= y.high) & (y.low <= row.high[1][lane])
    in_z = (row.low[2][lane] <= z.high) & (z.low <= row.high[2][lane])
    in_x & in_y & in_z
  })
}

// This decodes no boxes, so each child is just handed its parent's.
// allow(may-not-terminate): each call is one level nearer to the leaves.
fn add_all(tree: Packed, node: Node, edit found: List<Int>) {
  for lane in 0..node.child_count() {
    if node.is_leaf() {
      found.push(tree.part_number(node, lane))
    } else {
      add_all(tree, tree.child(node, lane, node.box), edit found)
    }
  }
}
