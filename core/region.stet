// Searches the packed tree for the parts that overlap a box.
import ./grid { GridBox }
import ./packed { Node, Packed }
import ./row { Lanes, Row }

// Adds the number of each part under `node` whose decoded box overlaps the region.
// allow(may-not-terminate): each call is one level nearer to the leaves.
pub simd fn search(tree: Packed, node: Node, region: GridBox, edit found: List<Int>) {
  decoded = tree.decode(node)
  for lane in overlapping(decoded.boxes, region).below(node.count) {
    if node.is_leaf {
      found.push(tree.part_number(decoded.tail, lane))
    } else {
      search(tree, tree.child(node, decoded, lane), region, edit found)
    }
  }
}

// The boxes needn't be clipped. A region that overlaps one and its parent overlaps what they share.
inline fn overlapping(row: Row, region: GridBox) -> Lanes {
  [x, y, z] = region.spans
  Lanes.matching(lane => {
    in_x = (row.low[0][lane] <= x.high) & (x.low <= row.high[0][lane])
    in_y = (row.low[1][lane] <= y.high) & (y.low <= row.high[1][lane])
    in_z = (row.low[2][lane] <= z.high) & (z.low <= row.high[2][lane])
    in_x & in_y & in_z
  })
}
