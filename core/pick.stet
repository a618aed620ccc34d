// Finds the nearest part along a ray.
import ./grid { Grid }
import ./packed { Node, Opened, Packed }
import ./probe { Probe, Window }

// A ray meets this part at origin + t × direction.
pub data Hit { part: Int, t: F64 }

// Looks under `node` for a better hit than `best`. It takes the nearest boxes first, and shortens
// the probe at each hit, so that what's hidden is never decoded.
// allow(may-not-terminate): each call is one level nearer to the leaves.
pub simd fn nearest<E>(
  tree: Packed,
  node: Node,
  is_leaf: Bool,
  window: Window,
  grid: Grid,
  reach: F64,
  edit probe: Probe,
  edit best: Hit?,
  hit_at: fn(Int) -> F64? fails E,
) fails E {
  decoded = tree.decode(node)
  windows = probe.cross(decoded.boxes, window)
  var waiting = windows.open().below(node.count)
  while waiting.pop_least(windows.entries) is some(lane) and probe.reaches(windows.entries[lane]) {
    if not is_leaf {
      var opened = Opened<1, 16>()
      opened.put(0, tree, node, decoded)
      child = opened.child(lane)
      nearest(
        tree,
        child,
        decoded.tail.holds_leaves(),
        windows.at(lane),
        grid,
        reach,
        edit probe,
        edit best,
        hit_at,
      )
      continue
    }

    part = tree.part_number(decoded.tail, lane)
    t = hit_at(part) else continue
    loses_tie = best is some(hit) and t == hit.t and hit.part < part
    if 0.0 <= t <= (best?.t else reach) and not loses_tie {
      best = Hit { part, t }
      probe.end_at(t, grid)
    }
  }
}
