// Finds the nearest part along a ray. It takes the nearest boxes first, and shortens the probe at
// each hit, so that what's hidden is never decoded.
import ./geometry { Ray, lesser }
import ./grid { Grid }
import ./packed { Node, Opened, Packed }
import ./probe { Probe, Window, Windows }
import ./row { Lane, Lanes, fan_out }

// A ray meets this part at origin + t × direction.
pub data Hit { part: Int, t: F64 }

pub inline fn nearest<E>(
  tree: Packed,
  grid: Grid,
  ray: Ray,
  hit_at: fn(Int) -> F64? fails E,
) -> Hit? fails E {
  var pick = Pick { probe: Probe(ray, grid), best: miss(ray) }
  pick.try_branch(tree, grid, try tree.root(), pick.probe.window_in(tree.box), hit_at)
  unless_miss(pick.best)
}

// Any real part wins a tie with this.
const no_part = Int.max_value()

// Returns what any real hit beats. A ray may have no end, but none of its points is at infinity.
pub inline fn miss(ray: Ray) -> Hit { Hit { part: no_part, t: lesser(ray.reach, F64.max_value()) } }

pub inline fn unless_miss(best: Hit) -> Hit? {
  if best.part == no_part { none } else { best }
}

pub inline fn beats(hit: Hit, best: Hit) -> Bool {
  hit.t >= 0.0 and (hit.t < best.t or (hit.t == best.t and hit.part < best.part))
}

data Pick { probe: Probe, best: Hit }

// The best hit is the same as before, or else no further along the ray.
pub spec fn is_as_near(best: Hit, before: Hit) -> Bool {
  identical(best, before) or 0.0 <= best.t <= before.t
}

// allow(may-not-terminate): each call is one level nearer to the leaves.
simd fn Pick.try_branch<E>(
  edit self,
  tree: Packed,
  grid: Grid,
  branch: Node,
  window: Window,
  hit_at: fn(Int) -> F64? fails E,
) fails E {
  claim is_as_near(@best, old @best)

  var opened = Opened<1, fan_out>(), windows = Windows(window), holds_leaves = false
  tree.decode_branch(branch, decoded => {
    windows = @probe.cross(decoded.boxes, window)
    opened.put(0, tree, branch, decoded)
    holds_leaves = decoded.tail.holds_leaves()
  })

  lanes = windows.open().below(branch.count)
  var waiting = Waiting(windows, lanes)
  for lane in lanes { tree.prefetch(opened.child(lane)) }

  // allow(may-not-terminate): each pass takes a lane.
  while waiting.pop(@probe) is some(lane) {
    invariant is_as_near(@best, old @best)

    if holds_leaves {
      @try_leaf(tree, grid, opened.child(lane), windows.at(lane), hit_at)
    } else {
      @try_branch(tree, grid, opened.child(lane), windows.at(lane), hit_at)
    }
  }
}

inline fn Pick.try_leaf<E>(
  edit self,
  tree: Packed,
  grid: Grid,
  leaf: Node,
  window: Window,
  hit_at: fn(Int) -> F64? fails E,
) fails E {
  decoded = tree.decode(leaf)
  windows = @probe.cross(decoded.boxes, window)
  var waiting = Waiting(windows, windows.open().below(leaf.count))

  // allow(may-not-terminate): each pass takes a lane.
  while waiting.pop(@probe) is some(lane) {
    part = tree.part_number(decoded.tail, lane)
    t = hit_at(part) else continue
    if beats(Hit { part, t }, @best) {
      @best = Hit { part, t }
      @probe.end_at(t, grid)
    }
  }
}

// The lanes that are still to be tried. A key is the bits of a lane's entry, which sort as it does,
// with the lane's number in place of the lowest four. That can only make the entry earlier.
data Waiting { keys: [i32; fan_out], count: Int }

const no_key = i32.max_value()

inline fn Waiting.new(windows: Windows, lanes: Lanes) -> Waiting {
  var keys = [i32(0); fan_out]
  for lane in 0..fan_out {
    key = (i32.wrap(windows.entries[lane].bits()) & -fan_out) | i32(lane)
    keys[lane] = if (lanes.mask >> lane) & 1 == 1 { key } else { no_key }
  }

  Waiting { keys, count: lanes.size() }
}

// Removes and returns the nearest lane, unless it's beyond the probe's reach.
inline fn Waiting.pop(edit self, probe: Probe) -> Lane? {
  if @count == 0 { return none }

  var least = no_key
  for lane in 0..fan_out { least = min(least, @keys[lane]) }
  if not probe.reaches(F32.from_bits(u32.wrap(least & -fan_out))) { return none }

  for lane in 0..fan_out {
    @keys[lane] = if @keys[lane] == least { no_key } else { @keys[lane] }
  }

  @count -= 1
  Int(least & (fan_out - 1))
}
