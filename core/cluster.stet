// Turns a binary tree of twigs into branches of up to sixteen children. A twig is a branch that
// holds leaves.
//
// Of all the ways to do that, it finds the one whose branches have the least area in all.
import ./grid { GridBox }
import ./hierarchy { Branch, Foliage, Hierarchy, are_linked, next_child, parts_held }
import ./packed { link_size }
import ./packing { bare_bytes, branch_size, own_size }
import ./row { ChildCount, fan_out }

pub type Cluster { box: GridBox, contents: Contents }

type Contents = twig(Foliage) | pair(Box<Cluster>, Box<Cluster>, Costs)

// Item n is the least area of the branches above a cluster's twigs, if it can take n + 1 lanes of
// its parent.
type Costs = [F32; fan_out]

// Lists the parts in a cluster's leaves.
pub spec fn Cluster.parts(self) -> [Int] {
  match @contents {
    :twig(foliage) => foliage.parts()
    :pair(first, second, _) => first.value.parts() + second.value.parts()
  }
}

// The most bytes that a cluster takes with no bits, if each of its pairs becomes a branch.
pub spec fn Cluster.most_bytes(self) -> Int {
  match @contents {
    :twig(foliage) => own_size(foliage.leaves.size, foliage)
    :pair(first, second, _) => branch_size(2) + first.value.most_bytes() + second.value.most_bytes()
  }
}

inline fn Cluster.costs(self) -> Costs {
  if @contents is :pair(_, _, costs) { costs } else { [0.0; fan_out] }
}

pub fn Cluster.twig(box: GridBox, take foliage: Foliage) -> Cluster {
  claim result.parts() == foliage.parts()
  claim result.most_bytes() == own_size(foliage.leaves.size, foliage)

  Cluster { box, contents: :twig(foliage) }
}

pub fn Cluster.pair(take first: Cluster, take second: Cluster) -> Cluster {
  claim result.parts() == first.parts() + second.parts()
  claim result.most_bytes() == branch_size(2) + first.most_bytes() + second.most_bytes()

  (first_costs, second_costs) = (first.costs(), second.costs())
  box = first.box.union(second.box)
  var costs = [F32(box.area()) + share(first_costs, second_costs, fan_out).cost; fan_out]
  for lanes in 2..=fan_out {
    costs[lanes - 1] = min(costs[lanes - 1], share(first_costs, second_costs, lanes).cost)
  }

  Cluster { box, contents: :pair(Box.of(first), Box.of(second), costs) }
}

data Share { first_lanes: Int, cost: F32 }

// Returns the best way to share some lanes between two clusters.
inline fn share(first: Costs, second: Costs, lanes: Int) -> Share {
  var best = Share { first_lanes: 1, cost: F32.infinity() }
  for first_lanes in 1..lanes {
    cost = first[first_lanes - 1] + second[lanes - first_lanes - 1]
    best.first_lanes = if cost < best.cost { first_lanes } else { best.first_lanes }
    best.cost = if cost < best.cost { cost } else { best.cost }
  }

  best
}

pub fn Cluster.into_hierarchy(take self) -> Hierarchy {
  claim is_permutation(parts_held(result.branches), @parts())
  claim bare_bytes(result.branches) <= @most_bytes()

  var branches = List<Branch>(), waiting = Deque<Box<Cluster>>()
  waiting.push_back(Box.of(self))

  // allow(may-not-terminate): each cluster is replaced by smaller ones.
  while waiting.pop_front() is some(cluster) {
    invariant is_permutation(
      parts_held(branches) + parts_waiting(waiting.items()),
      (old self).parts(),
    )
    invariant bare_bytes(branches) + bytes_waiting(waiting.items()) - link_size * waiting.size
      <= (old self).most_bytes()
    invariant are_linked(branches) and next_child(branches) == branches.size + waiting.size

    Cluster { box, contents } = take cluster.value
    match take contents {
      :twig(foliage) =>
        branches.push(Branch { box, first: 0, count: ChildCount(foliage.leaves.size), foliage })
      :pair(first, second, _) => {
        ahead = waiting.size
        enqueue_both(first, second, fan_out, edit waiting)
        count = ChildCount(waiting.size - ahead)
        branches.push(Branch { box, first: branches.size + 1 + ahead, count })
      }
    }
  }

  Hierarchy(branches)
}

spec fn parts_waiting(clusters: [Box<Cluster>]) -> [Int] {
  clusters.flat_map(cluster => cluster.value.parts())
}

// This counts the link to each cluster.
spec fn bytes_waiting(clusters: [Box<Cluster>]) -> Int {
  clusters.sum(cluster => link_size + cluster.value.most_bytes())
}

// Queues the children that two clusters become, in this many lanes at most.
// allow(may-not-terminate): each call has fewer lanes.
fn enqueue_both(
  take first: Box<Cluster>,
  take second: Box<Cluster>,
  lanes: Int,
  edit waiting: Deque<Box<Cluster>>,
) {
  claim parts_waiting(waiting.items())
    == parts_waiting((old waiting).items()) + first.value.parts() + second.value.parts()
  claim bytes_waiting(waiting.items())
    <= bytes_waiting((old waiting).items()) + bytes_waiting([first, second])

  first_lanes = share(first.costs(), second.costs(), lanes).first_lanes
  enqueue(first, first_lanes, edit waiting)
  enqueue(second, lanes - first_lanes, edit waiting)
}

// allow(may-not-terminate): each call has fewer lanes.
fn enqueue(take cluster: Box<Cluster>, lanes: Int, edit waiting: Deque<Box<Cluster>>) {
  claim parts_waiting(waiting.items())
    == parts_waiting((old waiting).items()) + (old cluster).value.parts()
  claim bytes_waiting(waiting.items())
    <= bytes_waiting((old waiting).items()) + bytes_waiting([old cluster])

  if cluster.costs()[lanes - 1] == cluster.costs()[0] { return waiting.push_back(cluster) }

  :pair(first, second, _) = (take cluster.contents) else panic("a twig's costs are all equal")
  enqueue_both(first, second, lanes, edit waiting)
}
