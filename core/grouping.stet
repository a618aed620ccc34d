// Groups parts into a hierarchy, by cutting them in two until each set fits in a leaf.
import parallel
import ./cluster { Cluster }
import ./cut
import ./hierarchy { Foliage, Hierarchy }
import ./item { Item, Sides, enclose }
import ./model { Model }
import ./row { fan_out }

// A `compact` tree is quicker to search. A `full` one fills its nodes, so it always fits the least
// budget.
pub type Shape = compact | full

// Cheap cuts can be lopsided. Any that are needed below this depth are even.
const max_cheap_depth = 48

const smallest_parallel_job = 8192

pub fn group(model: Model, shape: Shape) -> Hierarchy {
  if model.parts.is_empty() { return Hierarchy([]) }

  var items = parallel.filled_by(model.parts.size, number => {
    Item(model.grid.covering(model.parts[number]), number)
  })

  cheap_cuts = if shape is :compact { max_cheap_depth } else { 0 }
  cluster_of(model, edit items, enclose(items), cheap_cuts).into_hierarchy()
}

// allow(may-not-terminate): a cut leaves items on both sides.
fn cluster_of(model: Model, edit items: [Item], box: Sides, cheap_cuts: Int) -> Cluster {
  var leaves = List<Sprout>()
  divide(model, edit items, box, cheap_cuts, edit leaves) else twig(model, items, box, leaves)
}

// A leaf that has no twig yet. Its items come straight after those of the one before it.
data Sprout { box: Sides, count: Size }

// Returns the items' cluster. But if they make few enough leaves for one twig, it adds those to
// `leaves` instead, since their neighbors may fit in that twig too.
// allow(may-not-terminate): a cut leaves items on both sides.
fn divide(
  model: Model,
  edit items: [Item],
  box: Sides,
  cheap_cuts: Int,
  edit leaves: List<Sprout>,
) -> Cluster? {
  if items.size <= fan_out {
    leaves.push(Sprout { box, count: items.size })
    return none
  }

  cheap = if cheap_cuts > 0 { cut.cheaply(edit items, box) } else { none }
  halves = cheap else cut.evenly(edit items, box)
  if items.size >= smallest_parallel_job {
    var both = parallel.map_parts(edit items, [0, halves.at, items.size], (i, edit half) => {
      cluster_of(
        model,
        edit half,
        if i == 0 { halves.first } else { halves.second },
        cheap_cuts - 1,
      )
    })

    second = both.remove(1)
    return Cluster.pair(both.remove(0), second)
  }

  start = leaves.size
  first = divide(model, edit items[..halves.at], halves.first, cheap_cuts - 1, edit leaves)
  middle = leaves.size
  second = divide(model, edit items[halves.at..], halves.second, cheap_cuts - 1, edit leaves)
  if first is none and second is none and leaves.size - start <= fan_out { return none }

  pair = Cluster.pair(
    first else twig(model, items[..halves.at], halves.first, leaves[start..middle]),
    second else twig(model, items[halves.at..], halves.second, leaves[middle..]),
  )

  leaves.truncate(start)
  pair
}

fn twig(model: Model, items: [Item], box: Sides, leaves: [Sprout]) -> Cluster {
  var foliage = Foliage(model.parts.size), numbers = [0; fan_out], at = 0
  for leaf in leaves {
    for lane in 0..leaf.count { numbers[lane] = items[at + lane].number() }
    foliage.add(leaf.box.box(), numbers[..leaf.count])
    at += leaf.count
  }

  Cluster.twig(box.box(), foliage)
}
