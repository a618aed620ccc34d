// Drags runs of parts around the surveyed city, and compares the edited tree with the tree as it
// was built, and with a fresh build. It prints each figure, and fails at the first that's over its
// limit. test/editing.sh runs it.
import citybox { Bounds, Change, Hit, Ray, Tree }
import random
import ../demo/city { entry_into }
import ./town { Town }

const run_count = 100
const run_size = 1000
const search_count = 100_000

// Each time is the best of this many, which are taken in turn, since other programs may be running.
const rounds = 15

// A city, with each part's latest box.
data Plan { tree: Tree, boxes: List<Bounds> }

fn main() {
  town = Town(80)
  var rng = random.new(1)
  samples = List.filled_by(100_000, _ => town.sight_line(edit rng))
  built = Plan(town.boxes, samples)
  var edited = copy built
  for run in 0..run_count { _ = edited.drag(run) }
  report_size(edited.tree, built.tree)

  searches = Searches {
    rays: List.filled_by(search_count, _ => town.sight_line(edit rng)),
    regions: List.filled_by(search_count, _ => town.region(edit rng)),
  }

  searches.compare_times(edited, built)
  searches.compare_answers(edited, Plan(edited.boxes, samples))

  var build_time = F64.infinity(), edit_time = build_time, slowest = build_time
  for _ in 0..5 {
    build_time = min(build_time, seconds_for(() => tree_of(town.boxes, samples).part_count()))
    times = List.filled_by(run_count, i => edited.drag(37 * i % run_count))
    edit_time = min(edit_time, times.sum() / F64(run_count))
    slowest = min(slowest, times.max() else 0.0)
  }

  Console.print(
    "a build takes {ms(build_time)}, an edit {ms(edit_time)}, and the slowest {ms(slowest)}"
  )
  limit("an edit's time, against a build's", edit_time / build_time, 0.05)
  report_size(edited.tree, built.tree)
  searches.compare_times(edited, built)
  searches.compare_answers(edited, Plan(edited.boxes, samples))
}

fn tree_of(boxes: [Bounds], samples: [Ray]) -> Tree {
  Tree(boxes, citybox.budget_for(boxes.size, 3), samples)
}

fn Plan.new(boxes: [Bounds], samples: [Ray]) -> Plan {
  Plan { tree: tree_of(boxes, samples), boxes: copy boxes }
}

// Moves one run of parts in an edit of its own, and returns the seconds that it took.
fn Plan.drag(edit self, run: Int) -> F64 {
  first = run * (@boxes.size / run_count)
  var changes = List<Change>()
  for number in first..first + run_size {
    edit box = @boxes[number]
    for axis, step in [30.0, 20.0] {
      box.low[axis] += step
      box.high[axis] += step
    }

    changes.push(:place(number, box))
  }

  seconds_for(() => @tree.apply(changes, @tree.budget_for_edits(run_count * run_size)).size)
}

fn Plan.pick(self, ray: Ray) -> Hit? { @tree.pick(ray, part => entry_into(@boxes[part], ray)) }

fn report_size(edited: Tree, built: Tree) {
  Console.print("the edits take {edited.size_in_bytes() - built.size_in_bytes()} bytes")
}

data Searches { rays: List<Ray>, regions: List<Bounds> }

type Kind = picks | rays | regions

// Returns the sum of the picked numbers, or of the counts of candidates.
fn Searches.run(self, kind: Kind, plan: Plan) -> Int {
  match kind {
    :picks => @rays.sum(ray => plan.pick(ray)?.part else 0)
    :rays => @rays.sum(ray => plan.tree.along_ray(ray).size)
    :regions => @regions.sum(region => plan.tree.in_region(region).size)
  }
}

fn Searches.compare_times(self, edited: Plan, built: Plan) {
  for kind in Kind.all {
    var before = F64.infinity(), after = F64.infinity()
    for _ in 0..rounds {
      before = min(before, seconds_for(() => @run(kind, built)))
      after = min(after, seconds_for(() => @run(kind, edited)))
    }

    limit("the time of {kind.name}, against the tree as built", after / before, 2.0)
  }
}

fn Searches.compare_answers(self, edited: Plan, fresh: Plan) {
  if @rays.any(ray => edited.pick(ray) != fresh.pick(ray)) {
    panic("a pick differs from a fresh build's")
  }

  for kind in [Kind.rays, Kind.regions] {
    share = F64(@run(kind, edited)) / F64(@run(kind, fresh))
    limit("the candidates of {kind.name}, against a fresh build", share, 1.1)
  }
}

fn seconds_for<E>(work: fn() -> Int fails E) -> F64 fails E {
  start = Clock.monotonic()

  // Using the result keeps the work from being optimized away.
  if work() < 0 { panic("a count is negative") }
  (Clock.monotonic() - start).float_seconds()
}

fn ms(seconds: F64) -> Text { "{(1000.0 * seconds).to_fixed(1)} ms" }

fn limit(name: Str, figure: F64, most: F64) {
  Console.print("{name}: {figure.to_fixed(3)}")
  if figure > most { panic("a figure is over its limit") }
}
