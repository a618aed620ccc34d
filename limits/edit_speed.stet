// Drags runs of parts around the surveyed city, and compares the edited tree with the tree as it
// was built, and with a fresh build. It prints each figure, and fails at the first that's over its
// limit. test/timed_limits.sh runs it.
import citybox { Bounds, Hit, Ray, Tree }
import random
import ../demo/city { entry_into }
import ../test/support/fixtures { at_three_bits }
import ../test/support/measure { limit, seconds_for }
import ../test/support/town { Town, drag_run }

const run_count = 100
const run_size = 1000
const batch_count = 100
const batch_size = 1000

// Other programs may be running, so each short batch of searches gets the best of this many times.
const rounds = 15

// A city, with each part's latest box.
data Plan { tree: Tree, boxes: List<Bounds> }

fn main() {
  town = Town(80)
  var rng = random.new(1)
  samples = List.filled_by(100_000, _ => town.sight_line(edit rng))
  built = Plan(town.boxes, samples)
  var edited = Plan(town.boxes, samples)
  for run in 0..run_count { _ = edited.drag(run) }
  report_size(edited.tree, built.tree)

  searches = List.filled_by(batch_count, _ => Batch {
    rays: List.filled_by(batch_size, _ => town.sight_line(edit rng)),
    regions: List.filled_by(batch_size, _ => town.region(edit rng)),
  })

  compare_times(searches, edited, built)
  compare_answers(searches, edited, Plan(edited.boxes, samples))

  var build_time = F64.infinity(), edit_time = build_time, slowest = build_time
  for _ in 0..5 {
    build_time = min(build_time, seconds_for(() => at_three_bits(town.boxes, samples).part_count()))
    times = List.filled_by(run_count, i => edited.drag(37 * i % run_count))
    edit_time = min(edit_time, times.sum() / F64(run_count))
    slowest = min(slowest, times.max() else 0.0)
  }

  Console.print(
    "a build takes {ms(build_time)}, an edit {ms(edit_time)}, and the slowest {ms(slowest)}"
  )
  limit("an edit's time, against a build's", edit_time / build_time, 0.05)
  report_size(edited.tree, built.tree)
  compare_times(searches, edited, built)
  compare_answers(searches, edited, Plan(edited.boxes, samples))
}

fn Plan.new(boxes: [Bounds], samples: [Ray]) -> Plan {
  Plan { tree: at_three_bits(boxes, samples), boxes: copy boxes }
}

// Moves one run of parts in an edit of its own, and returns the seconds that it took.
fn Plan.drag(edit self, run: Int) -> F64 {
  changes = drag_run(edit @boxes, run * (@boxes.size / run_count), run_size)
  seconds_for(() => @tree.apply(changes, @tree.budget_for_edits(run_count * run_size)).size)
}

fn Plan.pick(self, ray: Ray) -> Hit? { @tree.pick(ray, part => entry_into(@boxes[part], ray)) }

fn report_size(edited: Tree, built: Tree) {
  Console.print("the edits take {edited.size_in_bytes() - built.size_in_bytes()} bytes")
}

data Batch { rays: List<Ray>, regions: List<Bounds> }

type Kind = picks | rays | regions

// Returns the sum of the picked numbers, or of the counts of candidates.
fn Batch.run(self, kind: Kind, plan: Plan) -> Int {
  match kind {
    :picks => @rays.sum(ray => plan.pick(ray)?.part else 0)
    :rays => @rays.sum(ray => plan.tree.along_ray(ray).size)
    :regions => @regions.sum(region => plan.tree.in_region(region).size)
  }
}

fn compare_times(searches: [Batch], edited: Plan, built: Plan) {
  for kind in Kind.all {
    var before = List.filled(searches.size, F64.infinity()), after = copy before
    for _ in 0..rounds {
      keep_best(edit before, i => searches[i].run(kind, built))
      keep_best(edit after, i => searches[i].run(kind, edited))
    }

    limit("the time of {kind.name}, against the tree as built", after.sum() / before.sum(), 2.0)
  }
}

fn keep_best<E>(edit times: [F64], work: fn(Int) -> Int fails E) fails E {
  for i, edit best in times { best = min(best, seconds_for(() => work(i))) }
}

fn compare_answers(searches: [Batch], edited: Plan, fresh: Plan) {
  if searches.any(batch => batch.rays.any(ray => edited.pick(ray) != fresh.pick(ray))) {
    panic("a pick differs from a fresh build's")
  }

  for kind in [Kind.rays, Kind.regions] {
    found = searches.sum(batch => batch.run(kind, edited))
    share = F64(found) / F64(searches.sum(batch => batch.run(kind, fresh)))
    limit("the candidates of {kind.name}, against a fresh build", share, 1.1)
  }
}

fn ms(seconds: F64) -> Text { "{(1000.0 * seconds).to_fixed(1)} ms" }
