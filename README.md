# citybox
A Stet package that stores a city model's bounding boxes in a few bits per side, and searches them without unpacking the tree. Four million parts fit in 22 MB, where their plain boxes take 192 MB, and a pick takes under a microsecond.

Boxes are rounded outward, so a search returns *candidates*: every part that it truly touches, and some that it only comes near. You set a memory budget and give some sample sight lines, and the bits go where they prevent the most needless visits.

## Using it
Add it to your project with `stet add PATH/TO/THIS/FOLDER city/citybox`.

```stet
import city/citybox { Bounds, Ray, Tree }

fn main() {
  // A part's number is its position in this list.
  parts = [
    Bounds { low: [0.0, 0.0, 0.0], high: [1.0, 8.0, 3.0] },
    Bounds { low: [20.0, 0.0, 0.0], high: [21.0, 8.0, 3.0] },
    Bounds { low: [0.0, 0.0, 3.0], high: [21.0, 8.0, 3.5] },
  ]

  gaze = Ray([10.0, 4.0, 1.7], [1.0, 0.0, 0.0])
  tree = Tree(parts, citybox.budget_for(parts.size, bits: 3), sight_lines: [gaze])

  Console.print("{tree.along_ray(gaze)}")  // [1]
  corner = Bounds { low: [0.0, 0.0, 2.0], high: [2.0, 2.0, 4.0] }
  Console.print("{tree.in_region(corner).sorted()}")  // [0, 2]
}
```

| Call | What it does |
|-|-|
| `Tree(parts, budget_bytes, sight_lines)` | Builds a tree. It fails with `:bad_part(number)` for a box that's inside out or not finite, then with `:budget_too_small(least)`, and then with `:far_part(number)`, as below. The sight lines are optional. |
| `budget_for(part_count, bits)` | Gives the bytes for an average of 1 to 8 bits per side. Start with 3. |
| `Ray(origin, direction, reach)` | Makes the ray origin + t × direction, for t from 0 to `reach`, which is infinite by default. `Ray.between(from, to)` makes a segment. |
| `tree.along_ray(ray)`, `tree.in_region(bounds)` | List the candidates, each once and in no particular order. Touching a face counts. |
| `tree.pick(ray, part => …)` | Finds the nearest true hit. Your function tests a candidate's real shape, and returns its t or none. |
| `tree.each_part((part, box) => …)`, `tree.decoded_boxes()` | Give the decoded boxes. |
| `tree.size_in_bytes()`, `tree.part_count()`, `tree.effort(rays)` | Say how large the tree is, and how many nodes and candidates some rays cost. |

For a demo on a made-up city, run `stet build demo/main.stet -o tmp/demo && tmp/demo`.

## Far parts
One grid spans the whole model. So a placeholder box at 3.4e38, or a ground plane out to 1e30, would make every search list every part, and a build refuses such a model by this rule:
- A box's size is its longest side. The model's size is that of the box around all its parts, even if that's too long for an F64.
- A *speck* is a part whose size is above 0 and under 2^-30 of the model's.
- A build of more than 1,000 parts fails with `:far_part(number)` if more than half of them are specks. It names the part with the coordinate furthest from zero, or the lowest number in a tie. Remove that part, or cut it down to the site.

A model of up to 1,000 parts, or one that's mostly points, isn't protected. Nor is one whose stray part is just within the limit, which can make a ray list tens of parts in place of one. Those still miss nothing.

## Choosing a budget
These are for the demo's city at 4,000,000 parts, on four cores of an AMD EPYC. The 100,000 sight lines are 300 m long, and start in the streets of its central quarter. The searches are other lines like those, on one core, and a region is a 20 m cube. To repeat them, run `stet build bench/main.stet -o tmp/bench && tmp/bench 4000000`.

| Bits | Sight lines | MB | Build, s | Nodes | Candidates | Ray, µs | Pick, µs | Region, µs |
|-:|-:|-:|-:|-:|-:|-:|-:|-:|
| 1 | 0 | 15.0 | 0.1 | 23.4 | 27.0 | 0.4 | 1.2 | 0.3 |
| 1 | 100,000 | 15.0 | 0.2 | 23.4 | 3.9 | 0.5 | 0.7 | 0.3 |
| 2 | 0 | 18.4 | 0.1 | 23.4 | 11.2 | 0.4 | 0.8 | 0.3 |
| 2 | 100,000 | 18.4 | 0.1 | 23.4 | 3.7 | 0.4 | 0.7 | 0.3 |
| 3 | 0 | 21.9 | 0.1 | 23.4 | 6.0 | 0.4 | 0.7 | 0.3 |
| 3 | 100,000 | 21.9 | 0.1 | 23.4 | 3.7 | 0.4 | 0.7 | 0.3 |
| 4 | 0 | 25.3 | 0.1 | 23.4 | 4.6 | 0.4 | 0.7 | 0.3 |
| 4 | 100,000 | 25.3 | 0.1 | 23.4 | 3.7 | 0.4 | 0.6 | 0.3 |
| 8 | 0 | 32.8 | 0.1 | 23.4 | 3.7 | 0.4 | 0.6 | 0.3 |

- List the parts building by building, if you can. Neighbors then have close numbers, which take less room and leave more for precision. On the surveyed city below, shuffling the list took a ray from 6.5 candidates to 14.7, and the build from 0.13 s to 0.3 s.
- Sample the views that people will really use, since bits are taken from elsewhere. At 3 bits, a tree tuned for a tenth of the city gave 8.4 candidates a ray across all of it, against 6.0 with no sight lines. To tune for picking, end each sample at the surface that it meets.
- Check with `effort`, on lines that you didn't sample, that your samples help. The next section says what to expect.
- A build needs about 7 bytes a part of scratch memory, or 35 if the list is shuffled, and about 100 a sight line. Where many parts overlap, it may need 100 a part and 500 a line. That's outside the budget. Forty million parts built in 2 s.

bench/load.stet times a surveyed city that's 5 km across, with turned buildings and long roads. Its four million parts build in 0.13 s, at 3 bits and with 100,000 sight lines. On one core, a million picks then take 0.5 s, and a million rays or regions take 0.3 s. To repeat that, run `stet build bench/load.stet -o tmp/load && tmp/load 80 3`. These times are with AVX-512, and are about a tenth longer with only AVX2.

## Samples over a whole site
Samples help most if they crowd into part of the model, or mostly run one way. These are the candidates for 100,000 other lines, when both they and the samples cover the whole site. The cubes are a million of 1 m, scattered through 1,000 m, with lines of 300 m that point any way. To repeat them, run test/sampling.sh.

| Model | Bits | No samples | 200 | 2,000 | 20,000 | 100,000 |
|-|-:|-:|-:|-:|-:|-:|
| Surveyed city | 1 | 21.1 | 20.7 | 20.9 | 18.8 | 16.3 |
| | 2 | 10.6 | 10.7 | 10.6 | 10.0 | 9.1 |
| | 3 | 6.8 | 6.8 | 6.8 | 6.7 | 6.5 |
| | 4 | 5.7 | 5.7 | 5.7 | 5.6 | 5.5 |
| Demo's city | 1 | 26.4 | 23.4 | 21.7 | 19.2 | 17.5 |
| | 2 | 10.9 | 10.0 | 9.8 | 8.6 | 8.0 |
| | 3 | 6.0 | 5.7 | 5.7 | 5.4 | 5.1 |
| | 4 | 4.5 | 4.4 | 4.4 | 4.3 | 4.2 |
| Cubes | 1 | 188.3 | 188.3 | 188.1 | 187.7 | 187.4 |
| | 2 | 69.1 | 66.8 | 64.1 | 61.8 | 60.9 |
| | 3 | 18.6 | 18.3 | 17.9 | 17.6 | 17.2 |
| | 4 | 5.0 | 5.0 | 4.9 | 4.8 | 4.8 |

That's no promise for every model, and samples can still do harm:
- Other draws of 200 samples cost up to 4% more candidates than none, in the surveyed city.
- Of 400 trials with smaller models, four kinds of view and 24 to 100,000 samples, four cost over 5% more. The worst cost 13% more.
- A few lines can't be told from chance, so they change little. Give each view that matters ten lines or more.

## How it works
The files are in core/, where build.stet runs the stages of a build.
- **Grid** (grid.stet, specks.stet). Boxes are snapped outward to a grid of up to 2^30 cells along the model's longest side, which is finer than a millimeter for a model of 1,000 km.
- **Tree** (bundles.stet, grouping.stet, cluster.stet). Parts are grouped up to sixteen to a node, by surface area. Runs of neighbors in the list move as one bundle until their set is small.
- **Offsets** (span.stet, rulers.stet). Each side is a count of steps from where its decoded parent starts. A node has 0 to 8 bits a side for each axis. Steps are aligned powers of two, so a finer step or a tighter parent can't push a side outward.
- **Precision** (waste.stet, budget.stet). Needless visits are counted for each node, axis and precision, and blended with an estimate from areas, whose faces are weighed by the ways that the lines run. A node is taken to be busier than its area predicts only as far as chance can't explain its lines. Where the lines reach too many nodes, a sample of them is followed. Extra bits are ranked by what they save, and the budget buys the top of that ranking.
- **Format** (packed.stet, numbers.stet). The tree is one list of bytes. A leaf's part numbers are stored as differences, where that's smaller.
- **Searches** (probe.stet, search.stet, pick.stet). A node's boxes are decoded and tested together, in vector lanes. Rays and regions go breadth first, and picks go nearest first.
- **Proofs** (format.stet, rounding.stet, fields.stet, proofs/). These never run. `stet doc FILE --code` prints any other file without its proofs.

## What's proved
These hold for any parts, budget and sight lines. They're about calls that return, so they don't rule out a panic. Nor do they say that a box is tight, or that a search lists few parts. The claims are in citybox.stet, laws.stet and core/specks.stet, and `stet prove` checks them.

- **Refusals.** A build fails just when a part is bad, the budget is below `budget_for(part_count, 1)`, or over half of more than 1,000 parts are specks. It names the first bad part, or else that least budget, or else the first part that's furthest from zero. Telling whether a part is a speck is only tested.
- **The budget.** `size_in_bytes()` is never over it, and the bits that are shared out cost no more than the spare bytes. The least budget is enough for any parts, since a full tree of any size fits it.
- **One leaf each.** The packed bytes list every part exactly once.
- **Containment.** The box that those bytes give a part contains its original. That covers snapping to the grid, rounding at every level, and packing the offsets, links and part numbers.
- **Shrinking.** For the same parts and sight lines, a larger budget keeps the tree's shape, takes no bit from any node, and never enlarges a part's box. Nor do more bits at any nodes of a tree.
- **Regions.** `in_region` finds every part that a region touches.
- **Rays, in part.** A ray is first turned into a *probe*, which has whole cells for its start and 32-bit paces. `along_ray` finds every part whose decoded box that probe meets in 64-bit arithmetic. So the 32-bit test's margin is enough, and its sums don't wrap for a real child. Making the probe is only tested.
- **Picks, in part.** A hit's t is finite, and from 0 to the ray's reach, whatever your function returns.

"The box that the bytes give" is defined by core/format.stet, which reads a field at a time. The vector code that decodes a node's boxes, links and part numbers is proved to agree with it.

## What's checked at run time
A build panics if one of these is false, and the proofs above rely on that:
- Each box is inside its parent's, before rounding. The proofs follow part numbers through the grouping, but not boxes.
- The grid covers the model.
- A leaf's numbers fit the model's width for them.

Indexes and sums that the compiler can't prove safe are checked too, apart from the sums that decode a box and measure a ray's distance to it. Those also run on a node's unused lanes, where they may wrap.

## What's only tested
The tests use generated models, and cities of two and four million parts.
- **That a probe follows its ray,** and so that a ray misses nothing. Rays are compared with exact arithmetic on small models, for coordinates from the smallest F64 to the largest, and for rays from afar that slip in through each face at any slope. test/grazing.stet does the same on 200,000 parts, with rays that graze their corners.
- **That a part is a speck just when the rule says so.** That includes measuring the model. Refusals are compared with exact arithmetic, for sizes on either side of the limit and at every scale.
- **That a pick finds the nearest hit.** Picks use the proved decoding and ray test, but their own walk isn't proved. They're compared with trying every part, in exact arithmetic too, and from up to 2^1000 steps away.
- **That a search lists no part twice,** and lists only parts whose decoded boxes it touches or grazes.
- **The walk in `each_part` and `decoded_boxes`,** which is compared with a plain version.
- **That builds and searches end without a panic.**
- **That the header really takes 168 bytes,** which `size_in_bytes()` assumes.
- **That a build's scratch memory grows with its parts plus its sight lines,** however they overlap.
- **That the bits are well spent:** the budget is used up, sight lines reduce needless work, and on the three models above they cost at most 5% more candidates than none.
