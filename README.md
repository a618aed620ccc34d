# citybox
A Stet package that stores a city model's bounding boxes in a few bits per side, and searches them without unpacking the tree. Four million parts fit in 22 MB, where their plain boxes take 192 MB, and a pick takes under 2 µs.

Boxes are rounded outward, so a search returns *candidates*: every part that it truly touches, and some that it only comes near. You set a memory budget and give some sample sight lines, and the bits go where they prevent the most needless visits.

## Using it
Add it to your project with `stet add PATH/TO/THIS/FOLDER city/citybox`.

```stet
import city/citybox { Bounds, Ray, Tree }

fn main() {
  // A part's number is its position in this list.
  parts = [
    Bounds { low: [0.0, 0.0, 0.0], high: [1.0, 8.0, 3.0] },
    Bounds { low: [20.0, 0.0, 0.0], high: [21.0, 8.0, 3.0] },
    Bounds { low: [0.0, 0.0, 3.0], high: [21.0, 8.0, 3.5] },
  ]

  gaze = Ray([10.0, 4.0, 1.7], [1.0, 0.0, 0.0])
  tree = Tree(parts, citybox.budget_for(parts.size, bits: 3), sight_lines: [gaze])

  Console.print("{tree.along_ray(gaze)}")  // [1]
  corner = Bounds { low: [0.0, 0.0, 2.0], high: [2.0, 2.0, 4.0] }
  Console.print("{tree.in_region(corner).sorted()}")  // [0, 2]
}
```

| Call | What it does |
|-|-|
| `Tree(parts, budget_bytes, sight_lines)` | Builds a tree. It fails with `:bad_part(number)` for a box that's inside out or not finite, or with `:budget_too_small(least)`. The sight lines are optional. |
| `budget_for(part_count, bits)` | Gives the bytes for an average of 1 to 8 bits per side. Start with 3. |
| `Ray(origin, direction, reach)` | Makes the ray origin + t × direction, for t from 0 to `reach`, which is infinite by default. `Ray.between(from, to)` makes a segment. |
| `tree.along_ray(ray)`, `tree.in_region(bounds)` | List the candidates, each once and in no particular order. Touching a face counts. |
| `tree.pick(ray, part => …)` | Finds the nearest true hit. Your function tests a candidate's real shape, and returns its t or none. |
| `tree.each_part((part, box) => …)`, `tree.decoded_boxes()` | Give the decoded boxes. |
| `tree.size_in_bytes()`, `tree.part_count()`, `tree.effort(rays)` | Say how large the tree is, and how many nodes and candidates some rays cost. |

For a demo on a made-up city, run `stet build demo/main.stet -o tmp/demo && tmp/demo`.

## Choosing a budget
These are for the demo's city at 4,000,000 parts, on four cores of an AMD EPYC. The 100,000 sight lines are 300 m long, and start in the streets of its central quarter. The searches are other lines like those, on one core, and a region is a 20 m cube. To repeat them, run `stet build bench/main.stet -o tmp/bench && tmp/bench 4000000`.

| Bits | Sight lines | MB | Build, s | Nodes | Candidates | Ray, µs | Pick, µs | Region, µs |
|-:|-:|-:|-:|-:|-:|-:|-:|-:|
| 1 | 0 | 15.0 | 0.8 | 5177.4 | 6880.1 | 180.2 | 438.5 | 89.4 |
| 2 | 0 | 18.4 | 0.8 | 47.7 | 32.5 | 2.8 | 2.5 | 1.1 |
| 2 | 100,000 | 18.4 | 1.0 | 46.9 | 6.5 | 2.3 | 1.6 | 1.0 |
| 3 | 0 | 21.9 | 0.6 | 46.9 | 14.3 | 2.6 | 2.0 | 1.1 |
| 3 | 100,000 | 21.9 | 1.1 | 46.8 | 3.9 | 2.7 | 1.7 | 1.4 |
| 4 | 0 | 25.3 | 0.6 | 46.8 | 7.8 | 2.9 | 1.6 | 1.2 |
| 4 | 100,000 | 25.3 | 1.1 | 46.8 | 3.7 | 2.7 | 1.8 | 1.2 |
| 8 | 0 | 39.0 | 0.6 | 46.8 | 3.7 | 2.5 | 1.5 | 1.1 |

- One bit is the least that works. It leaves nothing to share out, and is very slow.
- Sample the views that people will really use, since bits are taken from elsewhere. At 3 bits, a tree tuned for a tenth of the city gave 38 candidates a ray across all of it, against 14 with no sight lines. To tune for picking, end each sample at the surface that it meets.
- Forty million parts built in 9 s. A build needs about 60 bytes a part of scratch memory, which is outside the budget.

## How it works
- **Grid** (core/grid.stet). Boxes are snapped outward to a grid of up to 2^30 cells along the model's longest side, which is finer than a millimeter for a model of 1,000 km.
- **Tree** (core/hierarchy.stet). Parts are grouped eight to a node, by surface area.
- **Offsets** (core/span.stet). Each side is a count of steps inward from its decoded parent. Steps are aligned powers of two, so a finer step or a tighter parent can't push a side outward.
- **Precision** (core/waste.stet, core/budget.stet). Needless visits are counted at each node for each precision, and blended with an estimate from areas. Extra bits are ranked by what they save, and the budget buys the top of that ranking.
- **Searches** (core/packed.stet, core/rays.stet, core/region.stet). A node's eight boxes are decoded and tested together, in vector lanes.

## What's proved
- A tree's `size_in_bytes()` is within its budget. A build is refused exactly when a part is bad, or the budget is below `budget_for(part_count, 1)`.
- For one box within its decoded parent, along one axis of the grid: its offsets fit in their bits, and what they decode to contains the box, stays inside the parent, and is less than a step too large at each end.
- For that same step, neither more bits nor a tighter parent can make the decoded box larger (proved.stet).

## What's only tested
Snapping to the grid, grouping, packing the offsets into bytes and searching aren't proved. So for a whole tree these are tested, on generated models and on a city of two million parts:
- Every decoded box contains its original, and a larger budget never enlarges one, for the same parts and sight lines.
- Each part is in exactly one leaf.
- No search misses a true hit. On the generated models, rays are compared with exact arithmetic, for coordinates from the smallest F64 to the largest.
- A pick agrees with trying every part, and sight lines reduce needless work.

Indexes and sums that the compiler can't prove safe are checked at run time.
