# citybox
citybox is a Stet package for finding parts in a very large 3D model, such as the walls, windows and pipes of a city. You give it each part's bounding box and a memory budget. It then tells you which parts lie along a ray or in a region, and which one a user has clicked on.

It stores each side of a box in a few bits, and searches the boxes without unpacking them. Four million parts fit in 22 MB, where their plain boxes take 192 MB, and a pick takes under a microsecond. You can add, move and remove parts afterward, without the boxes that the tree was built from. [MEASUREMENTS.md](MEASUREMENTS.md) has more figures.

Boxes are rounded outward, and a part's rounded box is called its *decoded box*. So a search returns *candidates*: every part that it truly touches, and some that it only comes near. It's proved that a stored box contains its part, that a region misses nothing and that the size which a tree reports is within its budget. That a ray misses nothing is only partly proved, and that a pick finds the nearest part is only tested. ["What's proved"](#whats-proved) has the details.

## Building a tree and picking a part
Add the package to your project with `stet add PATH/TO/THIS/FOLDER city/citybox`.

To pick, you give the tree a ray, and a function that tests the real shape of one part. The tree asks that function about the candidates, and returns the nearest hit. In this example the parts are balls, and the ray passes through a corner of the first one's box without touching the ball.

```stet
import city/citybox { Bounds, Point, Ray, Tree }

data Ball { center: Point, radius: F64 }

fn Ball.bounds(self) -> Bounds {
  [x, y, z] = @center
  Bounds {
    low: [x - @radius, y - @radius, z - @radius],
    high: [x + @radius, y + @radius, z + @radius],
  }
}

// Returns how far a ray goes before it meets the ball. Its direction has to be of length 1.
fn Ball.hit_at(self, ray: Ray) -> F64? {
  offset = [0, 1, 2].map(axis => @center[axis] - ray.origin[axis])
  along = [0, 1, 2].sum(axis => offset[axis] * ray.direction[axis])
  inside = @radius * @radius - (offset.sum(x => x * x) - along * along)
  if inside < 0.0 { none } else { along - inside.sqrt() }
}

fn main() {
  // A part's number is its position in this list.
  balls = [
    Ball { center: [5.0, 0.9, 0.9], radius: 1.0 },
    Ball { center: [10.0, 0.0, 0.0], radius: 1.0 },
    Ball { center: [20.0, 0.0, 0.0], radius: 1.0 },
  ]

  tree = Tree(balls.map(ball => ball.bounds()), citybox.budget_for(balls.size, bits: 3))

  gaze = Ray([0.0, 0.0, 0.0], [1.0, 0.0, 0.0])
  if tree.pick(gaze, part => balls[part].hit_at(gaze)) is some(hit) {
    Console.print("part {hit.part} is {hit.t} m away")  // part 1 is 9 m away
  }

  // These two only list candidates.
  Console.print("{tree.along_ray(gaze).sorted()}")  // [0, 1, 2]
  region = Bounds { low: [8.0, -1.0, -1.0], high: [30.0, 1.0, 1.0] }
  Console.print("{tree.in_region(region).sorted()}")  // [1, 2]
}
```

For a demo on a made-up city, run `stet build demo/main.stet -o tmp/demo && tmp/demo`.

## The calls
| Call | What it does |
|-|-|
| `Tree(parts, budget_bytes, sight_lines)` | Builds a tree. It fails with `:bad_part(number)` for a box that's inside out or not finite, then with `:budget_too_small(least)`, and then with `:far_part(number)`, as below. The sight lines are optional. |
| `budget_for(part_count, bits)` | Gives the bytes for an average of 1 to 8 bits per side. Start with 3. |
| `Ray(origin, direction, reach)` | Makes the ray origin + t × direction, for t from 0 to `reach`, which is infinite by default. `Ray.between(from, to)` makes a segment. |
| `tree.along_ray(ray)`, `tree.in_region(bounds)` | List the candidates, each once and in no particular order. Touching a face counts. |
| `tree.pick(ray, part => …)` | Finds the nearest true hit. Your function tests a candidate's real shape, and returns its t or none. The point at that t has to be in the part's box. |
| `tree.each_part((part, box) => …)`, `tree.decoded_boxes()` | Give the decoded boxes. The list is indexed by number, and a removed part has lows of +infinity and highs of -infinity there. |
| `tree.decoded_floats(origin)` | Gives the decoded boxes in 32-bit floats, for drawing, as below. |
| `tree.apply(changes, budget_bytes)` | Makes an edit, as below, and returns the numbers of the parts that it added. |
| `tree.budget_for_edits(changed_count)` | Gives a budget that's always enough, if at most that many parts have ever been added, placed or removed. |
| `tree.size_in_bytes()`, `tree.part_count()`, `tree.effort(rays)` | Say how large the tree is, and how many nodes and candidates some rays cost. |

## Editing
An edit is a list of changes, each of which adds a part, removes one, or *places* one at a new box.

```stet
import city/citybox { Bounds, Ray, Tree }

fn cube_at(x: F64) -> Bounds { Bounds { low: [x, 0.0, 0.0], high: [x + 1.0, 1.0, 1.0] } }

fn main() {
  var tree = Tree([cube_at(0.0), cube_at(2.0), cube_at(4.0)], citybox.budget_for(3, bits: 3))
  budget = tree.budget_for_edits(changed_count: 1000)
  street = Ray([-1.0, 0.5, 0.5], [1.0, 0.0, 0.0], reach: 10.0)

  added = tree.apply([:place(0, cube_at(50.0)), :remove(1), :add(cube_at(6.0))], budget)
  Console.print("{added}")  // [3]
  Console.print("{tree.along_ray(street).sorted()}")  // [2, 3]

  // Placing a removed part brings it back.
  tree.apply([:place(1, cube_at(2.0))], budget)
  Console.print("{tree.along_ray(street).sorted()}")  // [1, 2, 3]
}
```

Changes take effect in order, and may name a part more than once. An added part gets the next number that the tree has never used, and no other number changes. A new box may lie anywhere, and isn't rounded, so it's also the part's decoded box. A part that no edit has named keeps its decoded box.

An edit happens whole or not at all. It fails at its first faulty change, with that change's position from 0:
1. `:no_such_part(position)`, if the number was never given out, or it's being removed and is already gone.
2. Otherwise `:bad_box(position)`, if the box is inside out or not finite.

If none is faulty, it fails with `:budget_too_small(least)` unless the whole tree would fit the budget afterward. `budget_for_edits` is always enough. It's the size as built, plus 4,096 bytes, one bit for each part of the build, and 100 bytes for each part that has ever changed, however often.

An added or placed part takes about 68 bytes, and up to 100 once it's been moved again. Removing a part of the build takes only its bit. An edit also needs up to about 300 bytes of scratch memory for each part that it sorts, which is outside the budget. Most edits only sort their own parts, but now and then one sorts all that have been added or placed, and takes longer.

### When to build afresh
Build again once about one part in forty has been added or placed, or many have been removed. In a city of four million parts, moving that many made the tree a third larger and searches up to twice as slow. Other parts may cost more, as "Known slow layouts" says, so compare `effort` before and after. A removed part still takes its room and its time in the packed tree.

A build numbers parts by their positions, so to keep the numbers:
1. List a box for every number that's been given out, even if the last ones were removed. Use your own boxes, since decoded ones get looser with each build.
2. Give each removed part a stand-in, such as a copy of the box next to it in the list. Do the same for any far part, which a build may refuse.
3. Build, and then in one edit remove the removed parts and place the far ones. Those count as changed parts of the new tree.

## Drawing
`tree.decoded_floats(origin)` gives the decoded boxes as a graphics card takes them: one flat list of 32-bit floats, measured from a point that you choose.

```stet
import city/citybox { Bounds, Tree }

fn main() {
  parts = [
    Bounds { low: [512_000.0, 5_403_000.0, 40.0], high: [512_001.0, 5_403_008.0, 43.0] },
    Bounds { low: [512_020.0, 5_403_000.0, 40.0], high: [512_021.0, 5_403_008.0, 43.5] },
  ]

  var tree = Tree(parts, citybox.budget_for(parts.size, bits: 8))
  origin = [512_000.0, 5_403_000.0, 40.0]
  Console.print("{tree.decoded_floats(origin)}")  // [0, 0, 0, 1, 8, 3, 20, 0, 0, 21, 8, 3.5]

  tree.apply([:remove(0)], tree.budget_for_edits(changed_count: 1))
  Console.print("{tree.decoded_floats(origin)[..6]}")
  // [Infinity, Infinity, Infinity, -Infinity, -Infinity, -Infinity]
}
```

- There are six floats for each number that the tree has given out, and part n's start at position 6n. They're its low x, y and z and then its high ones, each less the origin's coordinate, after any edits. A removed part has lows of +infinity and highs of -infinity.
- A difference that a 32-bit float can hold is exact. Otherwise a low is rounded down to the next float and a high is rounded up, so the box still contains its part. Beyond the largest float, the next is infinity. None is a NaN.
- Choose an origin near the site. Floats are half a millimeter apart at 5 km from it, and half a meter apart at 5,000 km.
- It fails with `BadOrigin` if the origin has a NaN or an infinity, and for no other reason. It changes nothing in the tree.

## Far parts
One grid spans the whole model. So a placeholder box at 3.4e38, or a ground plane out to 1e30, would make every search list every part, and a build refuses such a model by this rule:
- A box's size is its longest side. The model's size is that of the box around all its parts, even if that's too long for an F64.
- A *speck* is a part whose size is above 0 and under 2^-30 of the model's.
- A build of more than 1,000 parts fails with `:far_part(number)` if more than half of them are specks. It names the part with the coordinate furthest from zero, or the lowest number in a tie.

To cure it, remove any stray or huge part, or enlarge the tiny parts. An edit can add a stray afterward, since no edit is refused as far.

The named part may not be at fault, since the rule goes by distance from zero, and not from the site. It's a good part when the site is far from zero and the stray is at zero. There may be no stray at all: points that are padded by a micrometer are specks on a site of 5 km.

A model of up to 1,000 parts, or one that's mostly points, isn't protected. Nor is one whose stray part is just within the limit, which can make a ray list tens of parts in place of one. Those still miss nothing.

## Choosing a budget and sight lines
Start with `budget_for(parts.size, bits: 3)`. More bits give fewer false candidates. The sight lines are optional samples of the rays that you expect, and the bits go where they prevent the most needless work for those.

- List the parts building by building, if you can. Neighbors then have close numbers, which take less room and leave more for precision. A list that's shuffled, is sorted by one coordinate or has outlying parts mixed in may take twice as long to build, or more.
- Sample the views that people will really use, since bits are taken from elsewhere. To tune for picking, end each sample at the surface that it meets.
- Samples help most if they crowd into part of the model, or mostly run one way. A few lines can't be told from chance, so give each view that matters ten or more.
- Samples can also do harm. Check with `effort`, on lines that you didn't sample, that yours help.
- A build needs about 7 bytes a part of scratch memory, or 35 to 45 if the list is in a poor order, and about 100 a sight line. Where many parts overlap, it may need 100 a part and 500 a line. That's outside the budget.

## Known slow layouts
None of these makes a search miss a hit. The figures are means for a ray, at 3 bits unless they say otherwise. "The city" is a made-up one of four million parts, and "the machine" is a 2 m block of a million 5 mm parts that stands in it.
- **A fine object with few bits to spare.** A line through the machine lists 20 parts at 3 bits, but about 70 at 2 bits and 160 at 1 bit. It also lists 160 at 3 bits if the whole list is shuffled. Raise the budget.
- **A fine object of points, or of parts that are tiny beside their spacing.** With parts of 0.2 mm, a line through the machine lists 220, against 5 for the machine alone.
- **A fine object with samples of its own.** Those can harm it. In the city, a line through a 10 m block of a million parts lists 13 with 100,000 samples of the site, and 42 once 1,000 lines through the block are added to them.
- **Added bars that cross.** Among 100,000 added pipes that run three ways through a 50 m cube, a ray visits 75 nodes, against 32 in a build.
- **Crossing bars whose lengths differ.** These are slower still. Among 100,000 of 1 to 50 m, which run three ways through a 50 m cube, a 1 m segment visits about 960 nodes if they're added, and 420 if they're built.
- **A built mesh of very long bars.** Among 100,000 that cross a 5 km square, within 10 cm of height, a ray visits 340 nodes, against 26 if they're added.
- **A stray part that's just within the limit.** "Far parts" describes this one.

## What's proved
These hold for any parts, budget, sight lines and edits. They're about calls that return, so they don't rule out a panic. Nor do they say that a box is tight, or that a search lists few parts. The main claims are in citybox.stet and laws.stet, and `stet prove` checks them.

The rules about parts and their boxes are proved of what the tree stores. Reading that out by `each_part`, `decoded_boxes` or `decoded_floats` is only tested. So is that a search never lists a part twice, or lists a removed one.

- **Refusals.** A build fails just when a part is bad, the budget is below `budget_for(part_count, 1)`, or over half of more than 1,000 parts are specks. It names the first bad part, or else that least budget, or else the first part that's furthest from zero. Telling whether a part is a speck is only tested.
- **The budget.** `size_in_bytes()` is never over the budget of the build, or else of the latest edit that succeeded. That it matches the memory which the tree really asks for is only tested.
- **One leaf each.** A build stores every part exactly once.
- **Containment.** The box that a build stores for a part contains its original.
- **Shrinking.** For the same parts and sight lines, a larger budget keeps the tree's shape, takes no bit from any node, and never enlarges a part's box. Giving any nodes more bits never enlarges one either.
- **Regions.** `in_region` finds every part that a region touches, after any edits.
- **Rays, in part.** `along_ray` first converts your ray to a form of its own, called a *probe* for built parts and a *beam* for added or placed ones. It finds every part whose box that converted ray meets. The conversion is only tested, and so it isn't proved that your own ray misses nothing.
- **Picks, in part.** A hit's t is finite, and from 0 to the ray's reach, whatever your function returns. That a pick finds a hit, and the nearest one, is only tested.
- **Whole edits.** An edit that fails leaves the tree identical. It fails if any change is faulty, and names the first one and its fault. Otherwise it can only fail by asking for a larger budget than it was given. That it succeeds with that budget, or with `budget_for_edits`, is only tested.
- **Edited parts.** After an edit, each part that it names has just the box of its last change, or is gone if that removed it. Every other part keeps its box. The added numbers are the next unused ones, in order. No part is stored twice, which rests on a check in every edit that adds or places one.
- **Floats, in part.** `decoded_floats` fails just when its origin isn't finite, and otherwise gives six floats for each number. What those floats are is only tested: their positions, their rounding, and that the list has no NaN. Of that last rule, it's only proved that converting one finite box gives none.

What a build "stores" is what core/format.stet reads from its packed bytes, a field at a time. The faster code that decodes a node for a search is proved to agree with it.

## What's checked at run time
A build or an edit panics if one of these is false, and the proofs above rely on that:
- Each box is inside its parent's, before rounding. The proofs follow part numbers through the grouping, but not boxes.
- The grid covers the model.
- A leaf's numbers fit the model's width for them.
- No part is in a new layer twice. The proofs don't follow parts through its sorting.

Indexes and sums that the compiler can't prove safe are checked too, apart from the sums that decode a box and measure a ray's distance to it. Those also run on a node's unused lanes, where they may wrap.

## What's only tested
The tests use generated models, and cities of two and four million parts. They check these things, which aren't proved:
- **That a probe or a beam follows its ray,** and so that a ray misses nothing. Rays are compared with exact arithmetic on small models, for coordinates from the smallest F64 to the largest, and for rays from afar that slip in through each face at any slope. test/grazing.stet does the same on 200,000 parts, with rays that graze their corners.
- **That a part is a speck just when the rule says so.** That includes measuring the model. Refusals are compared with exact arithmetic, for sizes on either side of the limit and at every scale.
- **That a pick finds the nearest hit.** Picks use the proved decoding and ray test, but their own walks aren't proved. They're compared with trying every part, in exact arithmetic too, and from up to 2^1000 steps away.
- **That a search lists no part twice,** never lists or offers a removed one, and lists only parts whose decoded boxes it touches or grazes.
- **The walk in `each_part` and `decoded_boxes`,** which is compared with a plain version. After drawn edits, so are `part_count()` and the searches.
- **That `decoded_floats` has each part's decoded box at six times its number, rounded outward by less than a step, with no NaN.** It's compared with exact arithmetic after drawn edits, for boxes and origins from the smallest F64 to the largest. test/city_floats.stet checks the floats of four million parts, and the call's memory.
- **That `budget_for_edits` is always enough,** and that the least budget which an edit names is enough, while one byte less isn't.
- **That edits and the searches after them are quick,** and that far boxes don't slow them.
- **That awkward layouts are quick to search:** a list in any order, a fine object with no samples of its own, and added bars of unequal lengths.
- **That builds, edits and searches end without a panic.**
- **That the header really takes 168 bytes,** and edits what they're charged for, which `size_in_bytes()` assumes.
- **That a build's scratch memory grows with its parts plus its sight lines,** however they overlap.
- **That the bits are well spent:** the budget is used up, sight lines reduce needless work, and on the three models in MEASUREMENTS.md they cost at most 5% more candidates than none.

## Where things are
| Path | What's there |
|-|-|
| citybox.stet, laws.stet | These have the public calls and the main claims. |
| core/ | This has the rest of the code, which [core/README.md](core/README.md) explains. A module's own tests are beside it. |
| test/*.tests | These test the public calls, with a file for each subject. |
| test/*.stet | These scripts check the answers on large models. |
| test/support/ | This has what the checks share: made-up models, drawn inputs and exact arithmetic. |
| limits/ | These programs hold times and counts to limits. The two shell scripts in test/ run them, through limits/run.sh. |
| bench/ | These programs only print figures. |
| demo/ | This is the demo, with its test. |

To run every check, use `stet prove --thorough`, and then `stet test --thorough --scripts`.
