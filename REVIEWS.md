# Reviews

## 2027-01-09, of fd9a63a
One bug, which is slowness. I found no missed hit, wrong box, wrong float or panic.

### Bug: a finely modeled object in a city gets almost no precision, so picks there are thousands of times slower
**Input.** Take the surveyed city, `Town(80)` from bench/town.stet, and append a 2 m block of a million small parts, such as a scan or a piece of machinery. Part i of the block is a cube of 0.005, with its low corner at (514000, 5405000, 400) + 0.02 × (i % 100, i / 100 % 100, i / 10000). Build at 3 bits, as README.md advises. The build is accepted. Then search with segments from (513990, y, z) to (514002, y', z'), where each y is drawn from 5405000 to 5405002 and each z from 400 to 402. A pick's function tests the part's own box.

**The right answer.** A segment truly touches 7 parts on average. It should list tens, and a pick should take microseconds. SPEC.md is about picking among millions of parts, and README.md says that a pick takes under a microsecond. The block by itself lists 18 at 3 bits, and 233 at 1 bit. The last row below shows that this budget can serve both the block and the streets.

**What it did.** These are means, all at 3 bits. "Site" is 100,000 of `town.sight_line`, and the last column is for other lines like those.

| Samples | Candidates in the block | Parts that a pick asks about | Pick, µs | Candidates over the site |
|-|-:|-:|-:|-:|
| None | 32,018 | 16,804 | 324 | 5.7 |
| Site | 141,612 | 116,856 | 2,329 | 5.6 |
| Site, and 10 in the block | 9,329 | 4,262 | 90 | 5.6 |
| Site, and 1,000 in the block | 436 | 148 | 4 | 5.6 |
| Only 1,000 in the block | 7.7 | 1.0 | 0.6 | 10.6 |

- With the site's samples, 30,000 picks took 69 s, where the last row's tree would take about 0.02 s. A region that's just one 5 mm part lists 312,500, and the last part's decoded box, which is what gets drawn, is 2 × 1 × 0.5 m.
- It isn't only extreme input. With a block of 40 × 40 × 40 and no samples, a segment through it lists 42,528 of its 64,000 parts, and touches 2. With a million cubes of 2 cm, 10 cm apart, and no samples, one lists 3,856, and touches 5.
- README.md does say that bits are taken from views that aren't sampled. But its example is 8.4 candidates against 6.0, and the ten lines for each view that it advises still leave 9,329. Nothing warns of this. A budget of 8 bits avoids it.

### For the owner to decide
README.md or NOTES.md names each of these gaps. None misses a hit.
1. **A far part isn't refused in a model that's mostly points.** A million points 1 m apart, and one at x = 3.4e38, build without complaint. A ray that touches nothing then lists the whole million, and a pick takes 18 ms. The same goes for up to 1,000 parts of any size, but there a pick takes only 16 µs.
2. **`:far_part` can name a good part.** Take 2,000 cubes of 4 mm at (512000, 5403000 + i, 0), and a stray 1 m cube at zero. It names part 1999 and says to remove it. Following that advice deletes good parts one by one, and never the stray.
3. **A stray just within the limit is accepted.** A point at x = 3e9 takes the surveyed city from 6 candidates a ray to 89, and a pick from 0.4 to 3.8 µs. Among a million walls of 10 × 0.2 × 3 m, a stray at 1e10 gave 164, against 1 for the same boxes added by an edit.
4. **Samples can do much more harm than README.md's worst trial of 13%.** In a million scattered cubes, with one in 1,000 thrown out as far as 5e8, 20,000 samples drawn like the searches gave 87 candidates a ray, against 18 with none. That's one trial, of 200 rays.

### What else was tried
All of it was through callers that aren't committed, on a machine with AVX-512.
- 14,860 small models were held to Python's exact fractions, through drawn edits: decoded boxes, 32-bit floats, regions, and 297,000 rays and picks. They had ties, points, flat models, scales from the smallest F64 to the largest, and rays that graze corners, start afar or barely move on an axis.
- About 10,000 drawn models of clusters, of up to 130,000 parts, were built near the least budget. Those that were accepted contained their parts, shrank with more budget, used their budget, and found the part at a segment's end.
- 23 layouts of a million parts were timed, both built and added by edits. They included identical boxes, lattices, crossing pipes and two distant sites. No build took over 0.2 s, and no run of edits over 3 s. A town among a million terrain tiles was also tried, and shows the bug above mildly.
- The largest and smallest Int were given as budgets and part numbers, a copy of a tree was edited, and README.md's three examples were run from another project.
- Memory wasn't measured again.

## 2027-01-09, of 0cfc345
Two more bugs, both slowness. Neither is the one above, since here it's the nodes visited that grow, and no budget helps. I found no missed hit, wrong pick, lost part or panic.

### Bug 1: outlying houses that are mixed into the list make picks in the city about 90 times slower
**Input.** Take `Town(80)`, and add 200,000 houses in the country around it. Each is 10 × 10 × 6 m, with its low corner at z = 240, and x and y drawn from a square of 100 km whose middle is (514500, 5405500). Shuffle the list, as an export that's sorted by a random id would. Build at 3 bits, and pick along `town.sight_line`, with `city.entry_into` on the part's own box.

**The right answer.** A pick should take about 1 µs. It does with the same boxes unshuffled, and in the shuffled town without the houses. README.md says that shuffling costs some precision and build time, which is 14.7 candidates against 6.5.

**What it did.** A million picks took 77 s, against 0.9 s unshuffled. Their distances add up to the same. These are means of 2,000 lines.

| Model | Build | Nodes for a ray | Candidates | Pick, µs |
|-|-|-:|-:|-:|
| Town, shuffled | 3 bits | 15 | 19 | 1.0 |
| Town and then houses | 3 bits | 25 | 6 | 1.0 |
| Town and houses, shuffled | 3 bits | 2,248 | 95 | 104 |
| The same | 3 bits, with 100,000 samples like the searches | 2,248 | 208 | 122 |
| The same | The largest Int as the budget | 2,248 | 9 | 101 |

- The samples doubled the candidates there. That's a second case of item 4 above.
- It takes few houses: 10,000 gave 7 µs a pick, 40,000 gave 31 and 400,000 gave 36. With 500,000 or more, it goes away.
- It doesn't need a shuffle. With the town in its own order, and one house after every twentieth part, 200,000 houses in a square of 15 km gave 2,390 nodes and 74 µs.
- A model that thins out from its middle shows it too. Take a million cubes in random order, each at a distance d whose logarithm is drawn evenly from 1 m to 5 km, and with a side of d / 500. With the largest budget, a short segment to one of them visits 1,006 nodes, and a pick takes 35 µs. The same boxes added by an edit give 17 nodes and 1.1 µs.

### Bug 2: added bars of unequal lengths are 25 to 100 times slower to search than in a fresh build
**Input.** Build `Town(80)` at 3 bits. Then add 100,000 parallel bars, such as cables or pipes, in one edit. Bar i is 0.01 thick, with a length l drawn from 1 to 50 along x. Its low corner is (514000 + u, 5405000 + 0.02 × (i % 400), 400 + 0.02 × (i / 400)), where u is drawn from 0 to 50 - l. Search with segments from (514025, 5404990, z) to (x, 5405008, z'), where x is drawn from 514000 to 514050 and each z from 400 to 405. A region is a 5 cm cube among the bars.

**The right answer.** That's just under one part in forty, where README.md says that edits make searches "up to twice as slow". So a pick should take a few microseconds, as it does if the bars are all 25 m long.

**What it did.** These are means of 2,000 searches. Adding the bars in a hundred edits gives about the same.

| Bars | Nodes for a ray | Pick, µs | Ray, µs | Region, µs |
|-|-:|-:|-:|-:|
| 1 to 50 m, in a fresh build with the town | 166 | 1.7 | 3.4 | 0.3 |
| 1 to 50 m, added | 4,765 | 62 | 83 | 34 |
| All 25 m, added | 533 | 2.3 | 14 | 1.0 |

It's far worse if the bars share their middle, and come in no order. Take a million that are 2 mm thick, and run from x = -h to h, with h drawn from 0 to 100, and y and z from 0 to 20. Added to an empty tree, a pick at one of their middles takes 4,400 µs, against 2 µs in a build. That's well past the size at which README.md says to build afresh.

### For the owner to decide
5. **A model with no far part can be refused as having one.** Take 100,000 survey points spread over 5 km, and pad each by 1e-6 on every side, as a program might against rounding. The build fails with "part 80914 is too far out to search the rest: remove it, or cut it down to the site". That follows README.md's rule, but the part is in the site like all the others, so the advice can't help. With a padding of 1e-5, it builds.

### What else was tried
All of it was through callers that aren't committed. These are things that the review above didn't try, and none showed a fault.
- **Other machines.** One run of builds, drawn edits and searches on a town of 12 × 12 plots gave the same digest of sizes, floats, candidates and picks in six ways: with AVX-512, with `--no-avx512`, with `--dev`, on one core, as JavaScript and as Wasm. Some of its rays and picks were compared with a scan of every part.
- **Callers.** I tried picks and builds from several threads at once, a pick's function that searches the same tree, functions that fail in `pick` and `each_part`, building afresh with the same numbers, and a test of 200,000 parts in another project.
- **Size.** 36 million parts, in order and shuffled, at 1 and 3 bits, each came out once and within its box.
- **Memory,** by the process's peak. A build's scratch was 7 bytes a part, 36 if shuffled and about 105 a sight line, and an edit's was about 140 a part. Those agree with README.md. I saw no leak in 200 builds or five million edits.
- **Order.** 16 layouts of a million parts were timed in order and shuffled, at 1, 3 and 8 bits and added by an edit. That's where both bugs showed.
