# Reviews

## 2027-01-09, of fd9a63a
One bug, which is slowness. I found no missed hit, wrong box, wrong float or panic.

### Bug: a finely modeled object in a city gets almost no precision, so picks there are thousands of times slower
**Input.** Take the surveyed city, `Town(80)` from bench/town.stet, and append a 2 m block of a million small parts, such as a scan or a piece of machinery. Part i of the block is a cube of 0.005, with its low corner at (514000, 5405000, 400) + 0.02 × (i % 100, i / 100 % 100, i / 10000). Build at 3 bits, as README.md advises. The build is accepted. Then search with segments from (513990, y, z) to (514002, y', z'), where each y is drawn from 5405000 to 5405002 and each z from 400 to 402. A pick's function tests the part's own box.

**The right answer.** A segment truly touches 7 parts on average. It should list tens, and a pick should take microseconds. SPEC.md is about picking among millions of parts, and README.md says that a pick takes under a microsecond. The block by itself lists 18 at 3 bits, and 233 at 1 bit. The last row below shows that this budget can serve both the block and the streets.

**What it did.** These are means, all at 3 bits. "Site" is 100,000 of `town.sight_line`, and the last column is for other lines like those.

| Samples | Candidates in the block | Parts that a pick asks about | Pick, µs | Candidates over the site |
|-|-:|-:|-:|-:|
| None | 32,018 | 16,804 | 324 | 5.7 |
| Site | 141,612 | 116,856 | 2,329 | 5.6 |
| Site, and 10 in the block | 9,329 | 4,262 | 90 | 5.6 |
| Site, and 1,000 in the block | 436 | 148 | 4 | 5.6 |
| Only 1,000 in the block | 7.7 | 1.0 | 0.6 | 10.6 |

- With the site's samples, 30,000 picks took 69 s, where the last row's tree would take about 0.02 s. A region that's just one 5 mm part lists 312,500, and the last part's decoded box, which is what gets drawn, is 2 × 1 × 0.5 m.
- It isn't only extreme input. With a block of 40 × 40 × 40 and no samples, a segment through it lists 42,528 of its 64,000 parts, and touches 2. With a million cubes of 2 cm, 10 cm apart, and no samples, one lists 3,856, and touches 5.
- README.md does say that bits are taken from views that aren't sampled. But its example is 8.4 candidates against 6.0, and the ten lines for each view that it advises still leave 9,329. Nothing warns of this. A budget of 8 bits avoids it.

### For the owner to decide
README.md or NOTES.md names each of these gaps. None misses a hit.
1. **A far part isn't refused in a model that's mostly points.** A million points 1 m apart, and one at x = 3.4e38, build without complaint. A ray that touches nothing then lists the whole million, and a pick takes 18 ms. The same goes for up to 1,000 parts of any size, but there a pick takes only 16 µs.
2. **`:far_part` can name a good part.** Take 2,000 cubes of 4 mm at (512000, 5403000 + i, 0), and a stray 1 m cube at zero. It names part 1999 and says to remove it. Following that advice deletes good parts one by one, and never the stray.
3. **A stray just within the limit is accepted.** A point at x = 3e9 takes the surveyed city from 6 candidates a ray to 89, and a pick from 0.4 to 3.8 µs. Among a million walls of 10 × 0.2 × 3 m, a stray at 1e10 gave 164, against 1 for the same boxes added by an edit.
4. **Samples can do much more harm than README.md's worst trial of 13%.** In a million scattered cubes, with one in 1,000 thrown out as far as 5e8, 20,000 samples drawn like the searches gave 87 candidates a ray, against 18 with none. That's one trial, of 200 rays.

### What else was tried
All of it was through callers that aren't committed, on a machine with AVX-512.
- 14,860 small models were held to Python's exact fractions, through drawn edits: decoded boxes, 32-bit floats, regions, and 297,000 rays and picks. They had ties, points, flat models, scales from the smallest F64 to the largest, and rays that graze corners, start afar or barely move on an axis.
- About 10,000 drawn models of clusters, of up to 130,000 parts, were built near the least budget. Those that were accepted contained their parts, shrank with more budget, used their budget, and found the part at a segment's end.
- 23 layouts of a million parts were timed, both built and added by edits. They included identical boxes, lattices, crossing pipes and two distant sites. No build took over 0.2 s, and no run of edits over 3 s. A town among a million terrain tiles was also tried, and shows the bug above mildly.
- The largest and smallest Int were given as budgets and part numbers, a copy of a tree was edited, and README.md's three examples were run from another project.
- Memory wasn't measured again.
