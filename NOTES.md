# Notes

## Open questions
There are none.

## Rules that must always hold
1. A part's decoded box contains the box that I gave for it.
2. A ray or region search never misses a part that it truly touches. For a ray, that's from any distance and at any angle.
3. Each part is in exactly one leaf, so no search reports it twice.
4. Extra precision never makes a part's decoded box larger, on any side. That covers more bits at any node, even a far ancestor of the part, and so a larger budget for the same parts and sight lines, however those are weighed. Other sight lines may take bits from a node, and then its boxes can grow.
5. The tree never takes more bytes than my budget. That covers the finished tree: boxes, links, part numbers and header. My own boxes and the scratch memory of a build are outside it.
6. A build fails just for a bad part, too small a budget or a far part, in that order, and names the right part. README.md gives the rule for a far part.

## Other rules
- Tuning has to keep picks, true hits, refusals and `budget_for`. Decoded boxes, false candidates, their order and the counts from `effort` follow the tree's layout, and may change with it.
- The rule for a far part compares sizes exactly, with no rounding. A side from -1e-20 to 2^30 is longer than 2^30.
- Samples that are drawn like the searches, over the whole site, may cost at most 5% more candidates than no samples, on the three models in README.md's table. There's no such promise for other models. Samples of one district have to go on helping there, and a build with no samples mustn't get worse. bench/sampling.stet has the limits.
- The budget counts the bytes that the tree asks for, with a fixed 152 for its header. The allocator may round its one list up to a whole page.
- A tree uses all but at most 5 bytes of its budget, until every node has 8 bits per side. It may get there with less than `budget_for(part_count, 8)`.
- The bits in `budget_for` measure a plain tree, with whole part numbers. What the real tree saves goes to precision, so the order of the parts affects their decoded boxes.
- A tree can't be edited. Build another when the model changes. It may have no parts.
- A region may be infinite. One that's inside out or has a NaN fails with `BadRegion`.
- A ray fails with `BadRay` unless its origin and direction are finite and its reach is at least 0. One with a zero direction is a single point.
- In a pick, the lowest part number wins a tie, and a t that's infinite, or isn't from 0 to the ray's reach, is a miss.
- A ray's candidates include boxes that it misses by a few cells, by a millionth of the model's size, or by about 2^-48 of its distance from the model. From over 1e295 away, they may include any part.
