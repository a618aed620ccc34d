# Notes

## Open questions
There are none.

## Rules that must always hold
1. A part's decoded box contains the latest box that I gave for it, in the build or in an edit.
2. A ray or region search never misses a part that it truly touches. For a ray, that's from any distance and at any angle.
3. Each part that's there is in the tree exactly once, after any edits, so no search reports it twice. A removed part is never listed, counted or offered to a pick.
4. Extra precision never makes a part's decoded box larger, on any side. That covers more bits at any node, even a far ancestor of the part, and so a larger budget for the same parts and sight lines, however those are weighed, and it still holds after the same edits. Other sight lines may take bits from a node, and then its boxes can grow.
5. The tree never takes more bytes than my budget. That's the build's budget, and then the latest edit's. It covers the bytes that the finished tree asks for: boxes, links, part numbers, a fixed 168 for its header, and all that it keeps for edits. My own boxes and the scratch memory of a build or an edit are outside it, and the allocator may round each of the tree's lists up to a whole page.
6. A build fails just for a bad part, too small a budget or a far part, in that order, and names the right part. README.md gives the rule for a far part.
7. An edit happens whole or not at all. It fails just for its first faulty change, or else for too small a budget. After a failure, every answer, the size and the next number are as before.
8. A part that no edit has named keeps its number and exactly its decoded box. No number is given out twice.
9. An edit's least budget is the size that it leaves the tree at, even if it has no changes and so leaves the tree as it is. That size can go down as well as up, and depends on the edits before it. This budget is always enough: the size as built, plus 4,096 bytes, one bit for each part of the build, rounded up to a whole byte, and 100 bytes for each part that has ever been added, placed or removed.
10. In the list of 32-bit floats, a part's six are always at six times its number. They contain its exact decoded box less the origin, so a low is rounded down and a high is rounded up. None is a NaN, and a zero may have either sign. Asking for the list changes nothing in the tree, and in the surveyed city of MEASUREMENTS.md it takes at most 1 MB beyond the list's own 24 bytes for each number.

## Other rules
- A tree may have no parts.
- The rule for a far part compares sizes exactly, with no rounding. A side from -1e-20 to 2^30 is longer than 2^30.
- The bits in `budget_for` measure a plain tree, with whole part numbers, and what the real tree saves goes to precision. A build uses all but at most 5 bytes of its budget, until every node has 8 bits per side, which may take less than `budget_for(part_count, 8)`.
- A region may be infinite. One that's inside out or has a NaN fails with `BadRegion`.
- A ray fails with `BadRay` unless its origin and direction are finite and its reach is at least 0. One with a zero direction is a single point.
- In a pick, the lowest part number wins a tie, and a t that's infinite, or isn't from 0 to the ray's reach, is a miss.
- A ray's candidates include boxes that it misses by a few cells, by a millionth of the model's size, or by about 2^-48 of its distance from the model. From over 1e295 away, they may include any part. An added or placed box is only listed if it's missed by about 2^-48 of its distance along the ray, or by under 1e-306, however far out other boxes lie.
- A poor order of the parts may cost precision, build time and scratch memory, but a search visits about as many nodes in any order. There's no promise for every model. limits/ordering.stet has the limits.
- Samples that are drawn like the searches, over the whole site, may cost at most 5% more candidates than no samples, on the three models in MEASUREMENTS.md's table. There's no such promise for other models. Samples of one district help there. limits/sampling.stet has the limits, for those and for a build with no samples.
- A finely modeled object has to be searchable at 3 bits with no samples of its own, whatever else was sampled. So samples can't take every bit from the rest of a model. limits/close_ups.stet has the limits.
- In the surveyed city, with a hundred runs of 1,000 parts moved, moving a run again takes on average at most a twentieth of a build. Searches take at most twice as long as before, and list at most 10% more candidates than a fresh build's. limits/edit_speed.stet has the limits.
- Unequal lengths make little difference to searches among added parts that lie one way. There's no promise for every layout. limits/added_bars.stet has the limits.
