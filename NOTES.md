# Notes

## Open questions
- **Should a part that's very far from the rest be refused, or kept apart?** It's accepted, and the one grid spans the whole model, so every box gets coarser. Nothing is missed, but nothing warns of it either. In a city of four million parts, a ray's 6 candidates stay 6 with a stray 5,000 km away. They become 22 at a million km, 1,100 at ten million, and every part at 3.4e38, which some exporters write for an unset value. A huge ground plane does the same. Refusing such a part needs a limit that the spec doesn't give, and keeping it apart needs a second grid.
- **What does the budget cover?** It's taken to be the finished tree: boxes, links, part numbers and header. The caller's own boxes and the scratch memory of a build are outside it.
- **What is "extra precision"?** It's taken in the strong sense: more bits at any node, even a far ancestor of the part, and so also a larger budget for the same parts and sight lines. Other sight lines may take bits from a node, and then its boxes can grow.
- **Which answers must tuning keep?** They're taken to be picks, true hits, refusals and `budget_for`. Decoded boxes, false candidates, their order and the counts from `effort` follow the tree's layout, and may change with it.

## Rules that must always hold
1. A part's decoded box contains the box that I gave for it.
2. A ray or region search never misses a part that it truly touches.
3. Each part is in exactly one leaf, so no search reports it twice.
4. Extra precision never makes a part's decoded box larger, on any side.
5. The tree never takes more bytes than my budget.

## Other rules
- The budget counts the bytes that the tree asks for, with a fixed 152 for its header. The allocator may round its one list up to a whole page.
- A tree uses all but at most 5 bytes of its budget, until every node has 8 bits per side. It may get there with less than `budget_for(part_count, 8)`.
- The bits in `budget_for` measure a plain tree, with whole part numbers. What the real tree saves goes to precision, so the order of the parts affects their decoded boxes.
- A tree can't be edited. Build another when the model changes. It may have no parts.
- A region may be infinite. One that's inside out or has a NaN fails with `BadRegion`.
- A ray fails with `BadRay` unless its origin and direction are finite and its reach is at least 0. One with a zero direction is a single point.
- In a pick, the lowest part number wins a tie, and a t that's infinite, or isn't from 0 to the ray's reach, is a miss.
- A ray's candidates include boxes that it misses by a few cells, by a millionth of the model's size, or by about 2^-48 of its distance from the model. From over 1e295 away, they may include any part.
