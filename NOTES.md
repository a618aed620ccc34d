# Notes

## Open questions
- **What does the budget cover?** It's taken to be the finished tree: boxes, links, part numbers and header. The caller's own boxes and the scratch memory of a build are outside it.
- **What is "extra precision"?** It's taken in the strong sense: more bits at any node, even a far ancestor of the part, and so also a larger budget for the same parts and sight lines. Other sight lines may take bits from a node, and then its boxes can grow.

## Rules that must always hold
1. A part's decoded box contains the box that I gave for it.
2. A ray or region search never misses a part that it truly touches.
3. Each part is in exactly one leaf, so no search reports it twice.
4. Extra precision never makes a part's decoded box larger, on any side.
5. The tree never takes more bytes than my budget.
