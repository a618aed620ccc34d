# How it works
build.stet runs the stages of a build.
- **Grid** (grid.stet, specks.stet). Boxes are snapped outward to a grid of up to 2^30 cells along the model's longest side, which is finer than a millimeter for a model of 1,000 km.
- **Tree** (bundles.stet, grouping.stet, loose.stet, cut.stet, cluster.stet). Parts are grouped up to sixteen to a node, by surface area. Runs of neighbors in the list move as one bundle until their set is small, or until they make the halves of a cut overlap.
- **Offsets** (span.stet, rulers.stet). Each side is a count of steps from where its decoded parent starts. A node has 0 to 8 bits a side for each axis. Steps are aligned powers of two, so a finer step or a tighter parent can't push a side outward.
- **Precision** (waste.stet, zoom.stet, budget.stet). Needless visits are counted for each node, axis and precision, and blended with an estimate from areas, whose faces are weighed by the ways that the lines run. A node is taken to be busier than its area predicts only as far as chance can't explain its lines. Where the lines reach too many nodes, a sample of them is followed. A branch that's far quieter than most, for the parts that it holds, is taken to be busier, since people zoom in. Extra bits are ranked by what they save, and the budget buys the top of that ranking.
- **Format** (packed.stet, numbers.stet). The tree is one list of bytes. A leaf's part numbers are stored as differences, where that's smaller.
- **Searches** (probe.stet, search.stet, pick.stet). A node's boxes are decoded and tested together, in vector lanes. Rays and regions go breadth first, and picks go nearest first.
- **Edits** (edits.stet, hidden.stet, layer.stet, neighbors.stet, plain_row.stet, beam.stet). The packed bytes never change. A bit hides each part of the build that's been moved or removed, and new boxes go in a few layers, which are trees of plain boxes with no grid. Each edit makes one layer, and merges into it those that are at most eight times as large.
- **Floats** (floats.stet). A side less the origin is worked out exactly, as two F64s, and then rounded outward once.
- **Proofs** (format.stet, rounding.stet, fields.stet, changes.stet, proofs/). These never run. `stet doc FILE --code` prints any other file without its proofs.
