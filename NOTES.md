# Notes

## Open questions
- **Which piece labels a point where pieces overlap?** The spec doesn't say. It's the first one that was given and hasn't been cut away there. On a boundary, it's the piece just inside if that ends there, and otherwise the first subtracted shape that does. That may be one that cut nothing there: in `a.minus(drill).union(b.minus(drill)).boundary()`, the walls of both holes are piece 1. The alternative is to name the shape that was subtracted from the piece just inside, which is piece 3 for b.
- **Should the tolerance reach around a crease?** It's measured straight off each triangle or segment, so just outside a crease there's a wedge that neither side covers. Take a torus of 3,600 triangles from one that's half a tolerance of 1e-3 fatter, and 0.06% of that one is left, along its edges. The alternative is to widen each part past its ends, which would also take a strip from its neighbors, unless a mesh's shared edges were found first.
- **Should a cutter's rounding be judged only near what it cuts?** A cut's face is to be whole however large the cutter, but a boundary also leaves out what's thinner than about 3e-14 of a cutter's largest coordinate. Where they clash, rounding wins: a unit ball is halved rightly by a box that reaches to 1e12, loses some of its face at 1e13, and runs out of attempts at 1e14. The alternative is exact arithmetic, or to shrink a cutter before it's placed, which would only be simple for boxes.
- **How large may the input be?** The spec gives no sizes. README.md lists what takes more than linear time. Long, slanted slivers in a mesh and deeply nested shapes would need a search that isn't by bounding boxes.
- **What is "on" a combination?** Both readings are offered. The boundary of a union leaves out what's buried, and a union of boundaries keeps it.
- **Is there a fourth dimension?** No. The spec speaks of lengths, areas and volumes, so points have three coordinates, and flat shapes lie in the plane z = 0.

## Rules that must always hold
1. Every point is in the region that I built, and none is in a hole or in what I subtracted.
2. Equal lengths, areas or volumes are equally likely, however a shape is curved or stretched, and none of a cut's face is left out, however large the cutter.
3. Where pieces overlap, the overlap counts once: never twice, and never not at all. Of a boundary's rims that face the same way and all overlap each other, exactly one counts, however many there are.
4. A point's label names a piece that the point is in, and never a piece of zero size.
5. I get exactly as many points as I asked for, or I'm told that the attempt budget ran out, and no more attempts are made than the budget allows.
6. Regions of different dimensions are never combined, and input that has no meaning is refused.

## Other rules
- A point may be off its shape by a rounding error.
- A shape, a mesh's triangle, a polyline's segment or a polygon's side has zero size if it's thinner than about 1e-15 of the shape's largest coordinate, or than 1e-60. A polygon's area is judged as a whole, but a solid mesh has zero size if all its triangles do. Such a shape adds nothing to a boundary either.
- Where these rules speak of a largest coordinate, it's taken to be larger if earlier transforms lost digits, as a move far away and back does, or a slanted stretch that's undone.
- Coordinates beyond 1e60 are refused by `prepare`, since sizes would overflow.
- Curves or surfaces overlap where they're within about 3e-14 of their largest coordinates, plus `tolerance`. Ones that merely cross lose only a strip about that wide, or wider if they cross at a shallow angle.
- An earlier curve or surface hides a later one that overlaps it exactly where the earlier one isn't itself cut away, even if it's hidden in turn. That goes for the parts of one shape too, and a face of a boundary that's cut away hides no other face of it.
- A segment or a triangle reaches about 1e-15 of its coordinates past its ends, so that no point slips through a seam. A solid mesh's walls may be as far from where they were given.
- A boundary leaves out walls and gaps that are thinner than that. Where three or more of its faces are each about that close to the next, but don't all overlap, it keeps at least one. A face that stands for three or more may carry any of their labels.
- The bounding box of what a cutter is subtracted from is along the axes, after all transforms. It's one box around all of those shapes, as they were before anything was subtracted from them.
- The boundary of a single ellipse, box or ellipsoid is whole however thin it is. But once a box's is combined with anything, two sides that overlap count once.
- A ring or a mesh that crosses itself holds all that it winds around, so a pentagram's middle is filled. A mesh's inner shell is a cavity only if it faces the other way.
- A mesh is closed if each edge is run along as often one way as the other. Corners are matched by their exact positions.
- A solid mesh's canceled triangles count for nothing: not for attempts, its bounding box or its largest coordinate. They're matched as they were given, before any transform. A triangle that repeats a corner is its own opposite.
- A region that's subtracted away entirely, or a mesh whose shells cancel out though its triangles don't, is still prepared, and its requests run out of attempts.
- A request that fails returns none of the points that it found.
- Curves, mesh surfaces and boundaries have no `boundary`. Flat shapes have one only if they're in one plane to within rounding, whatever the `tolerance`, and one of zero size may count against that.
- A transform is refused if it has no inverse, or is so extreme that none can be computed, as when it scales every axis by 1e-110.
