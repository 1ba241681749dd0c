# Notes

## Open questions
- **Should a cutter's rounding be judged only near what it cuts?** A cut's face is to be whole however large the cutter, but a boundary also leaves out what's thinner than about 3e-14 of a cutter's largest coordinate. Where they clash, rounding wins: a unit ball is halved rightly by a box that reaches to 1e12, loses some of its face at 1e13, and runs out of attempts at 1e14. The alternative is exact arithmetic, or to shrink a cutter before it's placed, which would only be simple for boxes.
- **Should a sheet that's subtracted from a cutter be judged at the cutter's own point?** The rule for hiding doesn't cover it, so both are judged at the point that's being cut. With sheets a, c and d at heights of 0, 0.6 and 1.2 tolerances, `a.minus(c.minus(d))` has no points, though `c.minus(d)` has none either. The alternative is a further search for each level of cutters.

## Rules that must always hold
1. Every point is in the region that I built, and none is in a hole or in what I subtracted.
2. Equal lengths, areas or volumes are equally likely, however a shape is curved or stretched, and none of a cut's face is left out, however large the cutter.
3. Where pieces overlap, the overlap counts once: never twice, and never not at all. Of a boundary's rims that face the same way and all overlap each other, exactly one counts, however many there are.
4. A point's label names a piece that the point is in, and never a piece of zero size.
5. I get exactly as many points as I asked for, or I'm told that the attempt budget ran out, and no more attempts are made than the budget allows.
6. Regions of different dimensions are never combined, and input that has no meaning is refused.

## Other rules
- Points have three coordinates, and there's no fourth dimension.
- Where pieces overlap, the label is the first one that was given and hasn't been cut away there. On a boundary, it's the piece just inside if that ends there, and otherwise the first subtracted shape that does. That may be one that cut nothing there: in `a.minus(drill).union(b.minus(drill)).boundary()`, the walls of both holes are piece 1.
- The default budget needn't be enough for every region, but neither a cutter's reach nor a mesh's canceled triangles may use it up.
- There's no limit on the size of the input.
- A point may be off its shape by a rounding error.
- A shape, a mesh's triangle, a polyline's segment or a polygon's side has zero size if it's thinner than about 1e-15 of the shape's largest coordinate, or than 1e-60. A polygon's area is judged as a whole, but a solid mesh has zero size if all its triangles do. Such a shape adds nothing to a boundary either.
- Where these rules speak of a largest coordinate, it's taken to be larger if earlier transforms lost digits, as a move far away and back does, or a slanted stretch that's undone.
- Coordinates beyond 1e60 are refused by `prepare`, since sizes would overflow.
- Curves or surfaces overlap where they're within about 3e-14 of their largest coordinates, plus `tolerance`. Ones that merely cross lose only a strip about that wide, or wider if they cross at a shallow angle.
- An earlier curve or surface hides a later one that overlaps it exactly where the earlier one isn't itself cut away, even if it's hidden in turn. That goes for the parts of one shape too, and a face of a boundary that's cut away hides no other face of it.
- A segment or a triangle reaches about 1e-15 of its coordinates past its ends, so that no point slips through a seam. A solid mesh's walls may be as far from where they were given.
- A boundary leaves out walls and gaps that are thinner than that. Where three or more of its faces are each about that close to the next, but don't all overlap, it keeps at least one. A face that stands for three or more may carry any of their labels.
- The bounding box of what a cutter is subtracted from is along the axes, after all transforms. It's one box around all of those shapes, as they were before anything was subtracted from them.
- The boundary of a single ellipse, box or ellipsoid is whole however thin it is. But once a box's is combined with anything, two sides that overlap count once.
- A ring or a mesh that crosses itself holds all that it winds around, so a pentagram's middle is filled. A mesh's inner shell is a cavity only if it faces the other way.
- A mesh is closed if each edge is run along as often one way as the other. Corners are matched by their exact positions.
- A solid mesh's canceled triangles count for nothing: not for attempts, its bounding box or its largest coordinate. They're matched as they were given, before any transform. A triangle that repeats a corner is its own opposite.
- A region that's subtracted away entirely, or a mesh whose shells cancel out though its triangles don't, is still prepared, and its requests run out of attempts.
- A request that fails returns none of the points that it found.
- Curves, mesh surfaces and boundaries have no `boundary`. Flat shapes have one only if they're in one plane to within rounding, whatever the `tolerance`, and one of zero size may count against that.
- A transform is refused if it has no inverse, or is so extreme that none can be computed, as when it scales every axis by 1e-110.
