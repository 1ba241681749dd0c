# Notes

## Open questions
None.

## Rules that must always hold
1. Every point is in the region that I built, and none is in a hole, in what I subtracted or in what I masked away. What I cut out of a mask masks nothing.
2. Equal lengths, areas or volumes are equally likely, however a shape is curved or stretched and however a mask's pieces overlap, and none of a cut's face is left out, however large the cutter. With a step, chances are judged before snapping.
3. Where pieces overlap, the overlap counts once: never twice, and never not at all. Of a boundary's rims that face the same way and all overlap each other, exactly one counts, however many there are.
4. A point's label names a piece that the point is in, and never a piece of zero size.
5. I get exactly as many points as I asked for, or I'm told that the attempt budget ran out, and no more attempts are made than the budget allows.
6. Regions of different dimensions are never united or subtracted, nothing is masked by a lower dimension, and input that has no meaning is refused.
7. `within` and `outside` split a region: each bit of its length, area or volume is in exactly one of the two, at any slant and at survey coordinates.
8. With a step, every coordinate of every point is a whole multiple of it. Without one, nothing is snapped.
9. With a step, no flat shape is silently lost for how it lies to the grid, and no snapped point leaves the region.

## Other rules
- Points have three coordinates, and there's no fourth dimension.
- Where pieces overlap, the label is the first one that was given and hasn't been cut or masked away there. On a boundary, it's the piece just inside if that ends there, and otherwise the first subtracted or masking shape that does. That may be one that cut nothing there: in `a.minus(drill).union(b.minus(drill)).boundary()`, the walls of both holes are piece 1.
- The default budget needn't be enough for every region, but neither a cutter's reach nor a mesh's canceled triangles may use it up. Nor, for `within` and its boundary, may how far either side reaches beyond the other's bounding box.
- Where many of a boundary's faces coincide, twice as many shapes take about four times as long at most. A mask of higher dimension that has as many cut-away walls there may double that, and so may another boundary's curved faces that are buried there and don't coincide exactly.
- Rounding wins where a cutter, or either side of a mask, reaches past about 1e12 times the width of what's cut or kept.
- A cutter's or a mask's own cutters and masks are judged at the point that's being cut. With sheets a, c and d at heights of 0, 0.6 and 1.2 tolerances, `a.minus(c.minus(d))` has no points, though `c.minus(d)` has none either.
- A curve or a surface is within a mask of higher dimension where it's inside the mask, or overlaps its boundary or a seam between its pieces. A face that was cut away doesn't count, even if the cut falls short of it by less than the tolerance. A wall that's left that thin only holds what's really inside it, but a whole shape that thin holds what's on it too.
- What only reaches into a mask by about 3e-14 of their largest coordinates may be in neither result, unless it runs along the mask for more than about 1e3 times that. If the region or the mask has round shapes, that length is up to about 3e-6 of those coordinates, and less the smaller their radii. With a tolerance, a curve or a surface that ends at a mask of higher dimension, or crosses a curve or a surface, may give points from a strip that wide.
- A mask's shape of zero size holds nothing. `within` has zero size if its mask has, or if the two bounding boxes are clearly further apart than the tolerance. Any other empty result may have zero size or run out of attempts. Solids that only touch share no boundary, and no points but snapped ones.
- There's no limit on the size of the input.
- A point may be off its shape by a rounding error.
- A shape, a mesh's triangle, a polyline's segment or a polygon's side has zero size if it's thinner than about 1e-15 of the shape's largest coordinate, or than 1e-60. A polygon's area is judged as a whole, but a solid mesh has zero size if all its triangles do. Such a shape adds nothing to a boundary either.
- Where these rules speak of a largest coordinate, it's taken to be larger if earlier transforms lost digits, as a move far away and back does, or a slanted stretch that's undone.
- Coordinates beyond 1e60 are refused by `prepare`, since sizes would overflow.
- Curves or surfaces overlap where they're within about 3e-14 of their largest coordinates, plus `tolerance`. Ones that merely cross lose only a strip about that wide, or wider if they cross at a shallow angle.
- An earlier curve or surface hides a later one that overlaps it exactly where the earlier one isn't itself cut or masked away, even if it's hidden in turn. That goes for the parts of one shape too, and a face of a boundary that's cut away hides no other face of it.
- A segment or a triangle reaches about 1e-15 of its coordinates past its ends, so that no point slips through a seam. A solid mesh's walls may be as far from where they were given.
- A boundary leaves out walls and gaps that are thinner than that. Where three or more of its faces are each about that close to the next, but don't all overlap, it keeps at least one. A face that stands for three or more may carry any of their labels.
- The bounding box of what a cutter is subtracted from is along the axes, after all transforms. It's one box around all of those shapes, as they were before anything was subtracted from them.
- The boundary of a single ellipse, box or ellipsoid is whole however thin it is. But once a box's is combined with anything, two sides that overlap count once.
- A ring or a mesh that crosses itself holds all that it winds around, so a pentagram's middle is filled. A mesh's inner shell is a cavity only if it faces the other way.
- A mesh is closed if each edge is run along as often one way as the other. Corners are matched by their exact positions.
- A solid mesh's canceled triangles count for nothing: not for attempts, its bounding box or its largest coordinate. They're matched as they were given, before any transform. A triangle that repeats a corner is its own opposite.
- A region that's subtracted away entirely, or a mesh whose shells cancel out though its triangles don't, is still prepared, and its requests run out of attempts.
- A request that fails returns none of the points that it found.
- Curves, mesh surfaces, boundaries and anything that's masked by a higher dimension have no `boundary`. Flat shapes have one only if they and their masks are in one plane to within rounding, whatever the `tolerance`, and one of zero size may count against that.
- A transform is refused if it has no inverse, or is so extreme that none can be computed, as when it scales every axis by 1e-110.
- With a step, each coordinate goes to the nearest multiple, after all transforms, and exactly halfway may go either way. A multiple is right to within rounding, and is the very number that its decimals would be read as if the step is 0.1, 0.01 or 0.001. Zero is never negative. A step that's too fine to change a coordinate leaves it as it is.
- A step that's negative or not finite is refused. So is any step but 0 for a region that keeps a curve, a sphere, a mesh surface or a boundary, even one of zero size.
- Whether a flat shape is in one of the grid's planes, or a step is too fine for that to matter, is judged for each shape by its own largest coordinate, and by all of its area before any cut or mask. The refusal names the first piece that fails, and comes before one for zero size.
- A snapped point is labeled where it lands, which needn't be in the piece that it was drawn from. Two points may land on the same spot.
- For a snapped point, each shape includes its edge, to within about 2e-15 of its largest coordinate, and a polygon includes the edges of its holes. An edge or a corner of a solid that masks a flat shape counts if one of the faces that meet there does, by the usual ties. So with a tolerance, a wedge that a cut leaves has no edge if it stays thinner than that for about a quarter of the way to the next wall. On a crease of a boundary that's subtracted or is a mask, a point may go to either result.
- The tolerance never lets a snapped point be further off the shape that labels it than rounding does, but it applies to cutters and masks as usual.
