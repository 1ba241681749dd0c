# Notes

## Rules that must always hold
README.md's known limits are the cases where the package still breaks a rule on this page.

1. Every point is in the region that I built, snapped or not, and none is in a hole, in what I subtracted or in what I masked away. What I cut out of a mask masks nothing.
2. Equal lengths, areas or volumes are equally likely, however a shape is curved or stretched and however a mask's pieces overlap, and none of a cut's face is left out, however large the cutter. With a step, chances are judged before snapping.
3. Where pieces overlap, the overlap counts once: never twice, and never not at all. Of a boundary's rims that face the same way and all overlap each other, exactly one counts, however many there are.
4. A point's label names a piece that the point is in, and never a piece of zero size.
5. I get exactly as many points as I asked for, or I'm told that the attempt budget ran out, and no more attempts are made than the budget allows.
6. Regions of different dimensions are never united or subtracted, nothing is masked by a lower dimension, and input that has no meaning is refused.
7. `within` and `outside` split a region: each bit of its length, area or volume is in exactly one of the two, at any slant and at survey coordinates.
8. With a step, every coordinate of every point is a whole multiple of it, and no flat shape is silently lost for how it lies to the grid.

## Other rules
These are the ones that neither SPEC.md nor README.md gives.

- **Range.** There's no limit on the size of the input, but `prepare` refuses coordinates beyond 1e60, since sizes would overflow. A transform is refused if it has no inverse, or if none can be computed, as when it scales every axis by 1e-110.
- **Rounding** goes by a shape's largest coordinate. That's taken to be larger if earlier transforms lost digits, as a move far away and back does, or a slanted stretch that's undone. A point may be off its shape by a rounding error, and these shares of that coordinate apply:
  - 1e-15: A shape, a triangle, a segment or a polygon's side has zero size if it's thinner than about this, or than 1e-60, and then adds nothing to a boundary. A polygon's area is judged as a whole, but a solid mesh has zero size if all its triangles do. A segment or a triangle also reaches this far past its ends, so that no point slips through a seam, and a solid mesh's walls may be this far from where they were given.
  - 2e-15: For a snapped point, each shape includes its edge to within about this, and a polygon includes the edges of its holes.
  - 3e-14: Curves or surfaces overlap where they're within about this, plus `tolerance`. Ones that merely cross lose a strip about that wide, or wider at a shallow angle. What only reaches this far into a mask may be in neither result, unless it runs along the mask for more than about 1e3 times as far. With round shapes in the region or the mask, that length is up to about 3e-6 of the coordinate, and less the smaller their radii.
- **Rings and meshes.** One that crosses itself holds all that it winds around, so a pentagram's middle is filled, and a mesh's inner shell is a cavity only if it faces the other way. A mesh is closed if each edge is run along as often one way as the other. Corners are matched by their exact positions, before any transform. A triangle that repeats a corner is its own opposite, and canceled triangles count for nothing: not for attempts, the bounding box or the largest coordinate.
- **Hiding.** An earlier curve or surface hides a later one exactly where it isn't itself cut or masked away, even if it's hidden in turn. That goes for the parts of one shape too, and a boundary's face that's cut away hides no other face of it. A cutter's or a mask's own cutters and masks are judged at the point that's being cut: with sheets a, c and d at heights of 0, 0.6 and 1.2 tolerances, `a.minus(c.minus(d))` has no points, though `c.minus(d)` has none either.
- **What has a boundary.** Curves, mesh surfaces and boundaries have none. Flat shapes have one only if they and their masks are in one plane to within rounding, whatever the `tolerance`, and one of zero size may count against that.
- **Thin boundaries.** A boundary leaves out walls and gaps whose two sides overlap. Where three or more of its faces are each about that close to the next, but don't all overlap, it keeps at least one. The boundary of a single ellipse, box or ellipsoid is whole however thin it is, but once a box's is combined with anything, two sides that overlap count once.
- **Labels on a boundary.** The shape that labels a face may have cut nothing there: in `a.minus(drill).union(b.minus(drill)).boundary()`, the walls of both holes are piece 1. A face that stands for three or more may carry any of their labels.
- **Ties with a mask of higher dimension.** A face counts as cut away even if the cut falls short of it by less than the tolerance. A wall that's left that thin only holds what's really inside it, but a whole shape that thin holds what's on it too. A curve or a surface that only ends at the mask may give points from a strip as wide as the tolerance.
- **The budget.** The default needn't be enough for every region, but a cutter's reach may not use it up. Nor, for `within` and its boundary, may how far either side reaches beyond the other's bounding box. A cutter is tried in one box along the axes, after all transforms, around all the shapes that it's subtracted from as they were before any cut. A region that's subtracted away entirely, or a mesh whose shells cancel though its triangles don't, is still prepared, and runs out of attempts. A request that fails returns none of the points that it found.
- **Time.** Where many of a boundary's faces coincide, twice as many shapes may take eight times as long, in place of README.md's four, in just two cases. One is a mask of higher dimension that has as many cut-away walls there. The other is another boundary's curved faces that are buried there and don't coincide exactly.
- **Refusing a step.** A kept curve, sphere, mesh surface or boundary refuses one even if it has zero size. `:off_grid` names the first piece that fails, and comes before `:zero_size`.
- **Snapped points.** A multiple of the step is right to within rounding, and exactly halfway may go either way. The tolerance applies to cutters and masks, but never lets a point be further off the shape that labels it than rounding does. An edge or a corner of a solid mask counts if one of the faces that meet there does, by the ties above. So with a tolerance, a wedge that a cut leaves has no edge if it stays thinner than that for about a quarter of the way to the next wall. On a crease of a boundary that's subtracted or is a mask, a point may go to either result.
