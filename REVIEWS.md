# Reviews

Of the bugs below, three are still open: the first review's bug 4, and the second's bugs 3 and 4. The first review's gaps 1 and 2 are settled.

## 2027-01-07, at eec0808

I found five bugs, and all of them need a `step`. I found none without one.

**Tried,** through a caller that isn't committed:
- 2,400 random snapped combinations of balls, boxes, tetrahedra and tangled polygons against a model in whole numbers, with decimal steps, quarter turns and survey coordinates. All agreed.
- 6,000 floors under masks made of boxes, 500 meshes of several shells, and about 600 notched polygons, all snapped. Those led to bugs 1, 2 and 4. One mesh, whose shells partly cancel, also missed one of its corners, which I didn't narrow down.
- Without a step, 1,200 random regions and boundaries, split by masks and compared with the masks' equations, and 3,000 roads along faces and seams. All agreed.
- 200 copies of one ball, round numbers from `sample_with`, README.md's example, and the gaps below.

### Bugs

Points are written as tuples. Each result is from `sample`, with a few thousand points or more, unless it says otherwise.

**1. `outside` gives a corner of a solid mask that was cut, and `within` never does.**
- Input: `floor = rectangle((-0.05, -0.05), (1.05, 1.05))` and `mask = box((0.1, 0, 0), (0.8, 0.7, 0.3)).minus(box((0.3, -1, -1), (9, 9, 9)))`, with a step of 0.1.
- Right: `floor.within(mask)` has the 24 points from (0.1, 0) to (0.3, 0.7), and `floor.outside(mask)` has none of them. The wall of a cut is within a mask, and NOTES.md says that a solid mask has its corners too. The same solid as one box, from (0.1, 0, 0) to (0.3, 0.7, 0.3), gives that.
- Got: `within` has 23, and `outside` gives (0.3, 0.7, 0), 73 times in 10,000. That's a point that was masked away (rule 1). The other seven points on that wall are right. It happened for 72 of 1,500 such boxes in tenths.
- Whole numbers do it too. With a step of 1, `rectangle((-1.5, -1.5), (8.5, 8.5))` outside `box((3, 3, 0), (4, 6, 2)).minus(box((2, 2, 0), (3, 5, 1))).minus(box((3, 2, 0), (7, 4, 1)))` gives the corner (3, 4, 0).

**2. A mask's face that was cut away still removes the grid points on its edges.**
- Input: `floor = rectangle((-0.5, -0.5), (6.5, 4.5))` and `mask = box((0, 0, 0), (6, 4, 3)).minus(box((-1, -1, 0.0006), (9, 9, 9)))`. Prepare `floor.outside(mask)` with a tolerance of 0.001 and a step of 1.
- Right: all 35 points from (0, 0) to (6, 4). NOTES.md says that a face that was cut away doesn't count, even if the cut falls short by less than the tolerance, and that the usual ties hold with a step.
- Got: only the 15 inner points. The 20 around the edge never come, and there's no warning.
- It needs no tolerance. If the mask is that box minus the same box as a `mesh_solid`, which leaves nothing, `outside` never gives the four corners.

**3. Snapping takes minutes if the tip of a mesh mask is on a grid point.**
- Input: `rectangle((-5.5, -5.5), (5.5, 5.5)).outside(cone)`, with a step of 1 and 10,000 points. The cone is a `mesh_solid` with its tip at (0, 0, 0), and n sides that rise to a circle of radius 2 at z = 6. A fan from (0, 0, 6) closes it.
- Right: well under a second. README.md says that an attempt takes time for each triangle near its point, and that a step adds a second search. For n = 1,024, it takes 0.04 s without a step, and 0.1 s with the cone moved 0.25 along x.
- Got: 0.16 s for n = 64, 2.4 s for 256, about 30 s for 1,024 and 118 s for 2,048. The points are right.

**4. A polygon sometimes holds the grid points across the open side of a notch.**
- Input: `field = polygon([(0, 0), (90, 0), (90, 30)], [[(51, 17), (63, 17), (63, 21)]])`, whose hole runs along the slanted side. `plot = rectangle((50.5, 16.5), (63.5, 21.5))`, and the step is 1.
- Right: (54, 18), (57, 19) and (60, 20) are 1 to 3 away from any of the field's area. So `field.union(plot)` labels them piece 1 (rule 4), and `plot.minus(field)` gives them. The union does label them so if the notch is drawn as part of the outline.
- Got: the union labels them piece 0, and the difference never gives them. NOTES.md's "a polygon includes the edges of its holes" doesn't explain it, since 236 of 272 such notches were open. Of the 36 that weren't, 34 were in tenths.

**5. `sample_with` can give a grid point on the edge of a subtracted shape.**
- Input: `box((0, 0, 0), (64, 64, 64)).minus(ball((0, 0, 0), 13))`, with a step of 1 and one attempt. `next` returns 0.5, 5/64, 12/64, 0 and 0. Evenly spaced and Sobol sources give numbers like those.
- Right: the attempt misses, since README.md says that a grid point on the edge of a subtracted shape is subtracted. It does miss with 5.1/64, which snaps to the same point.
- Got: (5, 12, 0). Likewise the box from 0 to 16, minus a `mesh_solid` cube from 4 to 12, gives (4, 8, 8) for 0.5, 0.25, 0.5, 0.5 and 0.5.

### Known gaps that could hurt, for the owner to decide

README.md or NOTES.md names each of these, so I don't count them as bugs.

1. **A flat shape that's off the grid's levels vanishes, with no warning if anything else is left.** This is open question 1, and matters most, since the ticket allows a step for flat shapes "however they're transformed". Two equal floors at z = 0 and 2.5, with a step of 1, give only the lower one. A 10 by 10 square tilted by 10 degrees about x gives only the 11 points of its bottom edge, with the same step. A field at z = 12.345, with a step of 0.01, runs out of attempts.
2. **Subtracting takes the shared edge too** (open question 2). The square from (0, 0) to (4, 4) minus its right half has 10 grid points, and the left half alone has 15.
3. **A boundary as a mask loses points along its creases.** The floor of bug 2, within the boundary of the box from (0, 0, 0) to (6, 4, 3), has all 35 points. If that box is a `mesh_solid`, it has 24, and two whole sides are missing.
4. **Solids that only touch still mask grid points.** That floor, outside the intersection of two boxes that meet at x = 3, loses the five points on that line.
5. **A huge half-space lets points in from outside it.** With a step of 0.001, a strip within a box from x = 5 to 1e12, and as large on its other axes, gives x down to 4.972.
6. **A mask of small shapes that are far apart finds nothing.** A square of side 10,000, within two disks of radius 5 at opposite corners, found 0 of 100 points in the default budget. It does say that it ran out.

## 2027-01-07, second review, at f5e9606

I found four more bugs. The first three need no `step`. The code is the same as in the review above, so its bugs still stand.

**Tried,** through a caller that isn't committed:
- 8,000 small masks, each around a known point of a curve, a surface or a solid, at many scales and slants and at survey coordinates. Those led to bug 1. Nine others ran out of attempts, where a shape was thin and slanted, or thinner than the tolerance.
- 7,500 random nests of curves, surfaces and masks that have many ties, each against itself turned and moved, given a tolerance, or jittered within one. Two differed, both jittered and with a mask whose faces meet, where NOTES.md lets a sliver hold what's inside it.
- 6,000 more, with each `a.within(m)` against `a.minus(a.outside(m))`. All agreed.
- 2,500 snapped tetrahedra and 1,500 snapped meshes of several shells, against whole numbers. Those led to bug 4.
- Times for coinciding faces, fine meshes with large tolerances, cylinders of up to 1,024 sides, 20,000 nested rings, and pieces from 1e-54 to 1e54 in one union. Only bug 2 was slow.

### Bugs

**1. A small mask loses a curve or a surface that's nearly along an axis, with no warning in a union.**
- Input: `fence = segment((500000, 4100000, 0), (510000, 4100000.00002, 0))` and `gate = box((505000, 4099990, -10), (505000.1, 4100010, 10))`.
- Right: `fence.within(gate)` is the 0.1 of fence that runs straight through the gate. It has points if the fence ends at y = 4100000 or 4100000.001, and so has `fence.minus(fence.outside(gate))`.
- Got: `prepare` fails with `:zero_size`, even with a tolerance of 0.001. `outside` doesn't have that stretch either (rule 7). If the fence is first united with a second one at y = 4100005, all 1,000 points are on the second, where half should be (rule 2).
- Surfaces do it too. Stand `rectangle((0, 0), (1000, 1000))` upright at (500000, 4100000, 0), by a quarter turn about x whose cosine is an F32's, -4.371139e-8. Within a ball of radius 0.002 at (500500, 4100000, z), it has zero size for 62 of the heights 1, 11 and so on to 991.

**2. A boundary takes minutes where a few hundred faces coincide.**
- Input: a slot that's milled in small moves. From `box((0, 0, 0), (40, 20, 10))`, subtract `box((5 + i / 20, 5, 5), (15 + i / 20, 15, 20))` for each i from 0 to 400. Draw 10,000 points from its `boundary`.
- Right: a few seconds. README.md says that an attempt takes time for each shape whose bounding box holds its point, and at most about 200 cutters do here. So twice as many cutters should take about four times as long, as there are also up to twice as many attempts.
- Got: 5 s for 101 cutters over the same slot, 32 s for 201 and 238 s for 401.
- It needs no cutter. 1,000 points take 186 s on the boundary of a union of 200 copies of one ball, and 1 s on the union of their 200 spheres, which is the same surface.

**3. The tolerance goes wrong for an ellipsoid that's about as thin as it is.**
- Input: `sheet` is `rectangle((-1, -1), (1, 1))` moved to z = 0.0005, `lens = ellipsoid((0, 0, 0), (1, 1, 0.0001))`, and the tolerance is 0.001.
- Right: the sheet is within 0.0005 of the lens over the unit disk, and its corners are 0.41 away. So `sheet.within(lens.boundary())` is that disk, and `minus` leaves the corners. `sheet.within(lens)` is the disk too, since NOTES.md says that a whole shape that thin holds what's on it. A box that thin does.
- Got: `within(lens.boundary())` gives the whole square, with 2,203 of 10,000 points beyond the tolerance and some 0.4 away (rule 1). `minus(lens.boundary())` runs out of attempts. So does `within(lens)`, and `outside(lens)` gives the points over the lens.
- With a third radius of 0.001, points of `within(lens.boundary())` are still up to 0.32 away.

**4. With a step, a solid mesh loses the grid points on a very sharp edge.**
- Input: `fill = mesh_solid([(0, 0, 0), (0, 4, 0), (4000, 2, 0), (4000, 2, 1)], [[0, 2, 1], [0, 1, 3], [0, 3, 2], [1, 2, 3]])`, a wedge that thins out to nothing. `site = box((-1.5, -0.5, -0.5), (2.5, 4.5, 1.5))`, and the step is 1.
- Right: (0, 1, 0), (0, 2, 0) and (0, 3, 0) are on the wedge's edge, and each shape includes its edge. So `site.minus(fill)` never gives them, and `fill.union(site)` labels them piece 0. Both are so with 3000 in place of 4000.
- Got: the difference gives them 933 times in 10,000, and the union labels them piece 1.
- Here's a case like the one that the first review left open. A mesh has a box from (1, 1, 0) to (2, 3, 3) that faces outward, and two that face inward, from (0, 0, 2) to (3, 2, 3) and from (1, 2, 1) to (2, 3, 3). (2, 2, 3) is a corner of what's left. The box from -0.5 to 3.5 minus that mesh gives it 130 times in 5,000, if the first shell's faces are split along the other diagonals than those of the tests' `add_box`. With `add_box`'s own, it never does.

### Known gaps that could hurt, for the owner to decide

1. **A column that's meant to be endless removes nothing, with no warning.** The square from (0, 0) to (20, 20), outside the box from (5, 5, -h) to (15, 15, h), is right for h = 1e12. For 1e15 or 1e30, a quarter of its points are in the column. Subtracting it from a solid does the same from 1e17. README.md gives the limit of 1e12, but `prepare` accepts coordinates up to 1e60.
2. **A half-space uses up the budget on a thin, slanted shape's boundary.** Take the box from (0, 0, 0) to (10, 0.001, 0.001), minus the one from (5, -1000, -1000) to (1000, 1000, 1000), and turn its boundary to run along (1, 1, 1). The default budget found 474 of 1,000 points. With a cutter from (5, -0.01, -0.01) to (11, 0.01, 0.01), it finds them all. README.md's bounding box explains that, but NOTES.md says that a cutter's reach may not use up the budget.
