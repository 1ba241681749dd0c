# scatter

scatter is a Stet package that draws random points inside or on shapes. You might use it to plant trees in a park, to put specks on the surface of a model, or to pick places to take soil samples.

You build a region from segments, boxes, balls, polygons with holes or triangle meshes, and you can join them, cut one out of another, or keep just the part of one that's inside another. The points are spread evenly, so they don't crowd at the center of a disk or where two shapes overlap. Each point tells you which shape it came from.

## Draw your first points

Make a program next to this package's folder, and add the package to it. These commands take that folder to be called `scatter`.

```sh
stet new park tool empty
cd park
stet add ../scatter local/scatter
```

Put this in src/main.stet:

```stet
import random
import local/scatter
import vectors { vec2 }

fn main() {
  // A field that's 10 by 6, joined to a round meadow that overlaps its east side.
  field = scatter.rectangle(vec2(0.0, 0.0), vec2(10.0, 6.0))
  meadow = scatter.disk(vec2(10.0, 3.0), 3.0)
  sampler = field.union(meadow).prepare()

  var rng = random.new(7)
  for tree in sampler.sample(edit rng, 5) {
    Console.print("({tree.point.x.to_fixed(2)}, {tree.point.y.to_fixed(2)}) in piece {tree.piece}")
  }
}
```

Then `stet run` prints five points:

```text
(10.90, 3.36) in piece 1
(3.29, 0.37) in piece 0
(7.23, 2.80) in piece 0
(3.49, 4.09) in piece 0
(6.31, 3.54) in piece 0
```

The shapes are numbered in the order that you combined them, so piece 0 is the field and piece 1 is the meadow. A point in the overlap goes to the field, since that came first. The seed of 7 gives the same points each time.

`prepare` does the slow work once, and you can then call `sample` as often as you like. It tries points at random, and throws away those that miss the region. You get exactly as many as you asked for, or it fails and says that its budget of attempts ran out.

From here, you can change the region in these ways:

- `field.minus(pond)` cuts one shape out of another.
- `field.boundary()` gives points on the edge of a flat region, or on the surface of a solid one.
- `terrain.within(plot)` keeps the part of a region that's in another, which is called a mask, and `terrain.outside(plot)` keeps the rest.
- `field.prepare(step: 0.01)` snaps each point to a grid, here to the nearest hundredth.

To see a picture of six regions, run this in the package's folder, and open tmp/points.svg:

```sh
stet build demo/main.stet -o tmp/demo && tmp/demo > tmp/points.svg
```

## What's proved, and what's only tested

Stet's compiler proves the package's bookkeeping, for every call that returns:

- You get exactly as many points as you asked for, or a failure that truly says how many were found. A request never makes more attempts than its budget, and never gives up sooner.
- Joining, cutting and masking mean what they say, however you nest them, given the right answer to which shapes a point is in.
- A point is labeled with the shape that it was drawn from, and never with one that was measured to have zero size. On a boundary, it may instead be moved onto the face of another shape at the same place, and take that one's label. A snapped point is labeled where it lands.
- Two shapes that overlap never both keep the same point, so long as they agree on what lies there and neither is cut away. On a boundary, their faces also have to face the same way.
- Regions of different dimensions can't be joined or cut, and a tolerance or a step that's negative or not finite is refused.

**The geometry is only tested.** So it isn't proved that the points are really in the region, that they're evenly spread, or that every part of the region can get one. Nor is it proved that a snapped point is the grid's nearest, or that a request is quick. The tests compare the points with known lengths, areas and volumes, and with simple models of random regions.

The fine print ends with the exact conditions of each proof, and with what the tests cover.

## Known limits

These cases still go wrong:

- An ellipsoid that's about as thin as the tolerance masks or cuts the wrong points.
- With a step, a polygon may hold the grid points across a notch that a hole makes in a slanted side.
- With a step, a solid mesh may lose the grid points on a very sharp edge, or on a corner where its shells partly cancel.
- A huge box that's used as a half-space can use up the budget on a thin, slanted shape's boundary.
- A cutter or a mask that reaches far past the limit of 1e12 times the width of what it cuts may remove nothing, with no warning.

## The fine print

This is the reference for each call. NOTES.md has the rules for rounding and for rarer cases, and ARCHITECTURE.md is for those who want to change the code.

### Building a region

| Dimension | Shapes |
|-|-|
| 1 | `segment(from, to)`, `polyline(points)`, `circle(center, radius)` |
| 2 | `rectangle(corner, opposite)`, `disk(center, radius)`, `ellipse(center, radii)`, `polygon(outline, holes)`, `sphere(center, radius)`, `mesh_surface(vertices, triangles)` |
| 3 | `box(corner, opposite)`, `ball(center, radius)`, `ellipsoid(center, radii)`, `mesh_solid(vertices, triangles)` |

Circles, rectangles, disks, ellipses and polygons take `Vec2`s and lie in the plane z = 0. Everything else is a `Vec3`. A polygon's rings may run either way, touch and cross. A `mesh_solid` has to be closed, with its triangles facing one way. Two of them that have exactly the same three corner positions and face opposite ways cancel, pair by pair, the latest first. The others keep their numbers, and if none is left, the mesh has zero size.

| Call | Gives |
|-|-|
| `a.union(b)`, `a.minus(b)` | The union or the difference of two regions of equal dimension |
| `a.within(mask)`, `a.outside(mask)` | The part of `a` that's in the mask, or the rest of `a`. The mask is any region of `a`'s dimension or a higher one |
| `a.boundary()` | The surface of a solid, or the edge of flat shapes in one plane, without what's buried. For the whole of two surfaces, use `a.boundary().union(b.boundary())` |
| `a.transformed(affine)` | The region moved, turned or stretched by an `Affine` of extra/space. Points are uniform on the result |
| `a.prepare()` | A `Sampler`. If surfaces are meant to coincide but the data is inexact, pass `tolerance`, the largest gap to ignore. To snap points to a grid, pass `step` |

The tolerance is measured straight off each triangle or segment, so it doesn't reach around a crease. Just outside one there's a wedge that neither side covers, and a mesh that's subtracted from a slightly fatter one leaves thin strips along its edges.

These calls fail with a `Problem` if the input has no meaning, and `prepare` fails with `:zero_size` if no piece that points could come from has any size.

### Masks

A masked region has `a`'s dimension, and its points keep the piece and the part that they have in `a`. It can be united, subtracted, transformed, masked again or used as a mask. With equal dimensions, `within` is an intersection and `outside` is `minus`. Solids masked by solids have a `boundary`, and so do flat shapes masked by flat shapes in their plane. Anything masked by a higher dimension has none.

**Ties.** A curve or a surface that runs along the boundary of a mask of higher dimension is within it. That includes the walls of holes and cuts, and the seams where the mask's pieces touch, but not a face that was cut away. It's judged by the same rounding and tolerance as overlaps, and so is lying on a mask that's a curve or a surface. What merely crosses has a strip about that wide within the mask. A curve along a crease, or along the edge of a surface that has no `boundary`, may go to either result, but only one.

**Attempts.** `within` and its boundary only try each side about the bounding box of the other's part that it can reach. So a small plot in a huge terrain takes few attempts, and so does a huge box as a half-space, up to about 1e12 times the width of what's kept. But that's one box along the axes, so a mask of small shapes that are far apart may run out of attempts, and so may a thin, slanted one. Then mask by each shape, or by each short stretch, and unite the results: `a.within(p).union(a.within(q))` in place of `a.within(p.union(q))`. Each copy of `a` has its own piece numbers, and adds to the memory and to the time for an attempt. `outside` tries all of `a`, as `minus` does.

**Nothing left.** A mask's shape of zero size holds nothing. If the mask has zero size, or the two bounding boxes are clearly further apart than the tolerance, `within` has zero size: it takes no attempts in a union, and can't be prepared alone. Any other empty result may do the same, or run out of attempts. Solids that only touch share no boundary, and no points but snapped ones.

### Snapping to a grid

With `prepare(step: 0.01)`, each coordinate of every point becomes the nearest whole multiple of the step. The grid starts at the origin and runs along the axes, after all transforms. Steps of 0.1, 0.01 and 0.001 give the very numbers that their decimals would be read as, and zero is never negative. A step of 0 snaps nothing, and one that's too fine to change a coordinate leaves it as it is.

A step is for solids and flat shapes. A region that keeps a curve, a sphere, a mesh surface or a boundary fails with `:cannot_snap`, though those may be subtracted or be masks. A step that's negative or not finite is refused too.

**Flat shapes have to lie in the grid's planes,** where x, y or z is a single multiple of the step, to within about 7e-15 of the shape's largest coordinate. If one that's kept is tilted, or lies between two levels, `prepare` fails with `:off_grid(piece)`. That's so even if it passes through some grid points, or is all cut or masked away, and whatever the tolerance. Snap such a shape where it's level, and transform its points afterward. Solids, flat shapes of zero size, and shapes that are subtracted or are masks may lie anywhere. So may a shape for which the step is too fine to take a point off it by more than rounding, which is a step of up to about 7e-15 of its largest coordinate.

**Points stay in the region.** If the nearest grid point is outside it, in a hole or masked away, the attempt misses. So a region that has no grid point runs out of attempts.

**Chances** are judged before snapping, so each of the region's grid points has a chance in proportion to the area or volume that's nearest to it. Two points may land on the same spot. A point is labeled with the first piece that it lands in and that's left there.

**Edges.** Each shape includes its edge. So the rectangle from (0, 0) to (2, 2) has nine points with a step of 1, and those on its edge are less likely. For equal chances, put its edges halfway between grid lines. A grid point on the edge of a subtracted shape is subtracted. In a mask of the same dimension, one on the edge of a shape is within that shape.

A solid mask with flat faces holds a flat shape's grid point if what's left of the mask has it inside, or on a face, an edge or a corner. An edge or a corner that was cut away counts no more than a face that was. Where solids only touch, or curved faces meet, a point may go to either result, but never both. Chances still go by area, so `within` may never give a point that the mask only touches with an edge or a tip, though `outside` leaves it out.

### Drawing points

`sampler.sample(edit rng, count)` returns exactly `count` samples, or fails with `OutOfAttempts { requested, found, attempts }`. `sample_with(next, count)` takes its numbers, each at least 0 and under 1, from your own function. A `Sample` has:

- `point`, a `Vec3`.
- `piece`, the shape that it came from. Shapes count from 0, left to right as you combined them, including subtracted ones and those of masks. An overlap goes to the first. The face that a cut or a mask leaves goes to the piece just inside if that ends there, and otherwise to the first subtracted or masking shape that does.
- `part`, the number of the triangle or segment, for a point on a mesh or a polyline.

An attempt takes five numbers and draws a point from one piece. It misses if that point was subtracted or masked away, is buried, belongs to an earlier piece or is snapped out of the region. The budget is `max_attempts`, or by default 1,000 for each point and 10,000 more. It runs out if little or nothing is left of the pieces.

A `boundary` only tries a subtracted shape's surface about the bounding box of what it's subtracted from, so a huge box will do for a half-space. But rounding grows with a shape's coordinates, so keep a cutter's within about 1e12 times the width of what it cuts, and likewise for either side of a mask. At 1e13 it blurs the cut's edge, and at 1e14 it hides the whole boundary.

A solid mesh is tried in its bounding box or in cones from its middle, so it misses often if it's mostly hollow, or if its shells are far apart. Shells that cancel in any other way than triangle by triangle still take attempts, and may use them all up.

### Speed

In benchmark/, a million points take about 0.1 s from one shape, 0.5 s from a polygon of a million vertices, and 2 to 4 s on or in a mesh of a million triangles. Each is prepared in about 2 s or less. Masking one of those, or using it as a mask, takes up to two or three times as long. With a step, a point takes a second search: a million take 0.2 s from one shape, 3 s from that polygon and 7 s in that mesh. A polygon takes longer to prepare the more edges a level line crosses at once, up to the square of its size for one that's all long spikes (18 s for 100,000 vertices), and up to the cube if its edges cross each other (6 s for 2,000 random vertices). Combining `a` with `b` takes time for each shape in `b`, so grow a large region as `region.union(piece)`. The other way around takes 12 s for 40,000 pieces.

An attempt takes time for each shape, triangle or segment whose bounding box holds its point. So it's slow where many are nested (0.1 ms among 1,000 rings, one inside the next), or are long and slanted (1 ms on a mesh that's a fan of 100,000 slivers). If curves or surfaces are subtracted, an attempt in an overlap takes a second search, and if they lie a little apart there, up to one more for each that overlaps. With a mask of higher dimension, it may take those in any overlap. On a boundary, it takes about seven searches on average, however many faces coincide. So twice as many shapes in one place take about four times as long, as they also take twice the attempts: 5 s for 10,000 points on a slot that's milled by 201 cutters. A mask of higher dimension takes a few searches for each of its walls that a point is on, until one holds it.

### The proofs in detail

The proofs cover the bookkeeping, from building a region to the samples that you get. They take the geometry as given, so **they don't show that points are really in the region, or are uniform.** They're about calls that return, and rely on the claims of Stet's own libraries.

Below, a shape is *kept* unless it's subtracted or is part of a mask, and a `boundary` counts as one kept piece, with all of its shapes. A shape's *parts* are its triangles or segments, or else the whole of it. Its *rim* is its own edge or surface, which a `boundary` draws from.

**Building**
- A polyline or a mesh keeps the corners that it was given, with its segments or triangles in their order.
- `union` and `minus` fail exactly when the dimensions differ, and `within` and `outside` exactly when the mask's is lower. No region mixes dimensions, except that a mask's may be higher.
- Those four keep every shape, in the order given. So do `transformed` and `boundary`, which also keep what's subtracted from what. `boundary` lowers the dimension by one, and the others keep it.
- `prepare` accepts no tolerance that's negative or not finite, and no shape that it finds too large, even inside a `boundary` or a mask.
- In a region that has no `within`, every part of every kept shape is on the list that attempts pick from, with its own labels. That it's ever picked is only tested. Such a region is only refused for zero size if it has no such part.

**Combining,** given which pieces hold a point, and however the calls nest
- The point is in a union if it's in either side, and in a difference if it's in the left and not the right.
- It's `within` a mask if it's in both sides, and `outside` if it's in the left and not the mask. So the two split a region, and the same pieces have the point.
- A point of a shape that was put `within` masks only counts if a piece of the first mask holds it. That isn't proved for a mask inside a `boundary`.

**Requests,** by `sample` or `sample_with`. With a step, what's said of a point goes for it before it's snapped.
- A request returns exactly as many points as were asked for, or fails. It makes no more attempts than its budget, and only fails once it has made them all. The failure's `requested`, `found` and `attempts` are right.
- A point's `piece` and `part` name the kept shape and the part that it was drawn from, and neither was measured to have zero size. On a `boundary`, it may instead have been drawn from another rim, and moved straight across onto the one that it names.
- A point belongs to the first piece that holds it and isn't cut or masked away there, as a search of every part of every shape would decide. A `boundary` only holds it if the inside ends there. Where curves or surfaces lie a little apart, each is judged at its own point, straight across.
- An attempt keeps its point exactly if the point belongs to the part that it was drawn from, and is where that piece is tried. Only a `within`, or a cut in a `boundary`, narrows where a piece is tried.

**Overlaps.** Two parts *agree* if they find the same things at a point. Two rims of one `boundary` also have to face the same way, and each has to judge the other as that one judges itself.
- Two parts that agree, and aren't cut away at their own points, never both keep a point.
- Of any number of rims that all agree, exactly one keeps its point, so long as each would if it were alone, and no other rim comes first.
- Two rims of one `boundary` that find each other, and face the same way, never both keep points that are exactly across from each other.

**Steps**
- `prepare` accepts no step that's negative or not finite, and none above 0 for a region that keeps anything but solids and flat shapes. It gives `:cannot_snap` for no other region, and never `:off_grid` without a step. Whether a flat shape is in one of the grid's planes is only tested.
- A sampler snaps exactly if its step is above 0. Then each coordinate is worked out from a whole number of steps, or is at least 2^53 steps from the origin. The arithmetic is only tested: that it gives a true multiple, that it's the nearest, and that decimals and zeros come out right.
- A snapped point is kept exactly if a search of every shape finds a kept piece that has it and isn't cut or masked away there. It's labeled with the first, which wasn't measured to have zero size.
- The exception is a point that stays where it was drawn, with a step that's found to be too fine for its shape. It keeps its labels and isn't judged again. That limit is only tested.

**Where the proofs stop.** These are only tested:
- **Geometry.** That's how the other shapes are built, which of a mesh's triangles cancel, and how a shape is transformed, broken into parts and found too large. It's also a part's size, bounds and normal, the points that it draws, which points it holds, and which is across from another.
- **Edges and ties.** That's whether a mask of higher dimension holds a point, whether a snapped point is in a shape or on its edge, and the room that's left for rounding. The known limits above say which cases still go wrong.
- **Chances,** and so each part's weight, and uniformity.
- **That no point is left out.** The proofs don't say that a shape's parts cover it, that a piece is tried everywhere that it's left, or that some part keeps each point. Nor do they say that `within` takes few attempts, or when it has zero size.
- **That rims which overlap really do agree,** which is tested with up to 20 at a time. Nothing is proved of rims that face opposite ways, or of which cutter labels a point that's moved across.
- **That two shortcuts are safe.** A region of one shape skips the search for overlaps, unless it's a polyline or a mesh surface, and so does the boundary of one ellipse, box or ellipsoid. And curves or surfaces that are all within half the tolerance of a point are judged at that point, unless there's a mask of higher dimension.

### The tests in detail

Only tests show that points are really in the region, are uniform, and are no denser in overlaps. The same goes for the refusals that aren't listed above, and for accepting valid input. The tests:

- measure each simple figure's density against its weight to a millionth, and compare counts of points with known lengths, areas and volumes;
- compare random combinations, their masks and their boundaries with two models, one of grid cells and one of each shape's equation, and tangled polygons with a plain winding test;
- compare stacks of nearly coinciding faces with a row of cells, and finely divided polygons with plain ones;
- compare the faces that huge cutters and masks leave with where random lines cross them, within a small budget;
- compare stacks of close curves and surfaces, some of them subtracted, with a model of their heights, and meshes that have opposite triangles with ones that don't;
- compare snapped points, one by one, with a model that rounds unsnapped ones and judges them in whole numbers, and the grid points that a solid mask holds with a model of the wedges around each;
- try flat shapes against the grid, and small masks against curves and surfaces, at slants down to rounding;
- check that long chains of transforms neither join nor part figures;
- try the tolerance, for overlaps and for ties with masks, and the limits for rounding, zero size and range, from both sides;
- aim round numbers at the seams between a shape's parts;
- time boundaries where hundreds of faces coincide, and snapping at a tip of a thousand sides;
- try extreme numbers.

Indexes, and the range of the numbers that `next` returns, are checked at run time.
