# How the code fits together

This page is for someone who's about to change the package. README.md says how to use it, and NOTES.md has the rules that a change has to keep.

## From a shape to a patch

A `Region` only records what the caller asked for, as a flat list of terms. `prepare` breaks those down, in this order:

| Word | What it is | In `mesh.minus(ball.union(box).boundary())` |
|-|-|-|
| **Term** | One item of the list: a shape, a whole boundary, or a whole mask of higher dimension. Its **role** says whether it's kept, or which earlier terms it cuts or masks. | There are two. The mesh is kept, and the boundary cuts it. |
| **Piece** | One of the caller's shapes, with the number that a sample reports. A term has a piece for each of its shapes. | The mesh, the ball and the box are pieces 0, 1 and 2. |
| **Part** | What a piece breaks into. It's an element, and has a number if it's a mesh's triangle or a polyline's segment. | The mesh has a part for each triangle. The ball has one, and the box has 12. |
| **Element** | A simple figure that can be weighed, drawn from and asked about a point. It knows nothing of the region. | They're triangles and a sphere. |
| **Patch** | A part, labeled with its term and its piece. Attempts pick among the kept patches, and searches find patches. | There's one for each part. |

A `Layout` indexes the patches by where they are. A `Territory` is a layout with all else that it takes to judge a point, and a `Sampler` is a territory with a lottery of its kept patches.

## Other words

- A patch **holds** a point that's in it or on it, and is then one of the point's **holders**.
- A **cutter** is a term on the right of `minus` or `outside`. In roles, a **mask** is the terms on the right of a `within`, and the first of them is its **head**.
- A **higher mask** is the right side of `within` or `outside` when that has a higher dimension. It's a single term, with a territory of its own. Its one patch is its **zone**, which is its bounding box, and its **walls** are where it may end.
- A **rim** is a patch of a shape's edge or surface, in a boundary. The boundary's **interior** is what it encloses. A rim has a **stake** in a point where the interior really ends, and its **rivals** are the other rims there.
- A **window** is the box where a piece is tried. It's worked out from **extents**, which measure how much room each term takes up. A **crop** draws from just the part of an element that's in a window.
- geometry/rounding.stet relates **rounding**, **margin**, **gap** and the other names for the room that's left for rounding.

## An attempt

1. `Sampler.attempt` picks a patch by its weight, and draws a point from its element or its crop.
2. `Territory.settle` keeps the point if it's in the patch's window, isn't cut or masked away, and no earlier patch hides it. A rim also needs a stake, and has to come before its rivals.
3. With a step, `Territory.snap` moves the point to the grid, and finds the piece that it has landed in.

## Files

scatter.stet is all that callers see, and problem.stet has its refusals.

**geometry/** knows about single shapes, and nothing of how they're combined.

| File | What it does |
|-|-|
| shape, placement | Keep a shape as it was given, and its transforms, and break it into parts |
| element, frame | Weigh, draw from and test the simple figures |
| polygon, tiling | Cut a polygon into triangles, and search those |
| solid_mesh | Find the inside of a closed mesh |
| crop, clip, beam | Draw from the part of an element that's in a window |
| grid | Round a point to multiples of a step |
| measures, rounding | Measure thin shapes accurately, and leave room for rounding |

**sampling/** combines them. The files that are marked * are parts of the module `territory`.

| File | What it does |
|-|-|
| term, roles | Record a region, and decide which term owns a point, given those that hold it |
| layout, box_index | Index the patches, and search them |
| territory | Build a territory from the terms |
| sampler, lottery | Make attempts, within a budget |
| settling* | Decide whether a point counts. Start reading here |
| holders*, hiding* | Find what's at a point, and whether an earlier patch hides it |
| interior*, stakes*, rivals* | Decide whether a rim's point is on its boundary, and which rim labels it |
| windows*, within_windows*, cutter_windows, extents | Decide where each piece is tried |
| higher_mask, walls, corner | Decide whether a higher mask holds a point. corner is for a snapped point on an edge |
| snapping* | Move a point to the grid, and judge it again |
| makeup*, ownership*, provenance | Say slowly and plainly what the code is proved to do. Keep them apart from that code |
| ownership_proved*, snapping_proved*, roles_proved | Prove what follows from that. snapping_proved also has the slow version of snapping |

tests/ tries the package as a caller would, and shares tests/helpers.tests. A .tests file beside a module tries just that module. The scripts in test/ time the built code, and benchmark/ times the largest inputs.
