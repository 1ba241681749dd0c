# Notes

## Open questions
- **Which piece labels a point where pieces overlap?** The spec doesn't say. It's the first one that was given and hasn't been cut away there. On a boundary, it's the piece just inside if that ends there, and otherwise the first subtracted shape that does.
- **What is "on" a combination?** Both readings are offered. The boundary of a union leaves out what's buried, and a union of boundaries keeps it.
- **Is there a fourth dimension?** No. The spec speaks of lengths, areas and volumes, so points have three coordinates, and flat shapes lie in the plane z = 0.

## Rules that must always hold
1. Every point is in the region that I built, and none is in a hole or in what I subtracted.
2. Equal lengths, areas or volumes are equally likely, however a shape is curved or stretched.
3. Where pieces overlap, points are no denser than anywhere else.
4. A point's label names a piece that the point is in, and never a piece of zero size.
5. I get exactly as many points as I asked for, or I'm told that the attempt budget ran out, and no more attempts are made than the budget allows.
6. Regions of different dimensions are never combined, and input that has no meaning is refused.

## Other rules
- A point may be off its shape by a rounding error.
- A shape, a mesh's triangle or a polyline's segment has zero size if it's thinner than about 1e-15 of the shape's largest coordinate, or than 1e-60. Such a shape adds nothing to a boundary either.
- Coordinates beyond 1e60 are refused by `prepare`, since sizes would overflow.
- Curves or surfaces overlap where they're within about 3e-14 of their largest coordinates, plus `tolerance`. Ones that merely cross lose only a strip that wide, and a boundary leaves out walls and gaps that are thinner than that. The boundary of a single ellipse, box or ellipsoid is always whole.
- A ring or a mesh that crosses itself holds all that it winds around, so a pentagram's middle is filled. A mesh's inner shell is a cavity only if it faces the other way.
- A mesh is closed if each edge is run along as often one way as the other. Corners are matched by their exact positions.
- A region that's subtracted away entirely, or a mesh whose shells cancel out, is still prepared, and its requests run out of attempts.
- A request that fails returns none of the points that it found.
- Curves, mesh surfaces and boundaries have no `boundary`.
- A transform is refused if it has no inverse, or is so extreme that none can be computed, as when it scales every axis by 1e-110.
