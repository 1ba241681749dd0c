# Notes

## Open questions
- **Which piece labels a point where pieces overlap?** The spec doesn't say. It's the first one that was given and hasn't been cut away there.
- **What is "on" a combination?** Both readings are offered. The boundary of a union leaves out what's buried, and a union of boundaries keeps it.
- **Is there a fourth dimension?** No. The spec speaks of lengths, areas and volumes, so points have three coordinates, and flat shapes lie in the plane z = 0.

## Rules that must always hold
1. Every point is in the region that I built, and none is in a hole or in what I subtracted.
2. Equal lengths, areas or volumes are equally likely, however a shape is curved or stretched.
3. Where pieces overlap, points are no denser than anywhere else.
4. A point's label names a piece that the point is in, and never a piece of zero size.
5. I get exactly as many points as I asked for, or I'm told that the attempt budget ran out, and no more attempts are made than the budget allows.
6. Regions of different dimensions are never combined, and input that has no meaning is refused.
