// A solid mask holds a flat shape's grid point if what's left of the mask has it inside, or on a
// face, an edge or a corner.

import random
import scatter { Point, Region }
import vectors { vec3 }
import ./helpers { box_mesh, has_no_points, ones, origin, rectangle }

type Spot = (Int, Int)

fn spots_from(low: Spot, high: Spot) -> Set<Spot> {
  var spots = Set<Spot>()
  for x in low.0..=high.0 {
    for y in low.1..=high.1 { spots.add((x, y)) }
  }

  spots
}

// Returns the grid points that a floor gives, in steps.
fn spots_of(floor: Region, step: F64, tolerance: F64) -> Set<Spot> {
  if has_no_points(floor, tolerance, 500) { return Set() }
  var rng = random.new(1)
  Set.of(floor.prepare(tolerance, step).sample(edit rng, 2500).map(sample => {
    at = (sample.point / step).map(F64.round)
    (at.x.to_int_clamped(), at.y.to_int_clamped())
  }))
}

// Whether a floor of whole tiles, from `low` to `high`, has just these points within the mask, and
// all the others outside it.
fn splits(
  low: Spot,
  high: Spot,
  mask: Region,
  held: Set<Spot>,
  step: F64 = 1.0,
  tolerance: F64 = 0.0,
) -> Bool {
  (left, bottom) = ((F64(low.0) - 0.5) * step, (F64(low.1) - 0.5) * step)
  floor = rectangle(left, bottom, (F64(high.0) + 0.5) * step, (F64(high.1) + 0.5) * step)
  spots_of(floor.within(mask), step, tolerance) == held
    and spots_of(floor.outside(mask), step, tolerance) == spots_from(low, high).difference(held)
}

test "a mask holds the corners of a cut's wall" {
  mask = scatter.box(vec3(0.1, 0.0, 0.0), vec3(0.8, 0.7, 0.3))
    .minus(scatter.box(vec3(0.3, -1.0, -1.0), ones * 9.0))
  expect splits((0, 0), (10, 10), mask, spots_from((1, 0), (3, 7)), 0.1)
}

test "it holds a corner where two cuts meet" {
  mask = scatter.box(vec3(3.0, 3.0, 0.0), vec3(4.0, 6.0, 2.0))
    .minus(scatter.box(vec3(2.0, 2.0, 0.0), vec3(3.0, 5.0, 1.0)))
    .minus(scatter.box(vec3(3.0, 2.0, 0.0), vec3(7.0, 4.0, 1.0)))
  expect splits((-1, -1), (8, 8), mask, spots_from((3, 4), (4, 6)))
}

test "it holds the corners of a doorway in a mesh" {
  wall = box_mesh(vec3(1.0, 1.0, 0.0), vec3(5.0, 3.0, 4.0)).solid()
  doorway = box_mesh(vec3(2.0, 0.0, 0.0), vec3(4.0, 2.0, 2.0)).solid()
  held = spots_from((1, 1), (5, 3)).difference(Set.of([(3, 1)]))
  expect splits((0, 0), (6, 4), wall.minus(doorway), held)
}

fn block() -> Region { scatter.box(origin, vec3(6.0, 4.0, 3.0)) }

test "a face that a cut falls just short of holds none of its edges" {
  mask = block().minus(scatter.box(vec3(-1.0, -1.0, 0.0006), ones * 9.0))
  expect splits((0, 0), (6, 4), mask, Set(), tolerance: 0.001)
}

test "a mask of which nothing is left holds none of its corners" {
  twin = box_mesh(origin, vec3(6.0, 4.0, 3.0)).solid()
  expect splits((0, 0), (6, 4), block().minus(twin), Set())
}

test "nor does one that's cut away by a larger box" {
  low = vec3(0.2, 0.4, 0.0)
  mask = scatter.box(low, vec3(0.5, 0.5, 0.2)).minus(scatter.box(low, vec3(0.5, 0.7, 0.4)))
  expect splits((0, 0), (10, 10), mask, Set(), 0.1)
}

test "a grid point on the edge of a subtracted flat shape is subtracted" {
  half = rectangle(0.0, 0.0, 4.0, 4.0).minus(rectangle(2.0, 0.0, 4.0, 4.0))
  expect spots_of(half, 1.0, 0.0) == spots_from((0, 0), (1, 4))
}
