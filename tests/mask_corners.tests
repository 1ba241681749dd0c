// A solid mask holds a flat shape's grid point if what's left of the mask has it inside, or on a
// face, an edge or a corner.

import math { tau }
import random
import scatter { Point, Region, Transform }
import vectors { vec3 }
import extra/space
import ./helpers { Mesh, box_mesh, move, ones, origin, rectangle, spin, stretch, undo, x_axis }

type Spot = (Int, Int)

fn spots_from(low: Spot, high: Spot) -> Set<Spot> {
  var spots = Set<Spot>()
  for x in low.0..=high.0 {
    for y in low.1..=high.1 { spots.add((x, y)) }
  }

  spots
}

// Returns the grid points that some thousands of attempts find, in steps from `site`.
fn spots_of(floor: Region, step: F64, tolerance: F64, site: Point = origin) -> Set<Spot> {
  var rng = random.new(1), spots = Set<Spot>()
  sampler = floor.prepare(tolerance, step) catch :zero_size { return spots }
  for _ in 0..2000 {
    samples = sampler.sample(edit rng, 1, max_attempts: 1) catch _ { continue }
    at = ((samples[0].point - site) / step).map(F64.round)
    spots.add((at.x.to_int_clamped(), at.y.to_int_clamped()))
  }

  spots
}

// Whether a floor of whole tiles, from `low` to `high`, has just these points within the mask, and
// all the others outside it.
fn splits(
  low: Spot,
  high: Spot,
  mask: Region,
  held: Set<Spot>,
  step: F64 = 1.0,
  tolerance: F64 = 0.0,
) -> Bool {
  (left, bottom) = ((F64(low.0) - 0.5) * step, (F64(low.1) - 0.5) * step)
  floor = rectangle(left, bottom, (F64(high.0) + 0.5) * step, (F64(high.1) + 0.5) * step)
  spots_of(floor.within(mask), step, tolerance) == held
    and spots_of(floor.outside(mask), step, tolerance) == spots_from(low, high).difference(held)
}

test "a mask holds the corners of a cut's wall" {
  mask = scatter.box(vec3(0.1, 0.0, 0.0), vec3(0.8, 0.7, 0.3))
    .minus(scatter.box(vec3(0.3, -1.0, -1.0), ones * 9.0))
  expect splits((0, 0), (10, 10), mask, spots_from((1, 0), (3, 7)), 0.1)
}

test "a mask holds a corner where two cuts meet" {
  mask = scatter.box(vec3(3.0, 3.0, 0.0), vec3(4.0, 6.0, 2.0))
    .minus(scatter.box(vec3(2.0, 2.0, 0.0), vec3(3.0, 5.0, 1.0)))
    .minus(scatter.box(vec3(3.0, 2.0, 0.0), vec3(7.0, 4.0, 1.0)))
  expect splits((-1, -1), (8, 8), mask, spots_from((3, 4), (4, 6)))
}

test "a mesh mask holds the corners of a doorway in it" {
  wall = box_mesh(vec3(1.0, 1.0, 0.0), vec3(5.0, 3.0, 4.0)).solid()
  doorway = box_mesh(vec3(2.0, 0.0, 0.0), vec3(4.0, 2.0, 2.0)).solid()
  held = spots_from((1, 1), (5, 3)).difference(Set.of([(3, 1)]))
  expect splits((0, 0), (6, 4), wall.minus(doorway), held)
}

fn block() -> Region { scatter.box(origin, vec3(6.0, 4.0, 3.0)) }

test "a face that a cut falls just short of holds none of its edges" {
  mask = block().minus(scatter.box(vec3(-1.0, -1.0, 0.0006), ones * 9.0))
  expect splits((0, 0), (6, 4), mask, Set(), tolerance: 0.001)
}

test "a mask of which nothing is left holds none of its corners" {
  twin = box_mesh(origin, vec3(6.0, 4.0, 3.0)).solid()
  expect splits((0, 0), (6, 4), block().minus(twin), Set())
}

test "a mask that's cut away by a larger box holds none of its corners" {
  low = vec3(0.2, 0.4, 0.0)
  mask = scatter.box(low, vec3(0.5, 0.5, 0.2)).minus(scatter.box(low, vec3(0.5, 0.7, 0.4)))
  expect splits((0, 0), (10, 10), mask, Set(), 0.1)
}

test "a grid point on the edge of a subtracted flat shape is subtracted" {
  half = rectangle(0.0, 0.0, 4.0, 4.0).minus(rectangle(2.0, 0.0, 4.0, 4.0))
  expect spots_of(half, 1.0, 0.0) == spots_from((0, 0), (1, 4))
}

fn plate(bottom: F64, top: F64) -> Region {
  scatter.box(vec3(1.0, 1.0, bottom), vec3(3.0, 3.0, top))
}

test "what's thinner than the tolerance has its edges and corners if it has its face" {
  mask = each(
    plate(0.0, 0.0002),
    plate(0.0005, 0.0007),
    plate(-1.0, 0.0002).within(plate(-0.0002, 1.0)),
    scatter.box(vec3(1.0, 1.0, 0.0), vec3(4.0, 3.0, 0.0002))
      .minus(scatter.box(vec3(3.0, 0.0, 0.0), ones * 9.0)),
  )
  expect splits((0, 0), (4, 4), mask, spots_from((1, 1), (3, 3)), tolerance: 0.001)
}

// Its base is a ring of this many sides about the point (2, 2).
fn cone(sides: Size, radius: F64, base: F64, tip: F64) -> Region {
  var mesh = Mesh { vertices: [vec3(2.0, 2.0, tip), vec3(2.0, 2.0, base)] }
  for i in 0..sides {
    angle = tau * F64(i) / F64(sides)
    mesh.vertices.push(vec3(2.0 + radius * angle.cos(), 2.0 + radius * angle.sin(), base))
    mesh.triangles.append([[0, 2 + i, 2 + (i + 1) % sides], [1, 2 + (i + 1) % sides, 2 + i]])
  }

  mesh.solid()
}

test "an inexact cut leaves no edges where it's uneven, or where the walls slope" {
  var rng = random.new(each(0..10)), cutter = box_mesh(vec3(1.0, 1.0, 0.0), vec3(3.0, 3.0, 2.0))
  for edit corner in cutter.vertices { corner.z += 0.0009 * rng.float() }
  mask = each(plate(0.0, 1.0), cone(4, 1.0, 0.0, 1.0)).minus(cutter.solid())
  expect splits((0, 0), (4, 4), mask, Set(), tolerance: 0.001)
}

test "a tip that stands on a grid point holds it, unless it was cut off" {
  (top, tolerance) = (cone(each(3, 24), each(0.01, 2.0), 6.0, 0.0), each(0.0, 0.001))
  (floor, all) = (rectangle(1.5, 1.5, 3.5, 3.5), spots_from((2, 2), (3, 3)))
  expect spots_of(floor.outside(top), 1.0, tolerance) == all.difference(Set.of([(2, 2)]))
  expect spots_of(floor.outside(top.minus(plate(0.0, 1.0))), 1.0, tolerance) == all
}

test "a dome holds its rim, and a corner that a ball cut off holds nothing" {
  center = vec3(1.0, 1.0, 0.0)
  dome = scatter.ball(center, 1.0).within(scatter.box(origin, ones * 3.0))
  expect splits((0, 0), (4, 4), dome, Set.of([(1, 1), (0, 1), (2, 1), (1, 0), (1, 2)]))

  rest = spots_from((1, 1), (3, 3)).difference(Set.of([(1, 1)]))
  expect splits((0, 0), (4, 4), plate(0.0, 1.0).minus(scatter.ball(center, each(0.01, 1.0))), rest)
}

// A model of solids whose walls are in the planes where x, y, z, or the sum or the difference of
// two of them, is whole. Those planes make 48 wedges around each grid point, and a solid has all of
// a wedge or none of it. So the point is on what's left exactly if some wedge is left.
data Model { region: Region, wedges: Set<(Spot, Int)> }

const last_spot: Spot = (3, 3)

fn octant(number: Int) -> Point {
  vec3(F64(number % 2), F64(number / 2 % 2), F64(number / 4)) * 2.0 - ones
}

// Returns a point in each wedge around the origin. The first 16 are beside the plane z = 0.
fn wedge_points() -> List<Point> {
  orders = [
    (0.3, 0.2, 0.1),
    (0.2, 0.3, 0.1),
    (0.3, 0.1, 0.2),
    (0.1, 0.3, 0.2),
    (0.2, 0.1, 0.3),
    (0.1, 0.2, 0.3),
  ]
  orders.flat_map(((x, y, z)) => List.filled_by(8, i => vec3(x, y, z) * octant(i)))
}

fn wedges_where(is_in: fn(Point) -> Bool) -> Set<(Spot, Int)> {
  var wedges = Set<(Spot, Int)>()
  offsets = wedge_points()
  for (x, y) in spots_from((0, 0), last_spot) {
    for number, offset in offsets {
      if is_in(vec3(F64(x), F64(y), 0.0) + offset) { wedges.add(((x, y), number)) }
    }
  }

  wedges
}

fn any_corner(edit rng: random.Rng) -> Point {
  vec3(F64(rng.between(0, 2)), F64(rng.between(0, 2)), F64(rng.between(-1, 0)))
}

fn any_box(edit rng: random.Rng) -> space.Bounds<F64> {
  low = any_corner(edit rng)
  sides = vec3(F64(rng.between(1, 3)), F64(rng.between(1, 3)), F64(rng.between(1, 2)))
  space.Bounds { low, high: low + sides }
}

fn any_solid(edit rng: random.Rng) -> Model {
  box = any_box(edit rng)
  match rng.below(4) {
    0 => Model {
      region: scatter.box(box.low, box.high),
      wedges: wedges_where(p => box.contains_point(p)),
    }
    1 => Model {
      region: box_mesh(box.low, box.high).solid(),
      wedges: wedges_where(p => box.contains_point(p)),
    }
    2 => {
      // The second shell faces inward, so the two cancel where they overlap.
      var mesh = box_mesh(box.low, box.high)
      other = any_box(edit rng)
      mesh.add_box(other.high, other.low)
      Model {
        region: mesh.solid(),
        wedges: wedges_where(p => box.contains_point(p) != other.contains_point(p)),
      }
    }
    else => {
      placed = move(box.low)
        .times(stretch(octant(rng.below(8)) * 2.0))
        .times(spin(ones, tau / 3.0 * F64(rng.below(3))))
      corners = [origin, x_axis, vec3(1.0, 1.0, 0.0), ones]
      tetrahedron = scatter.mesh_solid(corners, [[0, 2, 1], [0, 1, 3], [0, 3, 2], [1, 2, 3]])
      Model {
        region: tetrahedron.transformed(placed),
        wedges: wedges_where(p => {
          own = undo(placed, p)
          0.0 < own.z < own.y < own.x < 1.0
        }),
      }
    }
  }
}

// Each solid is moved by up to `error`. They all go one way, so that no grid point is really inside
// a sliver that this leaves.
fn any_mask(solids: Int, error: F64, edit rng: random.Rng) -> Model {
  if solids == 1 {
    Model { region, wedges } = any_solid(edit rng)
    return Model {
      region: region.transformed(move(vec3(0.2, 0.5, 0.8) * error * rng.float())),
      wedges,
    }
  }

  split = rng.between(1, solids - 1)
  (a, b) = (any_mask(split, error, edit rng), any_mask(solids - split, error, edit rng))
  match rng.below(6) {
    0 | 1 => Model { region: a.region.union(b.region), wedges: a.wedges.union(b.wedges) }
    2 => Model { region: a.region.within(b.region), wedges: a.wedges.intersection(b.wedges) }
    else => Model { region: a.region.minus(b.region), wedges: a.wedges.difference(b.wedges) }
  }
}

fn agrees(model: Model, step: F64, tolerance: F64, site: Point = origin) -> Bool {
  floor = rectangle(-0.5, -0.5, F64(last_spot.0) + 0.5, F64(last_spot.1) + 0.5)
  placed = move(site).times(stretch(ones * step))
  inside = spots_of(floor.within(model.region).transformed(placed), step, tolerance, site)
  rest = spots_of(floor.outside(model.region).transformed(placed), step, tolerance, site)

  // A point that the mask only has a tip or an edge on has no area to give it a chance.
  held = Set.of(model.wedges.map(wedge => wedge.0))
  likely = Set.of(model.wedges.filter(wedge => wedge.1 < 16).map(wedge => wedge.0))
  rest == spots_from((0, 0), last_spot).difference(held)
    and held.has_all(inside)
    and inside.has_all(likely)
}

test "any mask with flat faces holds just the grid points that are on what's left of it" {
  var rng = random.new(each(0..40))
  (step, site) =
    each((1.0, origin), (0.1, ones * 0.3), (0.01, vec3(500_000.01, 4_100_000.07, 33.33)))
  expect agrees(any_mask(rng.between(1, 4), 0.0, edit rng), step, 0.0, site)
}

test "a mask holds just the grid points on what's left of it, if it's inexact within the tolerance" {
  var rng = random.new(100 + each(0..40))
  expect agrees(any_mask(rng.between(2, 4), each(0.0, 0.0009), edit rng), 1.0, 0.001)
}

test "a mask holds just the grid points on what's left of it, if it's sheared to very sharp edges" {
  var rng = random.new(200 + each(0..40))
  lean = vec3(rng.float(), rng.float(), (10.0).pow(-6.0 * rng.float()))
  shear = Transform { linear: space.Mat3 { ..space.Mat3<F64>.identity(), z: lean }, at: origin }
  Model { region, wedges } = any_mask(rng.between(1, 4), 0.0, edit rng)
  expect agrees(Model { region: region.transformed(shear), wedges }, 1.0, 0.0)
}
